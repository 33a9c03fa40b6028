#!/bin/sh
# Tests the output and exit codes of the built program, $PROGRAM. It runs in an empty folder.
set -eu

# Runs a command, saves what it prints in the files out and err, and checks its exit code.
expect_exit() {
  expected_code=$1
  shift
  code=0
  "$@" > out 2> err || code=$?
  if [ "$code" != "$expected_code" ]; then
    echo "$*: expected exit code $expected_code, but got $code: $(cat err)"
    exit 1
  fi
}

expect_text() {
  grep -qF -- "$2" "$1" || { echo "expected '$2' in $1, but got: $(cat "$1")"; exit 1; }
}

example=$(dirname "$0")/../example

expect_exit 0 "$PROGRAM" "$example"
expect_text out 'SERVICE BOOKED'
mv out first
expect_exit 0 "$PROGRAM" "$example"
diff first out

# Each line of the report that README.md shows is in it.
sed -n '/^The report is long/,/^### Options/s/^    //p' "$example/../README.md" | grep -vxF ... > shown
if grep -vxFf first shown; then exit 1; fi

expect_exit 2 "$PROGRAM" missing
expect_text err 'no such file or folder'

expect_exit 0 "$PROGRAM" --help
expect_text out usage

# The replanning that README.md shows.
cp -R "$example" board
chmod -R u+w board
expect_exit 0 "$PROGRAM" board --save plan.csv
diff first out
expect_exit 2 "$PROGRAM" board --from 2028-01-03 --save plan.csv
expect_text err 'plan.csv already exists'
grep -v '^4,Marc,2027-09-22,service' plan.csv > edited.csv
mv edited.csv plan.csv
echo 'Pangnirtung,keep-free,2027-12-15,2027-12-15,Feast' >> board/calendars.csv
echo 'Kinngait,closed,2028-01-06,2028-01-06,Repairs' >> board/calendars.csv
expect_exit 0 "$PROGRAM" board --keep plan.csv --from 2027-11-08 --save plan.csv
sed '/^$/q' out > changes
diff - changes <<END
CHANGES
Tour 17 is dropped: Pangnirtung keeps 2027-12-15 free.
Tour 18 is dropped: Pangnirtung keeps 2027-12-15 free.
Tour 20 loses a day: Kinngait has no school on 2028-01-06.
Tour 31 gains a day: reading in Kimmirut on 2028-04-13.
Tour 37 is new.
Tour 38 is new.
Tour 39 is new.

END

expect_exit 0 "$PROGRAM" board --keep plan.csv --from 2028-03-01 --save again.csv
diff plan.csv again.csv

# With far too little of Leah's time to go round, every school still gets some speech.
for rest in 35 120; do
  sed "s/^Leah,speech,Iqaluit,16,4,/Leah,speech,Iqaluit,16,$rest,/" "$example/specialists.csv" > board/specialists.csv
  cp "$example/calendars.csv" board
  expect_exit 1 "$PROGRAM" board --summary
  if grep ' 0 of ' out; then exit 1; fi
done
