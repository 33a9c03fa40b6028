import ./samples { Sample, outline, plan_file }
import ./saved { read_tours }

// Returns the outline of Ann's tour, or why it can't be traveled. The rows leave out "1,Ann,".
fn retraced(rows: [Text], sample: Sample = Sample {}) -> Text {
  board = sample.board()
  text = plan_file(rows.map(row => "1,Ann,{row}").join("\n"))
  tours = read_tours(board, "plan.csv", text)
  tour = retrace(board, tours[0]) catch e { return e.reason }
  outline(board, tour.days)
}

const out: Text = "@06,flight,H,A,1,5"
const night: Text = "@06,night,A,,inn,5"
const back: Text = "@07,flight,A,H,2,5"

test "only flights and nights say when a tour is" {
  expect retraced([back, night, out, "@20,allowance,,,,5", "@05,service,A,,speech,"]) == "6:1 7:2"
}

test "a tour can't be traveled if the files have changed under it" {
  (sample, reason) = each(
    (
      Sample { flights: "{Sample {}.flights}2027-09-07" },
      "2 doesn't fly from Ayr to Hub on 2027-09-07",
    ),
    (Sample { beds: "A,Inn,1,50,2027-09-07,2027-09-30" }, "inn in Ayr has no bed on 2027-09-06"),
    (Sample { calendars: "A,keep-free,2027-09-07,2027-09-09" }, "Ayr keeps 2027-09-07 free"),
    (
      Sample { specialists: "Ann,speech,B,10,2,10" },
      "Ann isn't in Hub in time for 1 on 2027-09-06",
    ),
  )
  expect retraced([out, night, back], sample) == reason
}

test "a tour can't be traveled if its rows don't make one trip from home" {
  (rows, reason) = each<(List<Text>, Text)>(
    (["@06,allowance,,,,5"], "it has no flight on 2027-09-06"),
    ([out, back], "it has no bed in Ayr on 2027-09-06"),
    ([out, night], "it has no flight home from Ayr after 2027-09-06"),
    ([out, night, night, back], "it has two beds on 2027-09-06"),
    ([out, out, night, back], "Ann isn't in Hub in time for 1 on 2027-09-06"),
    ([out, "@06,night,B,,Lodge,5", back], "Ann isn't in Bay for the night at Lodge on 2027-09-06"),
    ([out, night, back, "@08,flight,H,A,1,5"], "it has a night at home in Hub on 2027-09-07"),
    (
      [out, night, "@16,flight,A,H,2,5"],
      "2027-09-06 to 2027-09-16 is longer than Ann's longest tour",
    ),
  )
  expect retraced(rows) == reason
}

test "there has to be time to change planes, across midnight too" {
  (lands, leaves, day, found) = each(
    ("11:00", "11:30", 6, "6:1:2"),
    ("11:00", "11:29", 6, "Ann isn't in Ayr in time for 2 on 2027-09-06"),
    ("23:30", "00:00", 7, "6:1 7:2"),
    ("23:59", "00:30", 7, "6:1 7:2"),
    ("23:31", "00:29", 7, "Ann isn't in Ayr in time for 2 on 2027-09-07"),
  )
  flights = "1,H,A,daily,10:00,{lands},100,SEPT,\n2,A,H,daily,{leaves},12:00,100,SEPT,"
  rows: List<Text> = if day == 6 { [out, "@06,flight,A,H,2,5"] } else { [out, night, back] }
  expect retraced(rows, Sample { flights }) == found
}
