import ./samples { Sample, outline, saved_tours, sept }

const roomy = Sample {
  beds: "A,Inn,2,50,SEPT\nB,Lodge,1,60,SEPT",
  specialists: "Ann,speech,H,10,2,10\nBo,speech,H,10,2,10",
  owed: "A,speech,9,1",
}

// Returns the rows of a tour to Ayr, with service on every day but the first.
fn rows(who: Str, first: Int, last: Int) -> Text {
  var text = "{who},@{first.zero_pad(2)},flight,H,A,1,5\n{who},@{last.zero_pad(2)},flight,A,H,2,5\n"
  for day in first..last {
    text.add("{who},@{day.zero_pad(2)},night,A,,Inn,5\n")
    text.add("{who},@{(day + 1).zero_pad(2)},service,A,,speech,\n")
  }

  text
}

// Describes the later tours that stay, and then the changes.
fn fates(text: Str, sample: Sample = roomy, from: Int = 1, gap: DayCount = 0) -> List<Text> {
  board = sample.board()
  kept = keep(board, "plan.csv", saved_tours(board, text), sept(from), gap)
  kept.tours.map(tour => "{tour.number} stays: {outline(board, tour.days)}")
    + kept.changes.map(change => {
      match change.fate {
        :dropped(reason) => "{change.tour} dropped: {reason}"
        :loses_a_day(reason) => "{change.tour} loses: {reason}"
        :gains_a_day(day) => "{change.tour} gains: {date_text(day.date)}"
      }
    })
}

test "a tour loses a day that no longer counts" {
  (sample, reason) = each(
    (
      Sample { ..roomy, calendars: "A,term,2027-09-06,2027-09-07" },
      "Ayr has no school on 2027-09-08",
    ),
    (Sample { ..roomy, owed: "A,speech,1,1" }, "Ayr is owed no more speech on 2027-09-08"),
    (
      Sample { ..roomy, flights: roomy.flights.replace("17:00", "15:59") },
      "2 leaves Ayr before school is over on 2027-09-08",
    ),
  )
  expect fates(rows("1,Ann", 6, 8), sample) == ["1 stays: 6:1 7* 8:2", "1 loses: {reason}"]
}

test "a tour loses a day that was written in and can't be given" {
  (row, reason) = each(
    ("@06,service,A,,speech,", "Ann doesn't sleep in Ayr the night before 2027-09-06"),
    ("@06,service,H,,speech,", "Ann doesn't sleep in Hub the night before 2027-09-06"),
    ("@20,service,A,,speech,", "Ann doesn't sleep in Ayr the night before 2027-09-20"),
    ("@07,service,A,,speech,", "Ayr has speech already on 2027-09-07"),
    ("@07,service,A,,music,", "Ayr isn't owed music on 2027-09-07"),
    ("@07,service,A,,reading,", "Ann doesn't give reading, which Ayr was to have on 2027-09-07"),
  )
  sample = Sample { ..roomy, owed: "A,speech,9,1\nA,reading,9,1\nH,speech,9,1" }
  expect fates("{rows("1,Ann", 6, 7)}1,Ann,{row}", sample)
    == ["1 stays: 6:1 7*:2", "1 loses: {reason}"]
}

test "a day that doesn't count leaves room for a later one that's owed" {
  sample = Sample { ..roomy, calendars: "A,term,2027-09-08,2027-09-30", owed: "A,speech,1,1" }
  expect fates(rows("1,Ann", 6, 8), sample)[0] == "1 stays: 6:1 7 8*:2"
}

test "a tour with no service left is dropped, in one line" {
  expect fates(rows("1,Ann", 6, 8), Sample { ..roomy, calendars: "B,term,SEPT" })
    == ["1 dropped: Ayr has no school on 2027-09-07"]
  expect fates(rows("1,Ann", 6, 7).replace("service,A,,speech,", "allowance,,,,5"))
    == ["1 dropped: it gives no service from 2027-09-06 to 2027-09-07"]
}

test "a tour gives way to one that leaves before it, whether that's history or not" {
  (later, sample, gap, reason) = each(
    (rows("1,Ann", 9, 10), roomy, 0, "Ann isn't home and rested from tour 2 by 2027-09-09"),
    (
      rows("1,Bo", 6, 8),
      Sample { ..roomy, beds: "A,Inn,1,50,SEPT" },
      0,
      "Inn in Ayr has no bed on 2027-09-06, since tour 2 has the last",
    ),
    (rows("1,Bo", 6, 7), roomy, 0, "Ayr has speech already on 2027-09-07"),
    (
      rows("1,Bo", 13, 14),
      roomy,
      7,
      "its visit to Ayr from 2027-09-14 is within --gap of tour 2's",
    ),
    (
      rows("1,Bo", 13, 14),
      Sample { ..roomy, owed: "A,speech,2,1" },
      0,
      "Ayr is owed no more speech on 2027-09-14",
    ),
  )
  expect fates(later + rows("2,Ann", 5, 7), sample, 5, gap)
    == ["2 stays: 5:1 6* 7*:2", "1 dropped: {reason}"]
  expect fates(later + rows("2,Ann", 5, 7), sample, 6, gap) == ["1 dropped: {reason}"]
}

test "a tour stays if it has just its rest and its gap" {
  expect fates(rows("1,Ann", 5, 6) + rows("2,Ann", 9, 10), from: 6, gap: 3)
    == ["2 stays: 9:1 10*:2"]
}

test "a tour that's dropped holds nothing against the next" {
  broken = rows("1,Ann", 6, 7).replace("A,H,2", "A,H,3")
  expect fates(broken + rows("2,Ann", 6, 7), Sample {})[0] == "2 stays: 6:1 7*:2"
}

test "a stray row doesn't put a tour ahead of one that leaves before it" {
  expect fates("{rows("1,Ann", 6, 7)}{rows("2,Ann", 13, 14)}2,Ann,@02,allowance,,,,5")
    == ["1 stays: 6:1 7*:2", "2 stays: 13:1 14*:2"]
}

test "a tour can't leave a school and come back" {
  sample = Sample { ..roomy, flights: "{roomy.flights}\n3,H,A,daily,19:00,20:00,100,SEPT," }
  expect fates("{rows("1,Ann", 6, 8)}1,Ann,@07,flight,A,H,2,5\n1,Ann,@07,flight,H,A,3,5", sample)
    == ["1 dropped: it leaves Ayr and comes back for 2027-09-08"]
}

test "a day that's lost for naming the wrong service is gained for the right one" {
  expect fates(rows("1,Ann", 6, 8).replace("@08,service,A,,speech", "@08,service,A,,music")) == [
    "1 stays: 6:1 7* 8*:2",
    "1 loses: Ayr isn't owed music on 2027-09-08",
    "1 gains: 2027-09-08",
  ]
}

test "a dropped tour's days can be made up by a tour that left before it" {
  waits = rows("1,Ann", 6, 8).replace("1,Ann,@08,service,A,,speech,\n", "")
  sample = Sample { ..roomy, owed: "A,speech,2,2" }
  expect fates(waits + rows("2,Ann", 13, 14), sample)
    == ["1 stays: 6:1 7* 8:2", "2 stays: 13:1 14*:2"]
  expect fates(waits + rows("2,Ann", 17, 18), sample)
    == ["1 stays: 6:1 7* 8*:2", "2 dropped: Ayr has no school on 2027-09-18", "1 gains: 2027-09-08"]
}

test "a day that breaks two rules is lost for the first" {
  early = Sample { ..roomy, flights: roomy.flights.replace("17:00", "15:59"), owed: "A,speech,1,1" }
  expect fates(rows("1,Ann", 6, 8) + "1,Ann,@07,service,A,,Speech,", early) == [
    "1 stays: 6:1 7* 8:2",
    "1 loses: Ayr has Speech already on 2027-09-07",
    "1 loses: 2 leaves Ayr before school is over on 2027-09-08",
  ]
}

test "a visit that's broken and within the gap is dropped for being broken" {
  sample = Sample { ..roomy, flights: "{roomy.flights}\n3,H,A,daily,19:00,20:00,100,SEPT," }
  broken = "{rows("1,Ann", 13, 16)}1,Ann,@14,flight,A,H,2,5\n1,Ann,@14,flight,H,A,3,5"
  expect fates(rows("2,Bo", 6, 7) + broken, sample, from: 7, gap: 21)
    == ["1 dropped: it leaves Ayr and comes back for 2027-09-15"]
}
