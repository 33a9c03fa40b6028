import ./samples { Sample, history_before }

// School is open from Monday the 6th, and Ayr is owed two days.
const usual = Sample { specialists: "Ann,speech,H,10,2,10\nBo,reading,H,10,2,10" }

fn history_from(day: Int, rows: Str, sample: Sample = usual) -> List<PastTour> {
  history_before(sample.board(), day, rows)
}

// Judges the rows of a tour that left on the 1st. The first of them is on line 3.
fn refusal(day: Int, rows: Str, sample: Sample = usual) -> Text? {
  _ = history_from(day, "1,Ann,@01,flight,H,A,1,100\n{rows}", sample) catch mistake {
    return "{mistake.line}: {mistake.message.cut_text(". This tour has left").0}"
  }

  none
}

test "a tour is history if its earliest row is before the date" {
  rows = "1,Ann,@09,night,A,,Inn,5\n1,Ann,@07,night,A,,Inn,5"
  expect history_from(7, rows).size == 0 and history_from(8, rows).size == 1
}

test "a row that can't happen is refused only if it's still to come" {
  sample = Sample {
    ..usual,
    calendars: "*,term,SEPT\nA,closed,2027-09-08,2027-09-08\nB,keep-free,2027-09-08,2027-09-08",
    flights: "1,H,A,daily,10:00,11:00,100,SEPT,2027-09-08\n2,A,H,daily,17:00,18:00,100,SEPT,",
    beds: "A,Inn,1,50,2027-09-01,2027-09-07\nA,Cot,0,5,SEPT\nB,Lodge,1,60,SEPT",
    owed: "A,speech,2,1\nB,speech,2,1",
  }

  (day, row, reason) = each(
    (8, "flight,H,A,1,5", "1 doesn't fly from Hub to Ayr on 2027-09-08"),
    (8, "flight,A,B,2,5", "2 doesn't fly from Ayr to Bay on 2027-09-08"),
    (8, "flight,A,H,Charter,5", "Charter doesn't fly from Ayr to Hub on 2027-09-08"),
    (8, "night,A,,Inn,5", "Inn in Ayr has no bed on 2027-09-08"),
    (8, "night,A,,Cot,5", "Cot in Ayr has no bed on 2027-09-08"),
    (9, "night,A,,Lodge,5", "Lodge in Ayr has no bed on 2027-09-09"),
    (7, "night,B,,Lodge,5", "Bay keeps 2027-09-08 free"),
    (8, "night,B,,Lodge,5", "Bay keeps 2027-09-08 free"),
    (8, "service,B,,speech,", "Bay keeps 2027-09-08 free"),
    (8, "service,A,,speech,", "Ayr has no school on 2027-09-08"),
  )
  rows = "1,Ann,@0{day},{row}"
  expect refusal(day, rows, sample) == "3: {reason}"
  expect refusal(day + 1, rows, sample) is none
}

test "two tours can't both have the last bed on a night that's to come" {
  rows = "2,Bo,@02,night,A,,Inn,5\n2,Bo,@08,night,A,,INN,5\n1,Ann,@08,night,A,,Inn,5"
  expect refusal(8, rows) == "5: Inn in Ayr has no bed on 2027-09-08"
  expect refusal(9, rows) is none
  expect refusal(8, rows, Sample { ..usual, beds: "A,Inn,2,50,SEPT" }) is none
}

test "service can't be given twice on a date, or for more days than are owed" {
  (rows, found) = each(
    ("2,Bo,@07,service,A,,Speech,", none),
    ("1,Ann,@06,service,A,,speech,", some("4: Ayr has speech already on 2027-09-06")),
    ("2,Bo,@06,service,A,,speech,", some("4: Ayr has speech already on 2027-09-06")),
    (
      "1,Ann,@07,service,A,,speech,\n2,Bo,@08,service,A,,speech,",
      some("5: Ayr is owed only 2 days of speech"),
    ),
    ("2,Bo,@07,service,A,,reading,", some("4: Ayr isn't owed any reading")),
  )
  expect refusal(20, "1,Ann,@06,service,A,,speech,\n{rows}") == found
}

test "a tour lands late if its last flight does, or if it ends with a night away" {
  sample = Sample { flights: "1,A,H,daily,22:00,23:30,1,SEPT,\nN2,A,H,daily,22:00,23:31,1,SEPT," }
  (row, is_late) = each(
    ("flight,A,H,1,5", false),
    ("flight,A,H,n2,5", true),
    ("flight,A,H,Charter,5", false),
    ("night,A,,Tent,5", true),
  )
  rows = "1,Ann,@05,flight,A,H,N2,5\n1,Ann,@05,night,A,,Inn,5\n1,Ann,@06,{row}"
  expect history_from(9, rows, sample)[0].footprint.lands_late == is_late
}
