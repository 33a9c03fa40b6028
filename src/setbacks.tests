import ./samples { Sample, outline, timetable_of, tour_to_ayr }

const out_and_back = "1,H,A,daily,10:00,11:00,100,SEPT,\n2,A,H,daily,17:00,18:00,100,SEPT,"

// Describes the recovery from each flight of Ann's tour from Monday the 6th to Wednesday the 8th.
fn recoveries(sample: Sample, is_bo_next: Bool = false) -> List<Text> {
  board = Sample { ..sample, owed: "A,speech,9,1" }.board()
  var tours: List<Tour> = [tour_to_ayr(board, 6, 8)]
  if is_bo_next { tours.push(tour_to_ayr(board, 8, 9, specialist: 1)) }
  all_setbacks(Plan(board, tours), timetable_of(board))[0].map(setback => {
    recovery = setback.recovery else return "no way home"
    harm = recovery.harm
    counts = "stranded {harm.stranded_nights}, lost {harm.days_lost}, late {harm.days_late}"
    "{outline(board, recovery.days)}; {counts}, ${harm.cents / 100}"
  })
}

test "with a daily flight, a cancellation costs a day" {
  expect recoveries(Sample {})
    == ["6 7:1 8*:2; stranded 0, lost 1, late 0, $100", "8 9:2; stranded 0, lost 0, late 1, $160"]
}

test "a later flight that day costs only its fare" {
  expect recoveries(Sample { flights: "{out_and_back}\n3,H,A,daily,15:00,16:00,120,SEPT," })[0]
    == "6:3 7* 8*:2; stranded 0, lost 0, late 0, $120"
}

test "with a weekly flight, the tour is off, or the specialist is a week late" {
  weekly = "1,H,A,Mon,10:00,11:00,100,SEPT,\n2,A,H,Wed,17:00,18:00,100,SEPT,"
  expect recoveries(Sample { flights: weekly }) == [
    "6 7 8; stranded 0, lost 2, late 0, $0",
    "8 9 10 11 12 13 14 15:2; stranded 0, lost 0, late 7, $520",
  ]
}

test "after the last flight of the timetable, there's no way home" {
  flights = "1,H,A,Mon,10:00,11:00,100,SEPT,\n2,A,H,Wed,17:00,18:00,100,2027-09-08,2027-09-08,"
  expect recoveries(Sample { flights })[1] == "no way home"
}

test "a night is stranded if the next guest has the bed, or the date is kept free" {
  stranded = "8 9:2; stranded 1, lost 0, late 1, $110"
  both = Sample { specialists: "Ann,speech,H,10,2,10\nBo,speech,H,10,2,10" }
  expect recoveries(both, is_bo_next: true)[1] == stranded
  expect recoveries(Sample { calendars: "A,term,SEPT\nA,keep-free,2027-09-09,2027-09-09" })[1]
    == stranded
}

test "a specialist with no bed flies on to one, even if that's the slower way home" {
  sample = Sample {
    flights: "{out_and_back}\n3,A,B,Wed,18:00,19:00,30,SEPT,\n4,B,H,Fri,09:00,10:00,40,SEPT,",
    beds: "A,Inn,1,50,2027-09-06,2027-09-07\nB,Lodge,1,60,SEPT",
  }

  expect recoveries(sample)[1] == "8:3 9 10:4; stranded 0, lost 0, late 2, $210"
}
