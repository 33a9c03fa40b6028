import ./samples { Sample, outline, sept, timetable_of }

// Routes one visit for each row of `owed`, in order, at any time in September.
fn best(sample: Sample) -> Text {
  board = sample.board()
  timetable = timetable_of(board)
  window = Span { first: sept(1), last: sept(30) }
  var visits = List<Visit>()
  for need: NeedId, owed in board.needs {
    visits.push(Visit { need, days: owed.days, window, aim: none })
  }

  booking = Router(board, timetable, 0, 0)
      .best_tour(Bookings(board, timetable.season), SpecialistId.at(board.specialists, 0), visits)
    else return "none"
  expect booking.price == booking.tour.cost(board).total().units
  outline(board, booking.tour.days)
}

const weekly = "1,H,A,Thu,10:00,11:00,100,SEPT,\n2,A,H,Wed,09:00,10:00,100,SEPT,"

test "arrives the day before, and leaves after school" { expect best(Sample {}) == "5:1 6* 7*:2" }

test "waits out a weekend, and doesn't count a day that has a morning flight" {
  expect best(Sample { flights: weekly, owed: "A,speech,3,1" }) == "9:1 10* 11 12 13* 14* 15:2"
  expect best(Sample { flights: weekly, owed: "A,speech,4,1" }) == "none"
}

test "steers around closed days, free dates and nights with no bed" {
  expect best(Sample { calendars: "A,term,2027-09-06,2027-09-30\nA,closed,2027-09-07,2027-09-07" })
    == "7:1 8* 9*:2"
  expect best(Sample {
    calendars: "A,term,2027-09-06,2027-09-30\nA,keep-free,2027-09-07,2027-09-07",
  }) == "8:1 9* 10*:2"

  expect best(Sample { beds: "A,Inn,1,50,2027-09-21,2027-09-22" }) == "21:1 22* 23*:2"
}

test "strings two visits together, and can sleep on the way only where there's a bed" {
  ring = Sample {
    flights: "1,H,A,Mon,10:00,11:00,1,SEPT,\n2,A,B,Wed,10:00,11:00,1,SEPT,\n3,B,H,Fri,10:00,11:00,1,SEPT,",
    owed: "A,speech,1,1\nB,speech,1,1",
  }

  expect best(ring) == "6:1 7* 8:2 9* 10:3"
  expect best(Sample { ..ring, owed: "B,speech,1,1" }) == "6:1 7 8:2 9* 10:3"
  expect best(Sample { ..ring, owed: "B,speech,1,1", beds: "B,Lodge,1,60,SEPT" }) == "none"
  expect best(Sample { ..ring, specialists: "Ann,speech,H,4,0,10" }) == "none"
}
