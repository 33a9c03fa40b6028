// The checks guard every plan, so each is shown tours that it has to refuse.
import ./board { FlightId }
import ./samples { Sample, history_before, sept, tour_to_ayr }

fn breach(board: Board, tours: [Tour], gap: DayCount = 0, history: [PastTour] = []) -> Breach? {
  _ = Plan(board, tours, gap, history: history) catch found { return found }
  none
}

// Judges a tour from Monday to Wednesday against a board that differs from the default one.
fn breach_on(sample: Sample) -> Breach? {
  board = sample.board()
  breach(board, [tour_to_ayr(board, 6, 8)])
}

fn breach_after(change: fn(edit Tour, Board)) -> Breach? {
  board = Sample {}.board()
  var tour = tour_to_ayr(board, 6, 8)
  change(edit tour, board)
  breach(board, [tour])
}

expect breach_on(Sample {}) is none

test "a tour has to be one unbroken trip from home" {
  expect breach_on(Sample { specialists: "Ann,speech,B,10,2,10" }) == :not_a_round_trip
  expect breach_on(Sample { specialists: "Ann,speech,H,2,2,10" }) == :not_a_round_trip
  expect breach_on(Sample { specialists: "Ann,speech,H,3,2,10" }) is none
  at = each(0..3)
  expect breach_after((edit tour, _) => { _ = tour.days.remove(at) }) == :not_a_round_trip
}

test "no tour leaves before the date that the plan is from" {
  board = Sample {}.board()
  tours: List<Tour> = [tour_to_ayr(board, 6, 8)]
  expect Plan(board, tours, gap: 0, from: sept(6)).tours == tours
  expect Plan(board, tours, gap: 0, from: sept(7)) fails :leaves_too_soon
}

test "flights have to run, and go where the tour goes" {
  out = each(
    "1,H,A,Tue-Sun,10:00,11:00,100,SEPT,",
    "1,H,A,daily,10:00,11:00,100,SEPT,2027-09-06",
    "1,H,A,daily,10:00,11:00,100,2027-09-07,2027-09-30,",
    "1,H,B,daily,10:00,11:00,100,SEPT,",
    "1,B,A,daily,10:00,11:00,100,SEPT,",
  )
  expect breach_on(Sample { flights: "{out}\n2,A,H,daily,17:00,18:00,100,SEPT," })
    == :flight_does_not_run
  expect breach_after((edit tour, _) => tour.days[0].flights.clear()) == :flight_does_not_run
  expect breach_after((edit tour, board) => {
    tour.days[0].flights = [0, 1, 0].map(at => FlightId.at(board.flights, at))
  }) == :flight_does_not_run
}

test "there has to be time to change planes across midnight" {
  (lands, found) = each(("23:35", none), ("23:36", some(Breach.no_time_at_midnight)))
  board = Sample {
    flights: "1,H,A,daily,22:00,{lands},100,SEPT,\n2,A,H,daily,00:05,01:00,100,SEPT,",
  }.board()

  var tour = tour_to_ayr(board, 5, 6)
  tour.days[1].serves = none
  expect breach(board, [tour]) == found
}

test "a flight near midnight takes a day's rest between two tours" {
  (lands, leaves, found) = each(
    ("23:30", "00:30", none),
    ("23:31", "00:30", some(Breach.no_rest)),
    ("23:30", "00:29", some(Breach.no_rest)),
    ("23:36", "00:05", some(Breach.no_rest)),
  )
  board = Sample {
    flights: "1,H,A,daily,{leaves},01:00,100,SEPT,\n2,A,H,daily,22:00,{lands},100,SEPT,",
    specialists: "Ann,speech,H,10,0,10",
  }.board()

  first = tour_to_ayr(board, 5, 6)
  next = tour_to_ayr(board, 7, 8)
  expect breach(board, each([first, next], [next, first])) == found
  expect breach(board, [first, tour_to_ayr(board, 8, 9)]) is none
}

test "every night needs a bed that's there, open and free" {
  expect breach_after((edit tour, _) => { tour.days[1].bed = none }) == :no_bed
  expect breach_on(Sample { beds: "B,Inn,1,50,SEPT" }) == :no_bed
  expect breach_on(Sample { beds: "A,Inn,1,50,2027-09-01,2027-09-06" }) == :no_bed
  expect breach_on(Sample { beds: "A,Inn,0,50,SEPT" }) == :too_many_guests
}

test "service counts only for a whole open day, from the right specialist" {
  expect breach_on(
    each(
      Sample { calendars: "A,term,SEPT\nA,closed,2027-09-08,2027-09-08" },
      Sample { calendars: "B,term,SEPT" },
      Sample { owed: "A,reading,2,1" },
      Sample { owed: "B,speech,2,1" },
      Sample { flights: "1,H,A,daily,10:00,11:00,100,SEPT,\n2,A,H,daily,15:59,18:00,100,SEPT," },
    )
  ) == :service_does_not_count
  expect breach_on(Sample { owed: "A,speech,1,1" }) == :service_not_owed
}

test "a date that's kept free rules out the days of arriving and leaving too" {
  day = each(5..=9)
  date = dates.date_text(sept(day))
  found = breach_on(Sample { calendars: "A,term,SEPT\nA,keep-free,{date},{date}" })
  expect found == if 6 <= day <= 8 { :free_date_booked } else { none }
}

test "tours can't share a specialist, a bed or a school day" {
  both = Sample { specialists: "Ann,speech,H,10,2,10\nBo,speech,H,10,2,10", owed: "A,speech,9,1" }
  board = both.board()
  first = tour_to_ayr(board, 5, 6)
  expect breach(board, [first, tour_to_ayr(board, 8, 9)]) == :no_rest
  expect breach(board, [tour_to_ayr(board, 8, 9), first]) == :no_rest
  expect breach(board, [first, tour_to_ayr(board, 9, 10)]) is none
  expect breach(board, [first, tour_to_ayr(board, 6, 7, specialist: 1)]) is none

  together = [first, tour_to_ayr(board, 5, 6, specialist: 1)]
  expect breach(board, together) == :too_many_guests
  expect breach(Sample { ..both, beds: "A,Inn,2,50,SEPT" }.board(), together) == :service_not_owed
}

test "two visits for one need have the whole gap between them, whoever makes them" {
  board = Sample {
    specialists: "Ann,speech,H,10,2,10\nBo,speech,H,10,2,10",
    owed: "A,speech,9,1",
  }.board()

  // Service ends on the 7th and begins again on the 14th.
  early = tour_to_ayr(board, 5, 7)
  late = tour_to_ayr(board, 13, 15, specialist: each(0, 1))
  tours = each([early, late], [late, early])
  expect breach(board, tours, gap: 6) is none
  expect breach(board, tours, gap: 7) == :visits_too_close
}

test "a visit can't be fitted into a pause in another" {
  board = Sample {
    beds: "A,Inn,2,50,SEPT",
    specialists: "Ann,speech,H,10,2,10\nBo,speech,H,10,2,10",
    owed: "A,speech,9,1",
  }.board()

  var outer = tour_to_ayr(board, 5, 10)
  for at in 2..5 { outer.days[at].serves = none }
  inner = tour_to_ayr(board, 7, 8, specialist: 1)
  expect breach(board, each([outer, inner], [inner, outer]), gap: 1) == :visits_too_close
}

test "a tour can't dodge the gap by leaving a school and coming back" {
  board = Sample { beds: "A,Inn,1,50,SEPT\nH,Inn,1,50,SEPT" }.board()
  var tour = tour_to_ayr(board, 5, 6)
  tour.days[1].bed = LodgingId.at(board.lodgings, 1)
  tour.days.append(tour_to_ayr(board, 7, 8).days)
  expect breach(board, [tour]) == :visit_is_broken
  tour.days[3].serves = none
  expect breach(board, [tour]) is none
}

test "a tour has to fit around history" {
  // Ann's tour is from Monday the 13th to the 15th.
  board = Sample {
    flights: "{Sample {}.flights}\n3,A,H,daily,23:00,23:31,100,SEPT,",
    specialists: "Ann,speech,H,10,0,10\nBo,speech,H,10,2,10",
    owed: "A,speech,4,1",
  }.board()

  (rows, found) = each(
    ("2,Ann,@01,allowance,,,,5\n2,Ann,@12,flight,A,H,2,5", none),
    ("2,Ann,@01,allowance,,,,5\n2,Ann,@12,flight,A,H,3,5", some(Breach.no_rest)),
    ("2,Ann,@01,allowance,,,,5\n2,Ann,@13,flight,A,H,2,5", some(Breach.no_rest)),
    ("1,Bo,@15,night,A,,Inn,5", none),
    ("1,Bo,@14,night,A,,Inn,5", some(Breach.too_many_guests)),
    ("1,Bo,@09,service,A,,speech,", none),
    ("1,Bo,@10,service,A,,speech,", some(Breach.visits_too_close)),
    ("1,Bo,@20,service,A,,speech,", none),
    ("1,Bo,@17,service,A,,speech,", some(Breach.visits_too_close)),
    ("1,Bo,@09,service,A,,speech,\n1,Bo,@20,service,A,,speech,", some(Breach.visits_too_close)),
    (
      "1,Bo,@06,service,A,,speech,\n1,Bo,@07,service,A,,speech,\n1,Bo,@08,service,A,,speech,",
      some(Breach.service_not_owed),
    ),
  )
  history = history_before(board, 2, "1,Bo,@01,flight,H,A,1,5\n{rows}")
  expect breach(board, [tour_to_ayr(board, 13, 15)], gap: 4, history: history) == found
}

test "history has to be by one of the board's specialists" {
  with_bo = Sample { specialists: "Ann,speech,H,10,2,10\nBo,speech,H,10,2,10" }.board()
  history = history_before(with_bo, 2, "1,Bo,@01,flight,H,A,1,5")
  expect breach(Sample {}.board(), [], history: history) == :unknown_specialist
}
