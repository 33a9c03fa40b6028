import ./board { FlightId }
import ./samples { Sample, history_before, outline, sept, tour_to_ayr }

const roomy = Sample { owed: "A,speech,9,1" }

// A tour to Ayr in September, with service only on the days that are `worked`.
data Stay { number: Int = 1, first: Int, last: Int, worked: List<Int> = [] }

fn Stay.tour(self, board: Board) -> Tour {
  var tour = Tour { ..tour_to_ayr(board, @first, @last), number: @number }
  for edit day in tour.days {
    if not @worked.has(day.date - sept(0)) { day.serves = none }
  }

  tour
}

// Returns each gain's tour and day of September.
fn gained(
  stays: [Stay],
  sample: Sample = roomy,
  gap: DayCount = 0,
  past_rows: Str = "",
) -> List<(Int, Int)> {
  board = sample.board()
  history = history_before(board, 30, past_rows).map(past => past.footprint)
  var tours = stays.map(stay => stay.tour(board))
  work_spare_days(board, history, edit tours, gap)
    .map(gain => (gain.tour, gain.service.date - sept(0)))
}

test "a tour works its spare days, but not its first or a weekend" {
  board = Sample {
    owed: "A,speech,9,1\nH,speech,9,1",
    flights: roomy.flights.replace("10:00,11:00", "18:00,19:00"),
  }.board()

  var tours: List<Tour> = [Stay { first: 8, last: 13, worked: [10] }.tour(board)]
  expect work_spare_days(board, [], edit tours, gap: 21).size == 2
  expect outline(board, tours[0].days) == "8:1 9* 10* 11 12 13*:2"
}

test "a day is gained only if it's a whole school day of a service that's owed" {
  (sample, count) = each(
    (Sample { ..roomy, flights: roomy.flights.replace("17:00", "16:00") }, 1),
    (Sample { ..roomy, flights: roomy.flights.replace("17:00", "15:59") }, 0),
    (Sample { ..roomy, calendars: "{roomy.calendars}\nA,closed,2027-09-07,2027-09-07" }, 0),
    (Sample { owed: "A,reading,9,1\nB,speech,9,1" }, 0),
  )
  expect gained([Stay { first: 6, last: 7 }], sample).size == count
}

test "what's still owed counts history and the tours that leave later" {
  stays = [Stay { first: 6, last: 10 }, Stay { number: 2, first: 20, last: 21, worked: [21] }]
  expect gained(stays, Sample { owed: "A,speech,4,1" }, past_rows: "9,Ann,@01,service,A,,speech,")
    == [(1, 7), (1, 8)]
}

test "the earliest date goes first, then the lowest number, and no date is served twice" {
  stays = [Stay { number: 5, first: 6, last: 10 }, Stay { number: 2, first: 7, last: 8 }]
  expect gained(stays, Sample { owed: "A,speech,1,1" }) == [(5, 7)]

  // Tour 5 can't go on after the 8th, or tour 2's visit would be in the middle of its own.
  expect gained(stays) == [(5, 7), (2, 8)]
}

test "a day within the gap after history stays spare, and a later one is worked" {
  stays = [Stay { first: 6, last: 10, worked: [10] }]
  expect gained(stays, gap: 6, past_rows: "9,Ann,@01,service,A,,speech,") == [(1, 8), (1, 9)]
}

test "a day within the gap of another tour stays spare, counting what that tour has gained" {
  stays = [
    Stay { first: 6, last: 10, worked: [7] },
    Stay { number: 2, first: 13, last: 16, worked: [15] },
  ]
  expect gained(stays, gap: 6) == [(1, 8), (2, 16)]
}

test "a tour that's at a school twice only works in one of its stays" {
  (worked, days) =
    each((7, "6:1 7* 8*:2:3 9 10:2"), (8, "6:1 7* 8*:2:3 9 10:2"), (10, "6:1 7 8:2:3 9* 10*:2"))
  board = Sample { ..roomy, flights: "{roomy.flights}\n3,H,A,daily,19:00,20:00,100,SEPT," }.board()
  var tours: List<Tour> = [Stay { first: 6, last: 10, worked: [worked] }.tour(board)]
  tours[0].days[2].flights = [FlightId.at(board.flights, 1), FlightId.at(board.flights, 2)]
  _ = work_spare_days(board, [], edit tours, gap: 0)
  expect outline(board, tours[0].days) == days
}
