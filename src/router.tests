import random { Rng }
import ./board { Money }
import ./plan { Plan }
import ./samples { Sample, outline, sept, timetable_of }
import ./worlds { Errand }

// Routes one visit for each row of `owed`, in order, at any time in September.
fn best(sample: Sample) -> Text {
  board = sample.board()
  timetable = timetable_of(board)
  window = Span { first: sept(1), last: sept(30) }
  var visits = List<Visit>()
  for need: NeedId, owed in board.needs {
    visits.push(Visit { need, days: owed.days, window, aim: none })
  }

  booking = Router(board, timetable, 0, 0)
      .best_tour(Bookings(board, timetable.season), SpecialistId.at(board.specialists, 0), visits)
    else return "none"
  expect booking.price == booking.tour.cost(board).total().units
  outline(board, booking.tour.days)
}

const weekly = "1,H,A,Thu,10:00,11:00,100,SEPT,\n2,A,H,Wed,09:00,10:00,100,SEPT,"

test "arrives the day before, and leaves after school" { expect best(Sample {}) == "5:1 6* 7*:2" }

test "waits out a weekend, and doesn't count a day that has a morning flight" {
  expect best(Sample { flights: weekly, owed: "A,speech,3,1" }) == "9:1 10* 11 12 13* 14* 15:2"
  expect best(Sample { flights: weekly, owed: "A,speech,4,1" }) == "none"
}

test "steers around closed days, free dates and nights with no bed" {
  expect best(Sample { calendars: "A,term,2027-09-06,2027-09-30\nA,closed,2027-09-07,2027-09-07" })
    == "7:1 8* 9*:2"
  expect best(Sample {
    calendars: "A,term,2027-09-06,2027-09-30\nA,keep-free,2027-09-07,2027-09-07",
  }) == "8:1 9* 10*:2"

  expect best(Sample { beds: "A,Inn,1,50,2027-09-21,2027-09-22" }) == "21:1 22* 23*:2"
}

test "strings two visits together, and can sleep on the way only where there's a bed" {
  ring = Sample {
    flights: "1,H,A,Mon,10:00,11:00,1,SEPT,\n2,A,B,Wed,10:00,11:00,1,SEPT,\n3,B,H,Fri,10:00,11:00,1,SEPT,",
    owed: "A,speech,1,1\nB,speech,1,1",
  }

  expect best(ring) == "6:1 7* 8:2 9* 10:3"
  expect best(Sample { ..ring, owed: "B,speech,1,1" }) == "6:1 7 8:2 9* 10:3"
  expect best(Sample { ..ring, owed: "B,speech,1,1", beds: "B,Lodge,1,60,SEPT" }) == "none"
  expect best(Sample { ..ring, specialists: "Ann,speech,H,4,0,10" }) == "none"
}

// The dates that a visit may have, and those that it's drawn to.
fn some_visit(edit rng: Rng, need: NeedId, days: Int) -> Visit {
  first = sept(3 + rng.below(8))
  window = Span { first, last: first + 10 + rng.below(12) }
  Visit { need, days, window, aim: if rng.chance(0.8) { window } else { none } }
}

// Compares Ann's tour to Ayr and then Bay with the model's, and returns whether there was one. With
// surcharges, the weather counts, and each visit has a part of the year.
fn check_against_model(
  seed: u32,
  days_in_ayr: Int,
  days_in_bay: Int,
  has_surcharges: Bool,
) -> Bool {
  var board = worlds.random_board(seed, longest_tour: 7), rng = random.new(seed)
  for edit need in board.needs { need.days = 9 }
  timetable = timetable_of(board)
  ann = SpecialistId.at(board.specialists, 0)
  visits = [(2, days_in_ayr), (4, days_in_bay)].filter_map(((at, days)) => {
    if days == 0 { return none }
    need = NeedId.at(board.needs, at)
    if has_surcharges { return some_visit(edit rng, need, days) }
    Visit { need, days, window: timetable.season, aim: none }
  })

  delay_dollars = if has_surcharges { 1 + rng.below(2000) } else { 0 }
  found = Router(board, timetable, Money.units(100 * delay_dollars), 0)
    .best_tour(Bookings(board, timetable.season), ann, visits)
  errand = Errand {
    specialist: board.specialists[ann],
    schools: visits.flat_map(visit => List.filled(visit.days, board.needs[visit.need].place)),
    delay_dollars,
    date_prices: visits.flat_map(visit => List.filled(visit.days, date_prices(visit))),
  }

  expect found?.price == errand.cheapest(board)

  // The tour itself has the price that was given for it.
  booking = found else return false
  tour = Plan(board, [booking.tour], gap: 0).tours[0]
  cost = tour.cost(board)
  travel = tour.days.sum(day => {
    goal = worlds.goal_after(board, tour, day.date)
    worlds.price_of(board, day.date, day.flights, goal, delay_dollars)
  })

  drift = visits.sum(visit => tour.days.sum(day => {
    if day.serves == visit.need { date_prices(visit)[day.date] } else { 0 }
  }))

  expect booking.price == cost.beds.units + cost.allowance.units + travel + drift
  if not has_surcharges { expect booking.price == cost.total().units }
  true
}

// What `drift_cost` has to be is claimed in visits.stet. Here it's only a price for each date.
fn date_prices(visit: Visit) -> Map<Day, Int> {
  dates = List.filled_by(visit.window.day_count(), at => visit.window.first + at)
  Map.of(dates, day => (day, visit.drift_cost(day)))
}

test "finds a tour whenever there is one, and none has a lower price" {
  (ayr, bay) = each((1, 0), (0, 3), (1, 1), (2, 1))
  has_surcharges = each(false, true)
  seeds = List.filled_by(200, seed => u32(seed))

  // Both answers have to be common, or the comparison shows little.
  expect 20 <= seeds.count(seed => check_against_model(seed, ayr, bay, has_surcharges)) <= 180
}

test "lists each run of dates that only just has room for a tour, with its lowest price" (
  seed: u32,
) {
  board = worlds.random_board(seed, longest_tour: 6)
  timetable = timetable_of(board)
  ann = SpecialistId.at(board.specialists, 0)
  visit = Visit { need: NeedId.at(board.needs, 2), days: 1, window: timetable.season, aim: none }
  errand = Errand { specialist: board.specialists[ann], schools: [board.needs[visit.need].place] }

  var runs = List<(Span, Int)>()
  for first in sept(1)..sept(30) {
    for last in first..first + 6 {
      busy: List<Span> = [
        Span { first: sept(0), last: first - 1 },
        Span { first: last + 1, last: sept(40) },
      ]
      price = Errand { ..errand, busy }.cheapest(board) else continue
      runs.retain(((earlier, _)) => earlier.last < last)
      runs.push((Span { first, last }, price))
      break
    }
  }

  found =
    Router(board, timetable, 0, 0).tightest_tours(Bookings(board, timetable.season), ann, [visit])
  expect found.map(booking => (booking.tour.dates(), booking.price)) == runs
}
