import random
import ./board { Money }
import ./samples { Sample, numbers, sept, timetable_of }
import ./worlds

// Returns the routes that are offered for a goal, with their whole prices.
fn priced(hops: Hops, day: Day, goal: PlaceId, choices: [Hop]) -> List<Route> {
  choices.filter_map(hop => {
    Route { ..hop.route, price: hop.route.price + try hops.surcharges(day, goal)[hop.at] }
  })
}

// Describes the best route from the hub to Bay on Monday the 6th, when a day's delay costs $1,000.
// The goal is Bay, or with 1, Ayr.
fn best(flights: [Str], weather: Str = "*,SEPT,10", goal: Int = 2) -> Text {
  board = Sample { flights: flights.join("\n"), weather }.board()
  hops = Hops(board, timetable_of(board), 1000)
  choices = hops.from(sept(6), PlaceId.at(board.places, 0))
  routes = priced(hops, sept(6), PlaceId.at(board.places, goal), choices.any_time)
  route = routes.first_where(found => Int(found.to) == 2) else return "none"
  "{numbers(board, route.flights)} at {route.price / 100}"
}

const early = "1,H,B,Mon,09:00,10:00,300,SEPT,"
const late = "2,H,B,Mon,15:00,16:00,200,SEPT,"

test "a flight's price includes the wait for the next one" {
  expect best([late]) == "2 at 900"
  expect best([late, "3,H,B,Wed,09:00,10:00,1,SEPT,"]) == "2 at 400"
  expect best([late, "3,H,A,Tue,09:00,10:00,1,SEPT,", "4,A,B,Thu,09:00,10:00,1,SEPT,"])
    == "2 at 500"
  expect best(["2,H,B,Mon,15:00,16:00,200,2027-09-06,2027-09-06,"]) == "2 at 1600"
}

test "prefers a dearer flight that has a later one behind it, unless the weather is sure" {
  expect best([early, late]) == "1 at 300"
  expect best([early, late], weather: "*,SEPT,0") == "2 at 200"
}

test "a later flight is no fallback if it misses the connection" {
  expect best([
    "1,H,A,Mon,08:00,09:00,100,SEPT,",
    "2,H,A,Mon,12:00,13:00,100,SEPT,",
    "3,A,B,Mon,10:00,11:00,100,SEPT,",
  ]) == "1 3 at 1600"
}

const daily = "1,H,B,daily,09:00,10:00,100,SEPT,"

test "a delay is measured to the goal, against the soonest arrival if the flight flies" {
  (onward, price) = each(
    ("2,B,A,Tue,09:00,10:00,1,SEPT,", 800),
    ("2,B,A,Wed,09:00,10:00,1,SEPT,", 100),
    ("2,B,A,Tue,10:30,11:30,1,SEPT,", 100),
    ("2,B,A,Mon Tue,10:30,11:30,1,SEPT,", 200),
  )
  expect best([daily, onward], goal: 1) == "1 at {price}"
}

test "a delay is never below 0 or above two weeks, however far off the goal is" {
  expect best([daily, "2,H,A,Mon,12:00,13:00,1,SEPT,", "3,B,A,Fri,09:00,10:00,1,SEPT,"], goal: 1)
    == "1 at 100"

  once = "1,H,B,Mon,09:00,10:00,100,2027-09-06,2027-09-06,"
  onward = "2,B,A,daily,09:00,10:00,1,2027-09-27,2027-09-27,"
  (fallback, price) = each(("2027-09-30", 400), ("2027-10-10", 1400), ("2027-10-12", 1500))
  expect best([once, onward, "3,H,A,daily,09:00,10:00,1,{fallback},{fallback},"], goal: 1)
    == "1 at {price}"
}

test "only flights from 16:00 on can follow a day's work" {
  board = Sample { flights: "1,H,A,Mon,15:59,17:00,1,SEPT,\n2,H,B,Mon,16:00,17:00,1,SEPT," }.board()
  hops = Hops(board, timetable_of(board), 0)
  choices = hops.from(sept(6), PlaceId.at(board.places, 0))
  expect choices.any_time.size == 2
  expect choices.after_school.map(hop => numbers(board, hop.route.flights)) == ["2"]
}

type DelayDollars = Int where 0 <= it <= 5000

// Moves some of the flights to either side of midnight.
fn add_night_flights(edit board: Board, seed: u32) {
  var rng = random.new(seed)
  for edit flight in board.flights {
    if rng.chance(0.4) { continue }
    flight.departs = (23 * 60 + 15 * rng.between(1, 6)) % (24 * 60)
    flight.arrives = flight.departs + rng.below(2)
  }
}

test "each route has the model's price with the weather in it, and none has a lower one" (
  seed: u32,
  delay_dollars: DelayDollars,
  flies_at_night: Bool,
) {
  var board = worlds.random_board(seed, longest_tour: 6)
  if flies_at_night { add_night_flights(edit board, seed) }
  hops = Hops(board, timetable_of(board), Money.units(100 * delay_dollars))

  // The timetable ends on the 30th, so the later dates have no fallbacks.
  for day in sept(3)..=sept(30) by 2 {
    for from: PlaceId, _ in board.places {
      choices = hops.from(day, from)
      for goal: PlaceId, _ in board.places {
        for is_after_work in [false, true] {
          offered = if is_after_work { choices.after_school } else { choices.any_time }
          routes = priced(hops, day, goal, offered)
          check_routes(board, day, from, goal, routes, is_after_work, delay_dollars)
        }
      }
    }
  }
}

fn check_routes(
  board: Board,
  day: Day,
  from: PlaceId,
  goal: PlaceId,
  routes: [Route],
  is_after_work: Bool,
  delay_dollars: Int,
) {
  for route in routes {
    expect worlds.chains(board, from, day).has(route.flights)
    expect route.to == worlds.end_of(board, from, route.flights)
    expect worlds.allows_work(board, route.flights) or not is_after_work
    expect route.price == worlds.price_of(board, day, route.flights, goal, delay_dollars)
  }

  for to: PlaceId, _ in board.places {
    if to == from { continue }
    expect routes.filter(route => route.to == to).map(route => route.price).min()
      == worlds.lowest_price(board, day, from, to, goal, is_after_work, delay_dollars)
  }
}
