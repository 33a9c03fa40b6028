import ./board { Money }
import ./samples { Sample, numbers, sept, timetable_of }
import ./worlds

// Describes the best route from the hub to Bay on Monday the 6th, when a day's delay costs $1,000.
fn best(flights: [Str], weather: Str = "*,SEPT,10") -> Text {
  board = Sample { flights: flights.join("\n"), weather }.board()
  hops = Hops(board, timetable_of(board), 1000)
  routes = hops.from(sept(6), PlaceId.at(board.places, 0)).any_time
  route = routes.first_where(found => Int(found.to) == 2) else return "none"
  "{numbers(board, route.flights)} at {route.price / 100}"
}

const early = "1,H,B,Mon,09:00,10:00,300,SEPT,"
const late = "2,H,B,Mon,15:00,16:00,200,SEPT,"

test "a flight's price includes the wait for the next one" {
  expect best([late]) == "2 at 900"
  expect best([late, "3,H,B,Wed,09:00,10:00,1,SEPT,"]) == "2 at 400"
  expect best([late, "3,H,A,Tue,09:00,10:00,1,SEPT,", "4,A,B,Thu,09:00,10:00,1,SEPT,"])
    == "2 at 500"
  expect best(["2,H,B,Mon,15:00,16:00,200,2027-09-06,2027-09-06,"]) == "2 at 1600"
}

test "prefers a dearer flight that has a later one behind it, unless the weather is sure" {
  expect best([early, late]) == "1 at 300"
  expect best([early, late], weather: "*,SEPT,0") == "2 at 200"
}

test "a later flight is no fallback if it misses the connection" {
  expect best([
    "1,H,A,Mon,08:00,09:00,100,SEPT,",
    "2,H,A,Mon,12:00,13:00,100,SEPT,",
    "3,A,B,Mon,10:00,11:00,100,SEPT,",
  ]) == "1 3 at 1600"
}

test "only flights from 16:00 on can follow a day's work" {
  board = Sample { flights: "1,H,A,Mon,15:59,17:00,1,SEPT,\n2,H,B,Mon,16:00,17:00,1,SEPT," }.board()
  hops = Hops(board, timetable_of(board), 0)
  choices = hops.from(sept(6), PlaceId.at(board.places, 0))
  expect choices.any_time.size == 2
  expect choices.after_school.map(route => numbers(board, route.flights)) == ["2"]
}

type DelayDollars = Int where 0 <= it <= 5000

test "each route has the model's price with the weather in it, and none has a lower one" (
  seed: u32,
  delay_dollars: DelayDollars,
) {
  board = worlds.random_board(seed, longest_tour: 6)
  hops = Hops(board, timetable_of(board), Money.units(100 * delay_dollars))

  // The timetable ends on the 30th, so the later dates have no fallbacks.
  for day in sept(3)..=sept(30) by 2 {
    for from: PlaceId, _ in board.places {
      choices = hops.from(day, from)
      check_routes(board, day, from, choices.any_time, is_after_work: false, delay_dollars)
      check_routes(board, day, from, choices.after_school, is_after_work: true, delay_dollars)
    }
  }
}

fn check_routes(
  board: Board,
  day: Day,
  from: PlaceId,
  routes: [Route],
  is_after_work: Bool,
  delay_dollars: Int,
) {
  for route in routes {
    expect worlds.chains(board, from, day).has(route.flights)
    expect route.to == worlds.end_of(board, from, route.flights)
    expect worlds.allows_work(board, route.flights) or not is_after_work
    expect route.price == worlds.price_of(board, day, route.flights, route.to, delay_dollars)
  }

  for to: PlaceId, _ in board.places {
    if to == from { continue }
    expect routes.first_where(route => route.to == to)?.price
      == worlds.lowest_price(board, day, from, to, to, is_after_work, delay_dollars)
  }
}
