// The best way to get from each place to each other one on each date, where a flight with nothing
// to fall back on counts as dearer than its fare.
import ./board { Board, FlightId, PlaceId, Price, after_late_landing, after_school }
import ./dates { Day, Span }
import ./timetable { Route, Timetable }

// When routes are compared, every delay of two weeks or more is as bad as any other.
const worst_delay = 14

// The days until each place can be reached, where 0 is today.
type Delays = SideTable<PlaceId, Int>

// A route's price is in cents: its fares, plus the cost of the delay that can be expected. The
// routes `after_late_landing` are listed only where they may differ from those at any time.
pub data Choices {
  any_time: List<Route> = [],
  after_late_landing: List<Route>? = none,
  after_school: List<Route> = [],
}

// Returns the routes for someone who doesn't work that day.
pub fn Choices.for_travel(self, landed_late: Bool) -> [Route] {
  if landed_late and @after_late_landing is some(routes) { routes } else { @any_time }
}

pub type Hops { pub readonly season: Span, choices: List<SideTable<PlaceId, Choices>> }

pub fn Hops.from(self, day: Day, place: PlaceId) -> read Choices {
  @choices[day - @season.first][place]
}

// `delay_cost` is what the board would pay to save a specialist a day's delay.
pub fn Hops.new(board: Board, timetable: Timetable, delay_cost: Price) -> Hops {
  season = timetable.season
  var choices = List<SideTable<PlaceId, Choices>>()

  // A day's fallbacks depend on the days after it, so this works backward.
  never_reached = Delays.filled(board.places, worst_delay)
  var tomorrow = SideTable<PlaceId, Delays>.filled(board.places, never_reached)
  for day in reverse season.first..season.last + 1 {
    surcharges = surcharges_on(board, timetable, day, tomorrow, delay_cost)
    var today = copy tomorrow, from = SideTable<PlaceId, Choices>.filled(board.places, Choices {})
    for origin: PlaceId, _ in board.places {
      has_early_flight =
        timetable.leaving(day, origin).any(id => board.flights[id].departs < after_late_landing)
      from[origin] = Choices {
        any_time: best_routes(board, timetable, day, origin, 0, surcharges),
        after_late_landing: if has_early_flight {
          best_routes(board, timetable, day, origin, after_late_landing, surcharges)
        } else {
          none
        },
        after_school: best_routes(board, timetable, day, origin, after_school, surcharges),
      }

      today[origin] = delays(board, origin, from[origin].any_time, tomorrow)
    }

    choices.push(from)
    tomorrow = today
  }

  choices.reverse()
  Hops { season, choices }
}

// Returns the delays for someone at `origin` who can take one of `routes` today, or stay.
fn delays(
  board: Board,
  origin: PlaceId,
  routes: [Route],
  tomorrow: SideTable<PlaceId, Delays>,
) -> Delays {
  var days = Delays.filled(board.places, worst_delay)
  for stop in [origin] + routes.map(route => route.to) {
    for goal: PlaceId, _ in board.places { days[goal] = min(days[goal], tomorrow[stop][goal] + 1) }
    days[stop] = 0
  }

  days
}

// Returns what each of the day's flights costs beyond its fare, for each place that its passenger
// may be making for: the chance that it's canceled, times the days that would cost.
fn surcharges_on(
  board: Board,
  timetable: Timetable,
  day: Day,
  tomorrow: SideTable<PlaceId, Delays>,
  delay_cost: Price,
) -> Map<FlightId, SideTable<PlaceId, Int>> {
  var surcharges = Map<FlightId, SideTable<PlaceId, Int>>()
  for origin: PlaceId, _ in board.places {
    for flight in timetable.leaving(day, origin) {
      fallbacks = timetable.routes_after_canceling(board, day, board.flights[flight], _ => 0)
      days_lost = delays(board, origin, fallbacks, tomorrow)
      risk = board.risk(flight, day)
      var cents = SideTable<PlaceId, Int>.filled(board.places, 0)
      for goal: PlaceId, _ in board.places {
        cents[goal] = days_lost[goal] * delay_cost.units * risk / 100
      }

      surcharges[flight] = cents
    }
  }

  surcharges
}

fn best_routes(
  board: Board,
  timetable: Timetable,
  day: Day,
  origin: PlaceId,
  earliest: Int,
  surcharges: Map<FlightId, SideTable<PlaceId, Int>>,
) -> List<Route> {
  var goals = List<PlaceId>()
  for route in timetable.routes(board, day, origin, first => first.departs >= earliest, _ => 0) {
    goals.push_unique(route.to)
  }

  // A flight's price depends on the goal, so each goal takes a search of its own.
  goals.flat_map(goal => {
    priced = timetable.routes(
      board,
      day,
      origin,
      first => first.departs >= earliest,
      flight => board.flights[flight].fare.units + surcharges[flight][goal],
    )
    priced.filter(route => route.to == goal)
  })
}
