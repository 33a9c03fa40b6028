// The best way to get from each place to each other one on each date, where a flight with nothing
// to fall back on counts as dearer than its fare. That depends on the specialist's goal, which is
// the next school that their tour serves, or home if none is left.
import ./board { Board, PlaceId, Price, after_late_landing, after_school }
import ./dates { Day, Minute, Span }
import ./delays { Arrivals, Surcharges }
import ./timetable { Route, Timetable }
import ./tours

// A route that's the best to its place for some goal. Its price is its fares, in cents, and `at` is
// its position in that day's surcharges.
pub data Hop { route: Route, at: Size }

// The hops `after_late_landing` are listed only where they may differ from those at any time.
pub data Choices {
  any_time: List<Hop> = [],
  after_late_landing: List<Hop>? = none,
  after_school: List<Hop> = [],
}

// Returns the hops for someone who doesn't work that day.
pub fn Choices.for_travel(self, landed_late: Bool) -> [Hop] {
  if landed_late and @after_late_landing is some(hops) { hops } else { @any_time }
}

// Goals share their hops, and each goal's surcharges are kept together. The search for tours is
// limited by memory, and takes about twice as long if each goal has its own routes, or each hop its
// own surcharges.
type DayOfHops { choices: SideTable<PlaceId, Choices>, surcharges: SideTable<PlaceId, List<Int?>> }

pub type Hops { pub readonly season: Span, days: List<DayOfHops> }

pub fn Hops.from(self, day: Day, place: PlaceId) -> read Choices {
  @days[day - @season.first].choices[place]
}

// Returns the cost, in cents, of the delay that can be expected on each of the day's hops. A hop
// has none if there's a better one for this goal.
pub fn Hops.surcharges(self, day: Day, goal: PlaceId) -> [Int?] {
  @days[day - @season.first].surcharges[goal]
}

// `delay_cost` is what the board would pay to save a specialist a day's delay.
pub fn Hops.new(board: Board, timetable: Timetable, delay_cost: Price) -> Hops {
  season = timetable.season
  var days = List<DayOfHops>()

  // A day's fallbacks depend on the days after it, so this works backward.
  var tomorrow = Arrivals.after_season(board, season)
  for day in reverse season.first..season.last + 1 {
    by_flight = delays.surcharges_on(board, timetable, day, tomorrow, delay_cost)
    var choices = SideTable<PlaceId, Choices>.filled(board.places, Choices {})
    var surcharges = SideTable<PlaceId, List<Int?>>.filled(board.places, [])
    for origin: PlaceId, _ in board.places {
      has_early_flight =
        timetable.leaving(day, origin).any(id => board.flights[id].departs < after_late_landing)
      choices[origin] = Choices {
        any_time: best_hops(board, timetable, day, origin, 0, by_flight, edit surcharges),
        after_late_landing: if has_early_flight {
          best_hops(board, timetable, day, origin, after_late_landing, by_flight, edit surcharges)
        } else {
          none
        },
        after_school: best_hops(
          board,
          timetable,
          day,
          origin,
          after_school,
          by_flight,
          edit surcharges,
        ),
      }
    }

    days.push(DayOfHops { choices, surcharges })
    tomorrow = Arrivals(board, timetable, day, tomorrow)
  }

  days.reverse()
  Hops { season, days }
}

// Returns the hops that leave no sooner than `earliest`, and adds them to each goal's `surcharges`.
fn best_hops(
  board: Board,
  timetable: Timetable,
  day: Day,
  origin: PlaceId,
  earliest: Minute,
  by_flight: Surcharges,
  edit surcharges: SideTable<PlaceId, List<Int?>>,
) -> List<Hop> {
  var hops = List<Hop>()

  // A flight's price depends on the goal, so each goal takes a search of its own.
  for goal: PlaceId, _ in board.places {
    priced = timetable.routes(
      board,
      day,
      origin,
      first => first.departs >= earliest,
      flight => board.flights[flight].fare.units + by_flight[flight][goal],
    )
    for route in priced {
      fares = tours.fares(board, route.flights).units
      known = hops.first_where(hop => hop.route.flights == route.flights)?.at
      at = known else surcharges[goal].size
      if known is none {
        hops.push(Hop { route: Route { ..route, price: fares }, at })
        for edit of_goal in surcharges.items { of_goal.push(none) }
      }

      surcharges[goal][at] = route.price - fares
    }
  }

  // The first of two equal tours is kept, so the places that take the fewest flights come first.
  nearest = timetable.routes(board, day, origin, first => first.departs >= earliest, _ => 0)
  hops.sorted_by(hop => {
    nearest.find_where(route => route.to == hop.route.to) else panic("a price shuts no route")
  })
}
