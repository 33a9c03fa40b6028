// How much later a canceled flight would get a specialist to their goal, and what that risk weighs
// when routes are compared. Beds and calendars play no part in it.
import ./board { Board, FlightId, PlaceId, Price, after_late_landing, is_late }
import ./dates { Day, Span }
import ./timetable { Route, Timetable }

// When routes are compared, every delay of two weeks or more is as bad as any other.
const worst_delay = 14

// The soonest date on which each goal can be reached.
type Soonest = SideTable<PlaceId, Day>

// The soonest dates for someone who wakes in each place on one morning.
pub type Arrivals {
  any_time: SideTable<PlaceId, Soonest>,
  after_late_landing: SideTable<PlaceId, Soonest>,
}

// A goal that's never reached gets a date that's at least the worst delay after any real one.
pub fn Arrivals.after_season(board: Board, season: Span) -> Arrivals {
  never_reached = Soonest.filled(board.places, season.last + worst_delay)
  nowhere = SideTable<PlaceId, Soonest>.filled(board.places, never_reached)
  Arrivals { any_time: nowhere, after_late_landing: nowhere }
}

pub fn Arrivals.new(board: Board, timetable: Timetable, day: Day, tomorrow: Arrivals) -> Arrivals {
  var today = copy tomorrow
  for origin: PlaceId, _ in board.places {
    all = timetable.routes(board, day, origin, _ => true, _ => 0)
    later =
      timetable.routes(board, day, origin, first => first.departs >= after_late_landing, _ => 0)
    today.any_time[origin] = soonest(board, day, origin, all, tomorrow)
    today.after_late_landing[origin] = soonest(board, day, origin, later, tomorrow)
  }

  today
}

fn Arrivals.from(self, place: PlaceId, landed_late: Bool) -> read Soonest {
  if landed_late { @after_late_landing[place] } else { @any_time[place] }
}

// Returns the dates for someone at `origin` who can take one of `routes` on `day`, or stay.
fn soonest(
  board: Board,
  day: Day,
  origin: PlaceId,
  routes: [Route],
  tomorrow: Arrivals,
  landed_late: Bool = false,
) -> Soonest {
  var dates = copy tomorrow.from(origin, landed_late)
  dates[origin] = day
  for route in routes {
    onward = tomorrow.from(route.to, route.lands_late(board))
    for goal: PlaceId, _ in board.places { dates[goal] = min(dates[goal], onward[goal]) }
    dates[route.to] = day
  }

  dates
}

// The cents that each of a day's flights costs beyond its fare, for each goal.
pub type Surcharges = Map<FlightId, SideTable<PlaceId, Int>>

// A flight's surcharge is the chance that it's canceled, times the cost of the days by which the
// goal would then be reached later than if it flies.
pub fn surcharges_on(
  board: Board,
  timetable: Timetable,
  day: Day,
  tomorrow: Arrivals,
  delay_cost: Price,
) -> Surcharges {
  var surcharges = Surcharges()
  for origin: PlaceId, _ in board.places {
    for id in timetable.leaving(day, origin) {
      flight = board.flights[id]
      onward = timetable.routes(board, day, flight.to, next => flight.connects_to(next), _ => 0)
      if_it_flies = soonest(board, day, flight.to, onward, tomorrow, is_late(flight.arrives))

      // Being turned back at the gate late at night is like landing then.
      fallbacks = timetable.routes_after_canceling(board, day, flight, _ => 0)
      if_canceled = soonest(board, day, origin, fallbacks, tomorrow, is_late(flight.departs))

      risk = board.risk(id, day)
      var cents = SideTable<PlaceId, Int>.filled(board.places, 0)
      for goal: PlaceId, _ in board.places {
        delay = (if_canceled[goal] - if_it_flies[goal]).clamp(0, worst_delay)
        cents[goal] = delay * delay_cost.units * risk / 100
      }

      surcharges[id] = cents
    }
  }

  surcharges
}
