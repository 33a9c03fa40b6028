// The flights that run on each date, and the routes that they make within one day.
import ./board { Board, Flight, FlightId, PlaceId, connection_minutes, is_late }
import ./dates { Day, Span }

pub type Timetable {
  pub readonly season: Span,
  departures: List<SideTable<PlaceId, List<FlightId>>>,  // One table for each day of the season.
}

// Flights that connect, all on one day.
pub data Route { to: PlaceId, flights: List<FlightId>, price: Int }

pub fn Route.lands_late(self, board: Board) -> Bool {
  is_late(board.flights[@flights[@flights.size - 1]].arrives)
}

// Days past the end of the last possible tour in which a stranded specialist can still get home.
const days_to_recover = 60

// Returns every date that a tour could touch, or none if no school ever opens.
pub fn season_of(board: Board) -> Span? {
  year = try board.school_year()
  longest = board.specialists.map(specialist => specialist.longest_tour).max() else 0
  Span { first: year.first - longest, last: year.last + longest + days_to_recover }
}

pub fn Timetable.new(board: Board, season: Span) -> Timetable {
  departures = List.filled_by(season.day_count(), offset => {
    var from = SideTable<PlaceId, List<FlightId>>.filled(board.places, [])
    for id: FlightId, flight in board.flights {
      if flight.runs_on(season.first + offset) { from[flight.from].push(id) }
    }

    from
  })

  Timetable { season, departures }
}

pub fn Timetable.leaving(self, day: Day, place: PlaceId) -> [FlightId] {
  @departures[day - @season.first][place]
}

// Returns the cheapest route to each other place that can be reached on `day`, and of equally cheap
// ones the one with the fewest flights. A route begins with a flight that `may_start` accepts, and
// uses only flights that have a `price`, which mustn't be negative. If a place's cheapest route
// lands late, its cheapest that doesn't is there too.
pub fn Timetable.routes(
  self,
  board: Board,
  day: Day,
  origin: PlaceId,
  may_start: fn(Flight) -> Bool,
  price: fn(FlightId) -> Int?,
) -> List<Route> {
  // This is Dijkstra's search, over flights and not places, since what connects depends on the
  // flight that came in. A flight costs the same however it's reached, so the first way to reach it
  // is best.
  var found = List<Route>(), open = List<Route>(), reached = List<FlightId>()
  for first in @leaving(day, origin) {
    if not may_start(board.flights[first]) { continue }
    reached.push(first)
    open.push(Route {
      to: board.flights[first].to,
      flights: [first],
      price: price(first) else continue,
    })
  }

  while open.find_min_by(route => (route.price, route.flights.size)) is some(cheapest) {
    route = open.remove(cheapest)
    inbound = board.flights[route.flights[route.flights.size - 1]]
    for next in @leaving(day, route.to) {
      to = board.flights[next].to
      if to == origin or not inbound.connects_to(board.flights[next]) or reached.has(next) {
        continue
      }

      reached.push(next)
      extra = price(next) else continue
      open.push(Route { to, flights: route.flights + [next], price: route.price + extra })
    }

    is_outdone = found.any(other => {
      other.to == route.to and (route.lands_late(board) or not other.lands_late(board))
    })

    if not is_outdone { found.push(route) }
  }

  found
}

// Returns the routes that are left that day for someone who learns at the gate that a flight is
// canceled. Its plane isn't coming, so none of its other legs are any use.
pub fn Timetable.routes_after_canceling(
  self,
  board: Board,
  day: Day,
  canceled: Flight,
  price: fn(FlightId) -> Int,
) -> List<Route> {
  @routes(
    board,
    day,
    canceled.from,
    first => first.departs >= canceled.departs + connection_minutes,
    flight => if board.flights[flight].number == canceled.number { none } else { price(flight) },
  )
}
