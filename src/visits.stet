// Divides the days that a school is owed into visits, and spreads those through its year.
import ./board { Board, NeedId }
import ./dates { Day, Span }

// What it's worth, in cents, to hold a repeat visit in the middle of its part of the year and not
// at the edge. It's about the price of a return flight, so visits shift a little to share a tour.
const edge_cost = 200_000

// One stay at a school. Its service has to fall in `window`, and is best near the middle of `aim`.
pub data Visit { need: NeedId, days: Int, window: Span, aim: Span? } where days >= 1

// Returns the cost, in cents, of having one of the visit's days on this date.
pub fn Visit.drift_cost(self, day: Day) -> Int {
  aim = @aim else return 0
  twice_off = 2 * day - aim.first - aim.last
  edge_cost * twice_off.pow(2) / aim.day_count().pow(2) / @days
}

// Returns the dates on which a need's school can be served, in order.
pub fn service_dates(board: Board, need: NeedId) -> List<Day> {
  year = board.school_year() else return []
  place = board.places[board.needs[need].place]
  List
    .filled_by(year.day_count(), offset => year.first + offset)
    .filter(day => place.welcomes_service(day))
}

// Each visit gets an equal share of the days that are owed, and of the `dates` that school is open.
pub fn spread(need: NeedId, days: Int, visit_count: Int, dates: [Day]) -> List<Visit> {
  require 1 <= visit_count <= days
  claim if dates.size > 0 { result.sum(visit => visit.days) == days }
  claim result.size == min(visit_count, dates.size)

  var visits = List<Visit>()
  if dates.is_empty() { return visits }
  count = min(visit_count, dates.size)
  for at in 0..count {
    invariant visits.size == at and visits.sum(visit => visit.days) == days * at / count

    window = Span {
      first: dates[dates.size * at / count],
      last: dates[dates.size * (at + 1) / count - 1],
    }

    share = days * (at + 1) / count - days * at / count
    visits.push(Visit { need, days: share, window, aim: if count > 1 { window } else { none } })
  }

  visits
}
