// Divides the days that a school is owed into visits, and spreads those through its year.
import ./board { Board, NeedId }
import ./dates { Day, Span }

// What it's worth, in cents, to hold a repeat visit in the middle of its part of the year and not
// at the edge. It's about the price of a return flight, so visits shift a little to share a tour.
const edge_cost = 200_000

// One stay at a school. Its service has to fall in `window`, and is best near the middle of `aim`.
pub data Visit { need: NeedId, days: Int, window: Span, aim: Span? } where days >= 1

// Returns the cost, in cents, of having one of the visit's days on this date.
pub fn Visit.drift_cost(self, day: Day) -> Int {
  claim result >= 0
  claim if @aim is none { result == 0 }

  aim = @aim else return 0
  twice_off = 2 * day - aim.first - aim.last
  edge_cost * twice_off.pow(2) / aim.day_count().pow(2) / @days
}

// A visit is never pushed away from the middle of its part of the year.
pub proof fn nearer_the_middle_is_never_dearer(visit: Visit, aim: Span, near: Day, far: Day) {
  spec near_off = (2 * near - aim.first - aim.last).abs()
  spec far_off = (2 * far - aim.first - aim.last).abs()

  require visit.aim == aim, near_off <= far_off

  claim if visit.drift_cost(near) returns near_cost {
    if visit.drift_cost(far) returns far_cost { near_cost <= far_cost }
  }

  spec width = aim.last - aim.first + 1
  prove edge_cost * (near_off * near_off) / (width * width)
    <= edge_cost * (far_off * far_off) / (width * width)
}

// Returns the dates on which a need's school can be served, in order.
pub fn service_dates(board: Board, need: NeedId) -> List<Day> {
  claim is_rising(result)

  year = board.school_year() else return []
  place = board.places[board.needs[need].place]
  List
    .filled_by(year.day_count(), offset => year.first + offset)
    .filter(day => place.welcomes_service(day))
}

// Each visit gets an equal share of the days that are owed, and of the `dates` that school is open.
pub fn spread(need: NeedId, days: Int, visit_count: Int, dates: [Day]) -> List<Visit> {
  require 1 <= visit_count <= days
  claim if dates.size > 0 { result.sum(visit => visit.days) == days }
  claim result.size == min(visit_count, dates.size)
  claim every visit in result {
    visit.need == need and is_fair_share(visit.days, days, result.size)
  }

  claim every visit in result {
    visit.aim == if result.size > 1 { visit.window } else { none }
  }

  // The windows follow one another, leave out no date, and are as equal as they can be.
  claim if is_rising(dates) {
    every at in 1..result.size { result[at - 1].window.last < result[at].window.first }
  }

  claim if is_rising(dates) {
    every date in dates {
      any visit in result { visit.window.first <= date <= visit.window.last }
    }
  }

  claim if is_rising(dates) {
    every visit in result {
      is_fair_share(dates_within(dates, visit.window), dates.size, result.size)
    }
  }

  var visits = List<Visit>()
  if dates.is_empty() { return visits }
  count = min(visit_count, dates.size)
  for at in 0..count {
    invariant visits.size == at and visits.sum(visit => visit.days) == days * at / count
    invariant every visit in visits {
      visit.need == need
        and is_fair_share(visit.days, days, count)
        and visit.aim == (if count > 1 { visit.window } else { none })
        and if is_rising(dates) {
          is_fair_share(dates_within(dates, visit.window), dates.size, count)
        }
    }

    window = span_of(dates, dates.size * at / count, dates.size * (at + 1) / count)
    share = days * (at + 1) / count - days * at / count
    visits.push(Visit { need, days: share, window, aim: if count > 1 { window } else { none } })
  }

  visits
}

fn span_of(dates: [Day], from: Int, to: Int) -> Span {
  claim result.first == dates[from] and result.last == dates[to - 1]
  claim if is_rising(dates) and from < to { dates_within(dates, result) == to - from }

  Span { first: dates[from], last: dates[to - 1] }
}

spec fn is_rising(dates: [Day]) -> Bool {
  every later in 0..dates.size {
    every earlier in 0..later { dates[earlier] < dates[later] }
  }
}

spec fn dates_within(dates: [Day], window: Span) -> Int {
  dates.count(date => window.first <= date <= window.last)
}

// The share is less than 1 away from `whole` divided exactly by `count`.
spec fn is_fair_share(share: Int, whole: Int, count: Int) -> Bool {
  whole - count < share * count < whole + count
}
