// The rules for a kept tour's service, whether a day was saved or would be gained. The checks in
// plan.stet state these rules again, on purpose, so that a slip here can't get past them.
//
// A tour is judged beside `fixed`, which has history and the kept tours, and may have this one as
// it was before.
import ./board { Board, DayCount, FlightId, NeedId, after_school }
import ./dates { Day }
import ./footprints { Footprint, ServiceDay }
import ./tours { Tour }

pub type DayFault = did_not_sleep_there | flies_too_soon(FlightId) | given_already | not_owed

pub type VisitFault = comes_back(date: Day) | within_gap(tour: Int)

// Returns the first reason why a tour can't add a day of service, on a date when the school is
// open.
pub fn day_fault(board: Board, tour: Tour, service: ServiceDay, fixed: [Footprint]) -> DayFault? {
  owed = board.needs[service.need]
  day = tour.day_on(service.date) else return :did_not_sleep_there

  // The night before a tour's first day is spent at home, where no work is planned.
  if day.date == tour.first_day() or day.from != owed.place { return :did_not_sleep_there }
  if day.flights.first() is some(id) and board.flights[id].departs < after_school {
    return :flies_too_soon(id)
  }

  if day.serves is not none or fixed.any(other => other.service.has(service)) {
    return :given_already
  }

  given_by_others =
    fixed.sum(other => if other.number == tour.number { 0 } else { other.days_for(service.need) })
  if tour.days_for(service.need) + given_by_others >= owed.days { :not_owed } else { none }
}

// A tour's days for a need have to make one stay, with the whole gap between it and the others.
pub fn visit_fault(tour: Tour, need: NeedId, fixed: [Footprint], gap: DayCount) -> VisitFault? {
  visit = try tour.service_dates(need)
  if tour.days.first_where(day => day.date >= visit.first and not day.flights.is_empty())
        is some(left)
      and tour.days.first_where(day => day.date > left.date and day.serves == need) is some(again) {
    return :comes_back(again.date)
  }

  near = fixed.first_where(
    other => other.number != tour.number and not other.leaves_gap(tour, need, gap)
  )
  :within_gap(try near?.number)
}
