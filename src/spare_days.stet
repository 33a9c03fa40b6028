// Makes up lost days of service on the school days that kept tours would spend waiting for a plane.
import ./board { Board, DayCount, NeedId, after_school }
import ./footprints { Footprint, ServiceDay }
import ./tours { Tour, TourDay, allowance_cents, bed_cents, fare_cents }

pub data Gain { tour: Int, service: ServiceDay }

// `tour_at` is a position among the tours, and `day_at` is one among that tour's days.
type SpareDay { tour_at: Size, day_at: Size, need: NeedId }

// Turns each spare day into a day of service, if it's still owed and keeps the rules for visits.
// Returns those days in order of date.
pub fn work_spare_days(
  board: Board,
  history: [Footprint],
  edit tours: List<Tour>,
  gap: DayCount,
) -> List<Gain> {
  spec before = old tours
  claim tours.size == before.size
  claim every at in 0..tours.size {
    travels_alike(before[at], tours[at]) and differs_as_listed(before[at], tours[at], result)
  }

  var gains = List<Gain>()
  var booked = tours.map(tour => Footprint.of(board, tour))
  booked.extend(history)
  for spare in spare_days(board, tours) {
    var tour = copy tours[spare.tour_at]
    tour.days[spare.day_at].serves = spare.need
    if not visit_fits(board, tour, spare.need, booked, gap) { continue }

    service = ServiceDay { date: tour.days[spare.day_at].date, need: spare.need }
    gains.push(Gain { tour: tour.number, service })
    booked[spare.tour_at] = Footprint.of(board, tour)
    tours[spare.tour_at] = tour
  }

  gains
}

pub spec fn travels_alike(one: Tour, other: Tour) -> Bool {
  one.number == other.number
    and one.specialist == other.specialist
    and one.days.size == other.days.size
    and every at, day in one.days { day == TourDay { ..other.days[at], serves: day.serves } }
}

pub spec fn differs_as_listed(before: Tour, after: Tour, gains: [Gain]) -> Bool {
  before.days.size == after.days.size and every at, day in after.days {
    day.serves == before.days[at].serves or any gain in gains {
      gain.tour == after.number
        and gain.service.date == day.date
        and gain.service.need == day.serves
    }
  }
}

pub proof fn a_gained_day_costs_nothing(board: Board, before: Tour, after: Tour) {
  require travels_alike(before, after)
  claim fare_cents(board, after) == fare_cents(board, before)
  claim bed_cents(board, after) == bed_cents(board, before)
  claim allowance_cents(board, after) == allowance_cents(board, before)
}

// The earliest comes first, and then the one in the tour with the lowest number.
fn spare_days(board: Board, tours: [Tour]) -> List<SpareDay> {
  var found = List<SpareDay>()
  for tour_at, tour in tours {
    // The night before a tour's first day is spent at home, where no work is planned.
    for day_at in 1..tour.days.size {
      need = need_at_hand(board, tour, day_at) else continue
      found.push(SpareDay { tour_at, day_at, need })
    }
  }

  found.sorted_by(spare => {
    tour = tours[spare.tour_at]
    (tour.days[spare.day_at].date, tour.number)
  })
}

// Returns the need that a day could meet where the specialist wakes, if the day is spare.
fn need_at_hand(board: Board, tour: Tour, day_at: Int) -> NeedId? {
  day = tour.days[day_at]
  if day.serves is not none or not board.places[day.from].welcomes_service(day.date) { return none }
  if day.flights.first() is some(id) and board.flights[id].departs < after_school { return none }
  board.need_at(day.from, board.specialists[tour.specialist].service)
}

// Returns whether a tour's days for a need are all owed, make one stay, and have the whole gap on
// both sides. `booked` has every tour, including this one as it was.
fn visit_fits(board: Board, tour: Tour, need: NeedId, booked: [Footprint], gap: DayCount) -> Bool {
  given_by_others =
    booked.sum(other => if other.number == tour.number { 0 } else { other.days_for(need) })
  tour.days_for(need) + given_by_others <= board.needs[need].days
    and is_one_stay(tour, need)
    and booked.all(other => other.number == tour.number or other.leaves_gap(tour, need, gap))
}

fn is_one_stay(tour: Tour, need: NeedId) -> Bool {
  visit = tour.service_dates(need) else return true
  tour.days.all(day => day.flights.is_empty() or not visit.first <= day.date < visit.last)
}
