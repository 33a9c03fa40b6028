// Makes up lost days of service on the school days that kept tours would spend waiting for a plane.
import ./board { Board, DayCount, NeedId }
import ./footprints { Footprint, ServiceDay }
import ./service_rules { day_fault, visit_fault }
import ./tours { Tour, TourDay, allowance_cents, bed_cents, fare_cents }

pub data Gain { tour: Int, service: ServiceDay }

// A day with no service, which begins at a school that's open and has a need for the specialist.
// `tour_at` is a position among the tours, and `day_at` is one among that tour's days.
type IdleDay { tour_at: Size, day_at: Size, need: NeedId }

// Turns each spare day into a day of service, if that keeps the rules in service_rules.stet.
// Returns those days in order of date.
pub fn work_spare_days(
  board: Board,
  history: [Footprint],
  edit tours: List<Tour>,
  gap: DayCount,
) -> List<Gain> {
  spec before = old tours
  claim tours.size == before.size
  claim every at in 0..tours.size {
    travels_alike(before[at], tours[at]) and differs_as_listed(before[at], tours[at], result)
  }

  var gains = List<Gain>()
  var fixed = tours.map(tour => Footprint.of(board, tour))
  fixed.extend(history)
  for idle in idle_school_days(board, tours) {
    service = ServiceDay { date: tours[idle.tour_at].days[idle.day_at].date, need: idle.need }
    if day_fault(board, tours[idle.tour_at], service, fixed) is not none { continue }

    var tour = copy tours[idle.tour_at]
    tour.days[idle.day_at].serves = idle.need
    if visit_fault(tour, idle.need, fixed, gap) is not none { continue }

    gains.push(Gain { tour: tour.number, service })
    fixed[idle.tour_at] = Footprint.of(board, tour)
    tours[idle.tour_at] = tour
  }

  gains
}

pub spec fn travels_alike(one: Tour, other: Tour) -> Bool {
  one.number == other.number
    and one.specialist == other.specialist
    and one.days.size == other.days.size
    and every at, day in one.days { day == TourDay { ..other.days[at], serves: day.serves } }
}

pub spec fn differs_as_listed(before: Tour, after: Tour, gains: [Gain]) -> Bool {
  before.days.size == after.days.size and every at, day in after.days {
    day.serves == before.days[at].serves or any gain in gains {
      gain.tour == after.number
        and gain.service.date == day.date
        and gain.service.need == day.serves
    }
  }
}

pub proof fn a_gained_day_costs_nothing(board: Board, before: Tour, after: Tour) {
  require travels_alike(before, after)
  claim fare_cents(board, after) == fare_cents(board, before)
  claim bed_cents(board, after) == bed_cents(board, before)
  claim allowance_cents(board, after) == allowance_cents(board, before)
}

// The earliest comes first, and then the one in the tour with the lowest number.
fn idle_school_days(board: Board, tours: [Tour]) -> List<IdleDay> {
  var found = List<IdleDay>()
  for tour_at, tour in tours {
    for day_at, day in tour.days {
      if day.serves is not none or not board.places[day.from].welcomes_service(day.date) {
        continue
      }

      need = board.need_at(day.from, board.specialists[tour.specialist].service) else continue
      found.push(IdleDay { tour_at, day_at, need })
    }
  }

  found.sorted_by(idle => {
    tour = tours[idle.tour_at]
    (tour.days[idle.day_at].date, tour.number)
  })
}
