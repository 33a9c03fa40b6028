// What passing a Plan's checks means for the people who depend on it. These claims are stated from
// the board's own data, and not by the checks' helpers, so that a slip in a check can't hide here.
import ./board { FlightId, NeedId }
import ./dates { Day, Span }
import ./footprints { ServiceDay }
import ./history { PastTour }
import ./plan { Plan }
import ./tours { Tour, TourDay }

pub spec fn is_listed(spans: [Span], date: Day) -> Bool {
  any span in spans { span.first <= date <= span.last }
}

// From 0 for Monday. 1970-01-05, which is day 4, was a Monday.
pub spec fn day_of_week(date: Day) -> Int { (date - 4).floor_mod(7) }

// Neither date is counted, so this is 0 for neighbors and -1 for a date and itself.
spec fn days_between(one: Day, other: Day) -> Int { max(one, other) - min(one, other) - 1 }

pub proof fn nobody_is_left_away_from_home(plan: Plan, tour: Tour) {
  require plan.tours.has(tour)
  claim tour.days[0].from == plan.board.specialists[tour.specialist].home
  claim tour.days[tour.days.size - 1].to == plan.board.specialists[tour.specialist].home
}

pub proof fn no_date_is_skipped(plan: Plan, tour: Tour, at: Int) {
  require plan.tours.has(tour), 0 <= at < tour.days.size
  claim tour.days[at].date == tour.days[0].date + at
  claim if at > 0 { tour.days[at].from == tour.days[at - 1].to }

  if at > 0 { no_date_is_skipped(plan, tour, at - 1) }
}

pub proof fn nothing_is_booked_in_the_past(plan: Plan, tour: Tour, at: Int, from: Day) {
  require plan.tours.has(tour), 0 <= at < tour.days.size, plan.from == from
  claim tour.days[at].date >= from
}

pub proof fn no_tour_is_too_long(plan: Plan, tour: Tour, at: Int) {
  require plan.tours.has(tour), 0 <= at < tour.days.size
  claim tour.days[at].date - tour.days[0].date
    < plan.board.specialists[tour.specialist].longest_tour
}

pub proof fn nobody_is_on_two_tours_at_once(plan: Plan, i: Int, j: Int, a: Int, b: Int) {
  require 0 <= j < i < plan.tours.size, plan.tours[i].specialist == plan.tours[j].specialist
  require 0 <= a < plan.tours[i].days.size, 0 <= b < plan.tours[j].days.size
  claim plan.tours[i].days[a].date != plan.tours[j].days[b].date

  nobody_goes_without_rest(plan, i, j, a, b)
}

pub proof fn nobody_goes_without_rest(plan: Plan, i: Int, j: Int, a: Int, b: Int) {
  require 0 <= j < i < plan.tours.size, plan.tours[i].specialist == plan.tours[j].specialist
  require 0 <= a < plan.tours[i].days.size, 0 <= b < plan.tours[j].days.size
  claim days_between(plan.tours[i].days[a].date, plan.tours[j].days[b].date)
    >= plan.board.specialists[plan.tours[i].specialist].rest_days

  // Each of the two dates lies between its own tour's first and last, and the checks keep those
  // apart.
  no_date_is_skipped(plan, plan.tours[i], a)
  no_date_is_skipped(plan, plan.tours[j], b)

  // A tour's last date is its latest.
  no_date_is_skipped(plan, plan.tours[i], plan.tours[i].days.size - 1)
  no_date_is_skipped(plan, plan.tours[j], plan.tours[j].days.size - 1)
}

// Where one tour leaves on the day after another gets home, neither flight is near midnight.
pub proof fn nobody_goes_without_a_night_at_home(plan: Plan, i: Int, j: Int) {
  require 0 <= i < plan.tours.size, 0 <= j < plan.tours.size
  require plan.tours[i].specialist == plan.tours[j].specialist

  spec back = plan.tours[i].days[plan.tours[i].days.size - 1]
  spec out = plan.tours[j].days[0]
  claim if out.date == back.date + 1 and back.flights.size > 0 {
    plan.board.flights[back.flights[back.flights.size - 1]].arrives <= 23 * 60 + 30
  }

  claim if out.date == back.date + 1 and out.flights.size > 0 {
    plan.board.flights[out.flights[0]].departs >= 30
  }

  // Neither tour ends before it begins.
  no_date_is_skipped(plan, plan.tours[i], plan.tours[i].days.size - 1)
  no_date_is_skipped(plan, plan.tours[j], plan.tours[j].days.size - 1)
}

pub proof fn nobody_waits_for_a_flight_that_is_not_coming(
  plan: Plan,
  tour: Tour,
  day: TourDay,
  id: FlightId,
) {
  require plan.tours.has(tour), tour.days.has(day), day.flights.has(id)

  spec flight = plan.board.flights[id]
  claim flight.dates.first <= day.date <= flight.dates.last
  claim not is_listed(flight.exceptions, day.date)
  claim any weekday in flight.weekdays { Int(weekday) == day_of_week(day.date) }
}

pub proof fn nobody_misses_a_connection(plan: Plan, tour: Tour, day: TourDay, at: Int) {
  require plan.tours.has(tour), tour.days.has(day), 0 <= at < day.flights.size

  spec flight = plan.board.flights[day.flights[at]]
  claim if at == 0 { flight.from == day.from }
  claim if at == 0 and day.serves is not none { flight.departs >= 16 * 60 }
  claim if at == day.flights.size - 1 { flight.to == day.to }
  claim if at > 0 {
    inbound = plan.board.flights[day.flights[at - 1]]
    inbound.to == flight.from
      and flight.departs - inbound.arrives >= if inbound.number == flight.number { 0 } else { 30 }
  }
}

// The two days may be in one tour, or end one and begin the next.
pub proof fn nobody_misses_a_connection_across_midnight(
  plan: Plan,
  one: Tour,
  other: Tour,
  eve: TourDay,
  day: TourDay,
) {
  require plan.tours.has(one), plan.tours.has(other), one.specialist == other.specialist
  require one.days.has(eve), other.days.has(day), day.date == eve.date + 1
  require eve.flights.size > 0, day.flights.size > 0

  spec inbound = plan.board.flights[eve.flights[eve.flights.size - 1]]
  claim 24 * 60 + plan.board.flights[day.flights[0]].departs - inbound.arrives >= 30
}

pub proof fn nobody_moves_without_flying(plan: Plan, tour: Tour, day: TourDay) {
  require plan.tours.has(tour), tour.days.has(day), day.flights.size == 0
  claim day.from == day.to
}

pub proof fn nobody_sleeps_outside(plan: Plan, tour: Tour, at: Int) {
  require plan.tours.has(tour), 0 <= at < tour.days.size - 1

  spec day = tour.days[at]
  claim day.bed is some(bed)
    and plan.board.lodgings[bed].place == day.to
    and plan.board.lodgings[bed].nights.first <= day.date <= plan.board.lodgings[bed].nights.last
    and plan.tours.count(
      other => other.days.any(night => night.date == day.date and night.bed == bed)
    )
        + plan.history.sum(
          past => past.footprint.nights.count(night => night.date == day.date and night.bed == bed)
        )
      <= plan.board.lodgings[bed].beds
}

pub proof fn no_school_is_counted_as_served_while_shut(
  plan: Plan,
  tour: Tour,
  day: TourDay,
  need: NeedId,
) {
  require plan.tours.has(tour), tour.days.has(day), day.serves == need

  spec school = plan.board.places[day.from]
  claim plan.board.needs[need].place == day.from
  claim is_listed(school.terms, day.date) and not is_listed(school.closures, day.date)
  claim day_of_week(day.date) < 5
}

pub proof fn service_is_given_by_the_right_person_who_slept_there(
  plan: Plan,
  tour: Tour,
  at: Int,
  need: NeedId,
) {
  require plan.tours.has(tour), 0 <= at < tour.days.size, tour.days[at].serves == need

  spec owed = plan.board.needs[need]
  claim plan.board.specialists[tour.specialist].service == owed.service
  claim at > 0
    and tour.days[at - 1].date == tour.days[at].date - 1
    and tour.days[at - 1].bed is some(bed)
    and plan.board.lodgings[bed].place == owed.place
}

// Two days of service for one need on one date are the same day of the same tour.
pub proof fn no_school_day_is_counted_twice(plan: Plan, i: Int, j: Int, a: Int, b: Int) {
  require 0 <= i < plan.tours.size, 0 <= a < plan.tours[i].days.size
  require 0 <= j < plan.tours.size, 0 <= b < plan.tours[j].days.size

  spec one = plan.tours[i].days[a]
  spec other = plan.tours[j].days[b]
  claim if one.serves is not none and one.serves == other.serves and one.date == other.date {
    i == j and a == b
  }

  no_date_is_skipped(plan, plan.tours[i], a)
  no_date_is_skipped(plan, plan.tours[j], b)
}

pub proof fn no_school_is_visited_again_too_soon(plan: Plan, i: Int, j: Int, a: Int, b: Int) {
  require 0 <= j < i < plan.tours.size
  require 0 <= a < plan.tours[i].days.size, 0 <= b < plan.tours[j].days.size

  spec one = plan.tours[i].days[a]
  spec other = plan.tours[j].days[b]
  claim if one.serves is not none and one.serves == other.serves {
    days_between(one.date, other.date) >= plan.gap
  }
}

// So the gap is between whole visits, and one can't be fitted into a pause in another.
pub proof fn no_visit_falls_within_another(
  plan: Plan,
  i: Int,
  j: Int,
  first: TourDay,
  last: TourDay,
  other: TourDay,
) {
  require 0 <= i < plan.tours.size, plan.tours[i].days.has(first), plan.tours[i].days.has(last)
  require 0 <= j < plan.tours.size, plan.tours[j].days.has(other), i != j
  claim if other.serves is not none and first.serves == other.serves == last.serves {
    not first.date <= other.date <= last.date
  }
}

// So two days that aren't kept apart by the gap belong to one stay.
pub proof fn no_tour_visits_a_school_twice(plan: Plan, tour: Tour, first: Int, at: Int, last: Int) {
  require plan.tours.has(tour), 0 <= first <= at < last < tour.days.size
  require tour.days[first].serves is not none, tour.days[first].serves == tour.days[last].serves
  claim tour.days[at].flights.size == 0
}

pub proof fn no_community_has_a_visitor_on_a_free_date(plan: Plan, tour: Tour, at: Int) {
  require plan.tours.has(tour), 0 <= at < tour.days.size

  spec day = tour.days[at]

  // Nobody works there, wakes there or goes to bed there, apart from starting and ending at home.
  claim if at > 0 or day.serves is not none {
    not is_listed(plan.board.places[day.from].kept_free, day.date)
  }

  claim if at < tour.days.size - 1 { not is_listed(plan.board.places[day.to].kept_free, day.date) }
}

pub proof fn nobody_goes_without_rest_after_history(
  plan: Plan,
  past: PastTour,
  tour: Tour,
  at: Int,
) {
  require plan.history.has(past), plan.tours.has(tour), 0 <= at < tour.days.size
  require past.footprint.specialist == tour.specialist

  spec days_at_home = tour.days[at].date - past.footprint.dates.last - 1
  claim days_at_home >= plan.board.specialists[tour.specialist].rest_days
  claim if past.footprint.lands_late { days_at_home >= 1 }
  claim if tour.days[0].flights.size > 0
      and plan.board.flights[tour.days[0].flights[0]].departs < 30 {
    days_at_home >= 1
  }
}

pub proof fn no_school_is_visited_too_near_to_history(
  plan: Plan,
  past: PastTour,
  given: ServiceDay,
  tour: Tour,
  day: TourDay,
) {
  require plan.history.has(past), past.footprint.service.has(given)
  require plan.tours.has(tour), tour.days.has(day), day.serves == given.need
  claim days_between(given.date, day.date) >= plan.gap
}
