// What passing an Outlook's checks means for a specialist whose flight is canceled. As in
// promises.stet, these claims are stated from the board's own data, and not by the checks' helpers.
import ./board { Board, FlightId, LodgingId, NeedId, PlaceId }
import ./dates { Day }
import ./outlook { Outlook, Recovery, Setback, Turn }
import ./plan { can_be_flown }
import ./promises { day_of_week, is_listed, no_date_is_skipped }
import ./tours { Tour, TourDay }

// One of the recoveries in an outlook. `trip` is the position of its tour in the plan.
pub spec data Case { outlook: Outlook, trip: Int, setback: Setback, recovery: Recovery }

spec fn is_reported(case: Case) -> Bool {
  0 <= case.trip < case.outlook.setbacks.size
    and case.outlook.setbacks[case.trip].has(case.setback)
    and case.setback.recovery == case.recovery
}

spec fn turn_of(case: Case) -> Turn {
  Turn {
    plan: case.outlook.plan,
    setbacks: case.outlook.setbacks,
    trip: case.trip,
    canceled: case.setback,
  }
}

pub proof fn no_flight_is_overlooked(outlook: Outlook, trip: Int, day: TourDay, flight: FlightId) {
  require 0 <= trip < outlook.plan.tours.size
  require outlook.plan.tours[trip].days.has(day), day.flights.has(flight)
  claim any setback in outlook.setbacks[trip] {
    setback.date == day.date and setback.flight == flight
  }
}

pub proof fn it_leads_from_the_gate_to_home(case: Case) {
  require is_reported(case)

  spec board = case.outlook.plan.board
  spec days = case.recovery.days
  claim days.size > 0 and days[0].from == board.flights[case.setback.flight].from
  claim days[days.size - 1].to
    == board.specialists[case.outlook.plan.tours[case.trip].specialist].home
}

pub proof fn it_skips_no_date(case: Case, at: Int) {
  require is_reported(case), 0 <= at < case.recovery.days.size

  spec days = case.recovery.days
  claim days[at].date == case.setback.date + at
  claim if at > 0 { days[at].from == days[at - 1].to }
  claim if days[at].flights.size == 0 { days[at].from == days[at].to }

  if at > 0 { it_skips_no_date(case, at - 1) }
}

// A step for the next two proofs, which otherwise take a long search.
proof fn each_day_was_checked(case: Case, day: TourDay) {
  require is_reported(case), case.recovery.days.has(day)
  claim can_be_flown(case.outlook.plan.board, day)
}

pub proof fn its_flights_are_coming(case: Case, day: TourDay, id: FlightId) {
  require is_reported(case), case.recovery.days.has(day), day.flights.has(id)

  spec flight = case.outlook.plan.board.flights[id]
  claim flight.dates.first <= day.date <= flight.dates.last
  claim not is_listed(flight.exceptions, day.date)
  claim any weekday in flight.weekdays { Int(weekday) == day_of_week(day.date) }

  each_day_was_checked(case, day)
}

pub proof fn its_connections_can_be_made(case: Case, day: TourDay, at: Int) {
  require is_reported(case), case.recovery.days.has(day), 0 <= at < day.flights.size

  spec flights = case.outlook.plan.board.flights
  spec flight = flights[day.flights[at]]
  claim if at == 0 { flight.from == day.from }
  claim if at == 0 and day.serves is not none { flight.departs >= 16 * 60 }
  claim if at == day.flights.size - 1 { flight.to == day.to }
  claim if at > 0 {
    inbound = flights[day.flights[at - 1]]
    inbound.to == flight.from
      and flight.departs - inbound.arrives >= if inbound.number == flight.number { 0 } else { 30 }
  }

  each_day_was_checked(case, day)
}

pub proof fn its_connections_across_midnight_can_be_made(case: Case, at: Int) {
  require is_reported(case), 0 < at < case.recovery.days.size
  require case.recovery.days[at].flights.size > 0

  spec flights = case.outlook.plan.board.flights
  spec eve = case.recovery.days[at - 1].flights
  spec departs = 24 * 60 + flights[case.recovery.days[at].flights[0]].departs
  claim if eve.size > 0 { departs - flights[eve[eve.size - 1]].arrives >= 30 }
  claim if eve.size == 0 and at == 1 { departs - flights[case.setback.flight].departs >= 30 }
}

pub proof fn nobody_is_sent_to_the_canceled_plane_or_one_that_has_left(case: Case, at: Int) {
  require is_reported(case), 0 < case.recovery.days.size
  require 0 <= at < case.recovery.days[0].flights.size

  spec canceled = case.outlook.plan.board.flights[case.setback.flight]
  spec flight = case.outlook.plan.board.flights[case.recovery.days[0].flights[at]]
  claim flight.number != canceled.number
  claim if at == 0 { flight.departs - canceled.departs >= 30 }
}

// The lodging is in that place, takes guests that night and has a bed that neither history nor
// another specialist holds, and the community keeps neither of the night's dates free. A specialist
// also holds the beds of their recovery from the same canceled leg, if their tour's number is
// lower.
pub spec fn has_room(turn: Turn, id: LodgingId, place: PlaceId, night: Day) -> Bool {
  Turn { plan, trip, .. } = turn
  if not 0 <= trip < plan.tours.size { return false }
  lodging = plan.board.lodgings.get(Int(id)) else return false
  community = plan.board.places.get(Int(place)) else return false
  others = plan.tours.filter(tour => tour.specialist != plan.tours[trip].specialist)
  lodging.place == place
    and lodging.nights.first <= night <= lodging.nights.last
    and others.count(tour => tour.days.any(day => day.date == night and day.bed == id))
        + plan.history.sum(
          past => past.footprint.nights.count(held => held.date == night and held.bed == id)
        )
        + sent_earlier(turn, id, night)
      < lodging.beds
    and not is_listed(community.kept_free, night)
    and not is_listed(community.kept_free, night + 1)
}

// Counts the specialists with a lower tour number whose recovery adds them to a lodging that night.
pub spec fn sent_earlier(turn: Turn, id: LodgingId, night: Day) -> Int {
  Turn { plan, setbacks, trip, canceled } = turn
  own = plan.tours.get(trip) else return 0
  range_list(0, plan.tours.size).count(at => {
    plan.tours.get(at) is some(earlier)
      and (earlier.number, at) < (own.number, trip)
      and is_sent_to(setbacks.get(at) else [], canceled, id, night)
      and not plan.tours.any(
        tour => tour.specialist == earlier.specialist and sleeps_in(tour.days, id, night)
      )
  })
}

pub proof fn nobody_is_sent_to_a_bed_that_is_not_there(case: Case, day: TourDay, bed: LodgingId) {
  require is_reported(case), case.recovery.days.has(day), day.bed == bed
  claim has_room(turn_of(case), bed, day.to, day.date)
}

spec fn sleeps_in(days: [TourDay], id: LodgingId, night: Day) -> Bool {
  days.any(day => day.date == night and day.bed == id)
}

// One of a tour's `setbacks` is for the same canceled leg, and its recovery has that bed.
pub spec fn is_sent_to(setbacks: [Setback], canceled: Setback, id: LodgingId, night: Day) -> Bool {
  setbacks.any(setback => {
    setback.date == canceled.date
      and setback.flight == canceled.flight
      and setback.recovery is some(recovery)
      and sleeps_in(recovery.days, id, night)
  })
}

// Counts everyone who'd come for a bed if a leg is canceled, by their tour or by their recovery.
pub spec fn head_count(turn: Turn, id: LodgingId, night: Day) -> Int {
  Turn { plan, setbacks, canceled, .. } = turn
  range_list(0, plan.board.specialists.size).count(who => {
    range_list(0, plan.tours.size).any(trip => {
      plan.tours.get(trip) is some(tour)
        and Int(tour.specialist) == who
        and (sleeps_in(tour.days, id, night)
          or is_sent_to(setbacks.get(trip) else [], canceled, id, night))
    })
  })
    + plan.history.sum(
      past => past.footprint.nights.count(held => held.date == night and held.bed == id)
    )
}

pub proof fn one_canceled_flight_never_overfills_a_lodging(
  case: Case,
  day: TourDay,
  bed: LodgingId,
) {
  require is_reported(case), case.recovery.days.has(day), day.bed == bed
  claim head_count(turn_of(case), bed, day.date) <= case.outlook.plan.board.lodgings[bed].beds
}

spec fn is_stranded(case: Case, day: TourDay) -> Bool {
  plan = case.outlook.plan
  day.bed is none and day.to != plan.board.specialists[plan.tours[case.trip].specialist].home
}

pub proof fn nobody_flies_into_a_night_with_no_bed(case: Case, day: TourDay, earlier: TourDay) {
  require is_reported(case), case.recovery.days.has(day), case.recovery.days.has(earlier)
  claim if is_stranded(case, day) and earlier.date <= day.date { earlier.flights.size == 0 }
}

pub proof fn nobody_is_stranded_beside_a_free_bed(case: Case, day: TourDay, bed: LodgingId) {
  require is_reported(case), case.recovery.days.has(day)
  claim if is_stranded(case, day) { not has_room(turn_of(case), bed, day.to, day.date) }
}

pub proof fn no_school_is_counted_on_a_day_that_it_was_not_given(
  case: Case,
  at: Int,
  need: NeedId,
) {
  require is_reported(case), 0 <= at < case.recovery.days.size
  require case.recovery.days[at].serves == need

  spec day = case.recovery.days[at]
  spec tour = case.outlook.plan.tours[case.trip]
  claim at > 0 and case.recovery.days[at - 1].to == case.outlook.plan.board.needs[need].place
  claim any booked in tour.days { booked.date == day.date and booked.serves == need }

  no_date_is_skipped(case.outlook.plan, tour, day.date - tour.days[0].date)
}

pub proof fn no_harm_is_hidden(case: Case) {
  require is_reported(case)

  spec tour = case.outlook.plan.tours[case.trip]
  spec days = case.recovery.days
  spec harm = case.recovery.harm
  claim harm.stranded_nights == days.count(day => is_stranded(case, day))
  claim harm.days_lost + days.count(day => day.serves is not none)
    == tour.days.count(day => day.date > case.setback.date and day.serves is not none)
  claim tour.days[tour.days.size - 1].date + harm.days_late == days[days.size - 1].date
  claim harm.days_late >= 0
}
