// The rules that the recoveries from canceled flights have to keep. As with tours, the search only
// proposes them. They can be reported once they're in an Outlook, which takes passing these checks.
import ./board { Board, FlightId, LodgingId, connection_minutes }
import ./dates { Day, Minute }
import ./history { past_guests }
import ./plan { Plan, can_be_flown, connects_overnight, day_counts, guests, sleeps_in }
import ./recovery_promises { has_room, head_count, is_sent_to, sent_earlier }
import ./tours { Tour, TourDay }

// The fields are compared in order, so each one matters more than all those after it.
pub data Harm {
  stranded_nights: Int = 0,  // These have no bed, or touch a date that's kept free.
  days_lost: Int = 0,
  days_late: Int = 0,
  cents: Int = 0,  // This is for new flights, new beds and extra days, before any refund.
  nights_away: Int = 0,
}

pub Harm is Ordered

// The rest of a tour, from the gate where its flight was canceled.
pub data Recovery { harm: Harm = Harm {}, days: List<TourDay> = [] }

// There's no recovery if the timetable has no way home, or if each way has a stop with no bed to
// book, which `lacks_beds` tells apart.
pub data Setback { date: Day, flight: FlightId, recovery: Recovery?, lacks_beds: Bool = false }

// One specialist's turn at the beds after a leg is canceled. Those who were booked on that leg
// recover in order of tour number, and each has only the beds that those before left. `trip` is the
// position of this one's tour in the plan, and `setbacks` are those of all the tours.
pub data Turn { plan: read Plan, setbacks: [List<Setback>], trip: Int, canceled: read Setback }

// A plan, and for each of its tours, a setback for each of that tour's flights.
pub type Outlook { pub readonly plan: Plan, pub readonly setbacks: List<List<Setback>> }
  claim @setbacks.size == @plan.tours.size
  claim every at, tour in @plan.tours { lists_each_flight(tour, @setbacks[at]) }
  claim every at, of_tour in @setbacks {
    every setback in of_tour {
      if setback.recovery is some(recovery) {
        turn = Turn { plan: @plan, setbacks: @setbacks, trip: at, canceled: setback }
        leads_home(@plan.board, @plan.tours[at], setback, recovery.days)
          and flights_run(@plan.board, recovery.days)
          and can_be_caught(@plan.board, setback.flight, recovery.days[0].flights)
          and nights_connect(@plan.board, setback.flight, recovery.days)
          and has_beds(turn, recovery.days)
          and beds_suffice(turn, recovery.days)
          and keeps_to_booked_service(@plan.board, @plan.tours[at], recovery.days)
          and harm_adds_up(@plan.board, @plan.tours[at], recovery)
      }
    }
  }

pub type Flaw =
  | flights_not_listed
  | not_a_way_home
  | flight_does_not_run
  | flight_cannot_be_caught
  | no_bed
  | too_many_guests
  | service_does_not_count
  | harm_misstated

pub fn Outlook.new(take plan: Plan, take setbacks: List<List<Setback>>) -> Outlook fails Flaw {
  claim if succeeds { result.plan == old plan and result.setbacks == old setbacks }

  if setbacks.size != plan.tours.size { fail Flaw.flights_not_listed }
  for at, of_tour in setbacks {
    if not lists_each_flight(plan.tours[at], of_tour) { fail Flaw.flights_not_listed }
    for setback in of_tour {
      if setback.recovery is some(recovery) {
        check(Turn { plan, setbacks, trip: at, canceled: setback }, recovery)
      }
    }
  }

  Outlook { plan, setbacks }
}

fn lists_each_flight(tour: Tour, setbacks: [Setback]) -> Bool {
  setbacks.size == tour.days.sum(day => day.flights.size)
    and tour.days.all(day => day.flights.all(flight => {
      setbacks.any(setback => setback.date == day.date and setback.flight == flight)
    }))
}

fn check(turn: Turn, recovery: Recovery) fails Flaw {
  board = turn.plan.board
  tour = turn.plan.tours[turn.trip]
  setback = turn.canceled
  days = recovery.days
  if not leads_home(board, tour, setback, days) { fail Flaw.not_a_way_home }
  if not flights_run(board, days) { fail Flaw.flight_does_not_run }
  if not can_be_caught(board, setback.flight, days[0].flights) { fail Flaw.flight_cannot_be_caught }
  if not nights_connect(board, setback.flight, days) { fail Flaw.flight_cannot_be_caught }
  if not has_beds(turn, days) { fail Flaw.no_bed }
  if not beds_suffice(turn, days) { fail Flaw.too_many_guests }
  if not keeps_to_booked_service(board, tour, days) { fail Flaw.service_does_not_count }
  if not harm_adds_up(board, tour, recovery) { fail Flaw.harm_misstated }
}

// The days run unbroken from the gate to home, and cover all that was left of the tour.
fn leads_home(board: Board, tour: Tour, setback: Setback, days: [TourDay]) -> Bool {
  days.size > 0
    and days[0].date == setback.date
    and days[0].from == board.flights[setback.flight].from
    and days[days.size - 1].to == board.specialists[tour.specialist].home
    and days[days.size - 1].date >= tour.last_day()
    and every at in 1..days.size {
      days[at].date == days[at - 1].date + 1 and days[at].from == days[at - 1].to
    }
}

fn flights_run(board: Board, days: [TourDay]) -> Bool { days.all(day => can_be_flown(board, day)) }

// Judges the `flights` that are taken on the day of the cancellation.
fn can_be_caught(board: Board, canceled: FlightId, flights: [FlightId]) -> Bool {
  lost = board.flights[canceled]
  flights.all(flight => board.flights[flight].number != lost.number)
    and (flights.is_empty()
      or board.flights[flights[0]].departs >= lost.departs + connection_minutes)
}

// There's time across midnight too, after a landing or after the wait at the gate.
fn nights_connect(board: Board, canceled: FlightId, days: [TourDay]) -> Bool {
  every at in 1..days.size {
    at_the_gate: Minute? = if at == 1 { board.flights[canceled].departs } else { none }
    connects_overnight(board, days[at - 1].landing(board) else at_the_gate, days[at])
  }
}

// A night away can only go without a bed if there's none to be had, and the specialist hasn't flown
// since the cancellation.
fn has_beds(turn: Turn, days: [TourDay]) -> Bool {
  home = turn.plan.board.specialists[turn.plan.tours[turn.trip].specialist].home
  days.all(day => {
    if day.bed is some(bed) { return day.to != home and can_book(turn, day, bed) }
    day.to == home or (has_not_flown(days, day.date) and is_full(turn, day))
  })
}

fn has_not_flown(days: [TourDay], night: Day) -> Bool {
  days.all(day => day.date > night or day.flights.is_empty())
}

fn is_full(turn: Turn, day: TourDay) -> Bool {
  claim if result {
    every bed: LodgingId { not has_room(turn, bed, day.to, day.date) }
  }

  for bed: LodgingId, _ in turn.plan.board.lodgings {
    if can_book(turn, day, bed) { return false }
  }

  true
}

// History and other specialists keep their beds, and so do those who lost the same leg and had an
// earlier turn. One that's held for this specialist's next tour is theirs.
fn can_book(turn: Turn, day: TourDay, bed: LodgingId) -> Bool {
  claim result == has_room(turn, bed, day.to, day.date)

  plan = turn.plan
  lodging = plan.board.lodgings[bed]
  if lodging.place != day.to or not lodging.nights.has(day.date) { return false }
  own = plan.tours[turn.trip]
  others = plan.tours.filter(tour => tour.specialist != own.specialist)
  held = guests(others, bed, day.date) + past_guests(plan.history, bed, day.date)
  plan.board.places[day.to].welcomes_guests(day.date)
    and held + newcomers(turn, bed, day.date) < lodging.beds
}

// Counts those who had an earlier turn, and took a bed there that wasn't theirs already.
fn newcomers(turn: Turn, bed: LodgingId, night: Day) -> Int {
  claim result == sent_earlier(turn, bed, night)

  plan = turn.plan
  List.filled_by(plan.tours.size, trip => trip).count(trip => {
    (plan.tours[trip].number, trip) < (plan.tours[turn.trip].number, turn.trip)
      and recovers_in(turn.setbacks[trip], turn.canceled, bed, night)
      and not plan.has_bed_for(plan.tours[trip].specialist, bed, night)
  })
}

// Returns whether a tour's recovery from the same canceled leg has that bed.
fn recovers_in(of_tour: [Setback], canceled: Setback, bed: LodgingId, night: Day) -> Bool {
  claim result == is_sent_to(of_tour, canceled, bed, night)

  of_tour.any(setback => {
    setback.date == canceled.date
      and setback.flight == canceled.flight
      and setback.recovery is some(recovery)
      and sleeps_in(recovery.days, bed, night)
  })
}

// Whatever their turns, there's room for all who are booked or sent to each of these beds.
fn beds_suffice(turn: Turn, days: [TourDay]) -> Bool {
  days.all(day => {
    bed = day.bed else return true
    sleepers(turn, bed, day.date) <= turn.plan.board.lodgings[bed].beds
  })
}

fn sleepers(turn: Turn, bed: LodgingId, night: Day) -> Int {
  claim result == head_count(turn, bed, night)

  plan = turn.plan
  specialists = List.filled_by(plan.board.specialists.size, who => who).count(who => {
    List.filled_by(plan.tours.size, trip => trip).any(trip => {
      Int(plan.tours[trip].specialist) == who
        and (sleeps_in(plan.tours[trip].days, bed, night)
          or recovers_in(turn.setbacks[trip], turn.canceled, bed, night))
    })
  })

  specialists + past_guests(plan.history, bed, night)
}

// Any work on the day of the cancellation was done before the flight, and isn't listed again.
fn keeps_to_booked_service(board: Board, tour: Tour, days: [TourDay]) -> Bool {
  service = board.specialists[tour.specialist].service
  days[0].serves is none and days.all(day => {
    day.serves is none
      or (day.serves == tour.day_on(day.date)?.serves and day_counts(board, service, day))
  })
}

// The search adds up the harm a day at a time. This works it out afresh from the finished days.
fn harm_adds_up(board: Board, tour: Tour, recovery: Recovery) -> Bool {
  days = recovery.days
  specialist = board.specialists[tour.specialist]
  days_due = tour.days.count(day => day.date > days[0].date and day.serves is not none)
  days_late = days[days.size - 1].date - tour.last_day()
  recovery.harm == Harm {
    stranded_nights: days.count(day => day.to != specialist.home and day.bed is none),
    days_lost: days_due - days.count(day => day.serves is not none),
    days_late,
    cents: days.sum(day => new_cents(board, tour, day)) + days_late * specialist.allowance.units,
    nights_away: days.count(day => day.to != specialist.home),
  }
}

// Returns the price of the day's flights and bed, apart from those that the tour has paid for.
fn new_cents(board: Board, tour: Tour, day: TourDay) -> Int {
  fares = day.flights.sum(flight => {
    if tour.has_flight(day.date, flight) { 0 } else { board.flights[flight].fare.units }
  })

  is_new_bed = day.bed != tour.day_on(day.date)?.bed
  fares + if is_new_bed { tours.bed_rate(board, day.bed).units } else { 0 }
}
