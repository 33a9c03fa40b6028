// The rules that a year's tours have to keep. The planner only proposes tours. They can be reported
// once they're in a Plan, and the only way to make one is to pass these checks.
// Its history is as it was written, and the checks only ask that the other tours fit around it.
import ./board {
  Board, DayCount, LodgingId, NeedId, SpecialistId, after_school, connection_minutes,
}
import ./dates { Day, Minute }
import ./footprints { Footprint }
import ./history { PastTour, past_days, past_guests }
import ./saved { SavedTour }
import ./tours { Tour, TourDay, booked_days }

pub type Plan {
  pub readonly board: Board,
  pub readonly tours: List<Tour>,
  pub readonly gap: DayCount,  // The fewest days between two visits for the same need.
  pub readonly from: Day?,     // None of `tours` leaves before this.
  pub readonly history: List<PastTour>,
}
  claim every tour in @tours { is_to_come(tour, @from) }
  claim every tour in @tours { is_round_trip(@board, tour) }
  claim every tour in @tours { flights_run(@board, tour) }
  claim every tour in @tours { has_beds(@board, tour) }
  claim every tour in @tours { service_counts(@board, tour) }
  claim every tour in @tours { respects_free_dates(@board, tour) }
  claim specialists_rest(@board, @tours)
  claim nights_connect(@board, @tours)
  claim beds_suffice(@board, @tours, @history)
  claim counts_each_day_once(@tours)
  claim every tour in @tours { visits_are_unbroken(tour) }
  claim visits_are_apart(@tours, @gap)
  claim every past in @history { Int(past.saved.specialist) < @board.specialists.size }
  claim rests_after_history(@board, @tours, @history)
  claim keeps_gap_from_history(@tours, @history, @gap)
  claim is_within_what_is_owed(@board, @tours, @history)

pub type Breach =
  | leaves_too_soon
  | not_a_round_trip
  | flight_does_not_run
  | no_bed
  | service_does_not_count
  | free_date_booked
  | no_rest
  | no_time_at_midnight
  | too_many_guests
  | service_not_owed
  | visit_is_broken
  | visits_too_close
  | unknown_specialist

pub fn Plan.new(
  take board: Board,
  take tours: List<Tour>,
  gap: DayCount,
  from: Day? = none,
  take history: List<PastTour> = [],
) -> Plan fails Breach {
  claim if succeeds {
    result.board == old board
      and result.tours == old tours
      and result.gap == gap
      and result.from == from
      and result.history == old history
  }

  if not tours.all(tour => is_to_come(tour, from)) { fail Breach.leaves_too_soon }
  if not tours.all(tour => is_round_trip(board, tour)) { fail Breach.not_a_round_trip }
  if not tours.all(tour => flights_run(board, tour)) { fail Breach.flight_does_not_run }
  if not tours.all(tour => has_beds(board, tour)) { fail Breach.no_bed }
  if not tours.all(tour => service_counts(board, tour)) { fail Breach.service_does_not_count }
  if not tours.all(tour => respects_free_dates(board, tour)) { fail Breach.free_date_booked }
  if not specialists_rest(board, tours) { fail Breach.no_rest }
  if not nights_connect(board, tours) { fail Breach.no_time_at_midnight }
  if not beds_suffice(board, tours, history) { fail Breach.too_many_guests }
  if not counts_each_day_once(tours) { fail Breach.service_not_owed }
  if not tours.all(tour => visits_are_unbroken(tour)) { fail Breach.visit_is_broken }
  if not visits_are_apart(tours, gap) { fail Breach.visits_too_close }
  if not history.all(past => Int(past.saved.specialist) < board.specialists.size) {
    fail Breach.unknown_specialist
  }

  if not rests_after_history(board, tours, history) { fail Breach.no_rest }
  if not keeps_gap_from_history(tours, history, gap) { fail Breach.visits_too_close }
  if not is_within_what_is_owed(board, tours, history) { fail Breach.service_not_owed }
  Plan { board, tours, gap, from, history }
}

// Returns all of the year's tours, with its history, in order of leaving.
pub fn Plan.footprints(self) -> List<Footprint> {
  @history.map(past => past.footprint) + @tours.map(tour => Footprint.of(@board, tour))
}

// Returns the same tours as they're saved.
pub fn Plan.saved_tours(self) -> List<SavedTour> {
  @history.map(past => past.saved) + @tours.map(tour => SavedTour.of(@board, tour))
}

pub fn Plan.has_bed_for(self, specialist: SpecialistId, bed: LodgingId, night: Day) -> Bool {
  @tours.any(tour => tour.specialist == specialist and sleeps_in(tour.days, bed, night))
}

// Returns the days that are owed and not booked.
pub fn Plan.days_short(self, need: NeedId) -> Int {
  claim result
      + @tours.sum(tour => tour.days.count(day => day.serves == need))
      + @history.sum(past => past.footprint.service.count(day => day.need == need))
    == @board.needs[need].days
  claim result >= 0

  @board.needs[need].days - booked_days(@tours, need) - past_days(@history, need)
}

pub fn Plan.is_complete(self) -> Bool {
  claim result == every need: NeedId, owed in @board.needs {
    @tours.sum(tour => tour.days.count(day => day.serves == need))
        + @history.sum(past => past.footprint.service.count(day => day.need == need))
      == owed.days
  }

  for need: NeedId, _ in @board.needs {
    if @days_short(need) != 0 { return false }
  }

  true
}

// Returns how many needs have no day at all.
pub fn Plan.unserved(self) -> Int {
  claim result == rows_with_nothing(self)

  var count = 0
  for row in 0..@board.needs.size {
    need = NeedId.at(@board.needs, row)
    is_unserved = @days_short(need) == @board.needs[need].days
    prove is_unserved == has_nothing(self, row)
    count += Int(is_unserved)
  }

  count
}

// Counts the rows of SERVICE BOOKED that are at 0 days.
pub spec fn rows_with_nothing(plan: Plan) -> Int {
  range_list(0, plan.board.needs.size).count(row => has_nothing(plan, row))
}

spec fn has_nothing(plan: Plan, row: Int) -> Bool {
  not plan.tours.any(tour => tour.days.any(day => day.serves is some(need) and Int(need) == row))
    and not plan.history.any(past => past.footprint.service.any(day => Int(day.need) == row))
}

fn is_to_come(tour: Tour, from: Day?) -> Bool { tour.first_day() >= (from else return true) }

// The tour leaves home, skips no day, takes up each morning where it left off, and is back in time.
fn is_round_trip(board: Board, tour: Tour) -> Bool {
  specialist = board.specialists[tour.specialist]
  days = tour.days
  days[0].from == specialist.home
    and days[days.size - 1].to == specialist.home
    and days.size <= specialist.longest_tour
    and every at in 1..days.size {
      days[at].date == days[at - 1].date + 1 and days[at].from == days[at - 1].to
    }
}

fn flights_run(board: Board, tour: Tour) -> Bool { tour.days.all(day => can_be_flown(board, day)) }

// The day's flights run, connect, and lead from where it starts to where it ends.
pub fn can_be_flown(board: Board, day: TourDay) -> Bool {
  legs = day.flights
  if legs.is_empty() { return day.from == day.to }
  board.flights[legs[0]].from == day.from
    and board.flights[legs[legs.size - 1]].to == day.to
    and legs.all(leg => board.flights[leg].runs_on(day.date))
    and every at in 1..legs.size {
      board.flights[legs[at - 1]].connects_to(board.flights[legs[at]])
    }
}

// Only the last night is spent at home.
fn has_beds(board: Board, tour: Tour) -> Bool {
  tour.days[tour.days.size - 1].bed is none
    and every at in 0..tour.days.size - 1 { has_bed(board, tour.days[at]) }
}

fn has_bed(board: Board, day: TourDay) -> Bool {
  day.bed is some(bed)
    and board.lodgings[bed].place == day.to
    and board.lodgings[bed].nights.has(day.date)
}

fn service_counts(board: Board, tour: Tour) -> Bool {
  service = board.specialists[tour.specialist].service
  tour.days[0].serves is none and tour.days.all(day => day_counts(board, service, day))
}

pub fn day_counts(board: Board, service: Str, day: TourDay) -> Bool {
  need = day.serves else return true
  board.needs[need].service == service
    and board.needs[need].place == day.from
    and board.places[day.from].is_open(day.date)
    and (day.flights.is_empty() or board.flights[day.flights[0]].departs >= after_school)
}

fn respects_free_dates(board: Board, tour: Tour) -> Bool {
  every at in 0..tour.days.size - 1 {
    board.places[tour.days[at].to].welcomes_guests(tour.days[at].date)
  }
}

fn specialists_rest(board: Board, tours: [Tour]) -> Bool {
  every i in 0..tours.size {
    every j in 0..i { leaves_rest(board, tours[i], tours[j]) }
  }
}

pub fn leaves_rest(board: Board, one: Tour, other: Tour) -> Bool {
  one.specialist != other.specialist
    or other.has_rest_after(board, one.days[one.days.size - 1])
    or one.has_rest_after(board, other.days[other.days.size - 1])
}

// There's time to change planes across midnight, within a tour and from one tour to the next.
fn nights_connect(board: Board, tours: [Tour]) -> Bool {
  tours.all(one => tours.all(other => {
    one.specialist != other.specialist or one.days.all(eve => other.days.all(day => {
      day.date != eve.date + 1 or connects_overnight(board, eve.landing(board), day)
    }))
  }))
}

// The day's first flight can be caught by someone who was traveling `until` then the night before.
pub fn connects_overnight(board: Board, until: Minute?, day: TourDay) -> Bool {
  free_from = until else return true
  first = day.flights.first() else return true
  24 * 60 + board.flights[first].departs >= free_from + connection_minutes
}

fn beds_suffice(board: Board, tours: [Tour], history: [PastTour]) -> Bool {
  tours.all(tour => tour.days.all(day => {
    bed = day.bed else return true
    guests(tours, bed, day.date) + past_guests(history, bed, day.date) <= board.lodgings[bed].beds
  }))
}

pub fn guests(tours: [Tour], lodging: LodgingId, night: Day) -> Int {
  tours.count(tour => sleeps_in(tour.days, lodging, night))
}

pub fn sleeps_in(days: [TourDay], lodging: LodgingId, night: Day) -> Bool {
  days.any(day => day.date == night and day.bed == lodging)
}

fn is_within_what_is_owed(board: Board, tours: [Tour], history: [PastTour]) -> Bool {
  every need: NeedId, owed in board.needs {
    booked_days(tours, need) + past_days(history, need) <= owed.days
  }
}

fn counts_each_day_once(tours: [Tour]) -> Bool {
  tours.all(tour => tour.days.all(day => {
    need = day.serves else return true
    visitors(tours, need, day.date) <= 1
  }))
}

fn visitors(tours: [Tour], need: NeedId, date: Day) -> Int {
  tours.count(tour => tour.days.any(day => day.date == date and day.serves == need))
}

// A tour makes one stay for each need, so the gap only has to be kept between tours.
fn visits_are_unbroken(tour: Tour) -> Bool {
  days = tour.days
  every at in 0..days.size {
    days[at].flights.is_empty() or every before in 0..at + 1 {
      every after in at + 1..days.size {
        days[before].serves is none or days[before].serves != days[after].serves
      }
    }
  }
}

fn visits_are_apart(tours: [Tour], gap: DayCount) -> Bool {
  every i in 0..tours.size {
    every j in 0..i { leaves_gap(tours[i], tours[j], gap) }
  }
}

fn leaves_gap(one: Tour, other: Tour, gap: DayCount) -> Bool {
  one.days.all(day => {
    need = day.serves else return true
    ends_before(one, other, need, gap) or ends_before(other, one, need, gap)
  })
}

// All of the earlier tour's service for a need is over `gap` days before the later one's begins.
fn ends_before(earlier: Tour, later: Tour, need: NeedId, gap: DayCount) -> Bool {
  earlier.days.all(day => {
    day.serves != need or later.days.all(next => next.serves != need or next.date - day.date > gap)
  })
}

fn rests_after_history(board: Board, tours: [Tour], history: [PastTour]) -> Bool {
  tours.all(tour => history.all(past => past.footprint.leaves_rest_before(board, tour)))
}

fn keeps_gap_from_history(tours: [Tour], history: [PastTour], gap: DayCount) -> Bool {
  tours.all(tour => tour.days.all(day => {
    need = day.serves else return true
    history.all(past => past.footprint.leaves_gap(tour, need, gap))
  }))
}
