// What one canceled flight would do to a tour.
//
// The specialist learns of it at the gate, and then makes the best of it while every other flight
// runs and every other specialist keeps their beds. Those who were booked on the same leg take
// turns, lowest tour number first. The schools keep the dates that they were given, so a day that's
// missed is lost.
import ./beds { Beds }
import ./board { Board, FlightId, LodgingId, PlaceId, after_late_landing, after_school, is_late }
import ./dates { Day, Minute }
import ./outlook { Harm, Outlook, Recovery, Setback }
import ./plan { Plan }
import ./timetable { Timetable }
import ./tours { Tour, TourDay }

// Works out the setback that each flight of each tour would be.
pub fn outlook_for(plan: Plan, timetable: Timetable) -> Outlook {
  claim result.plan == plan

  var turns = Turns(plan, timetable)
  for at in List.filled_by(plan.tours.size, at => at).sorted_by(at => plan.tours[at].number) {
    turns.recover_tour(at)
  }

  Outlook(plan, take turns.setbacks) catch flaw { panic("a recovery broke a rule: {flaw}") }
}

// The turns at the beds that have been taken so far. A tour has no `setbacks` until it has had its
// turn. From one tour to the next, `beds` holds only history's.
type Turns { plan: read Plan, timetable: read Timetable, beds: Beds, setbacks: List<List<Setback>> }

fn Turns.new(plan: Plan, timetable: Timetable) -> Turns {
  var beds = Beds(plan.board, timetable.season)
  for past in plan.history { beds.set_aside(past.footprint) }
  Turns { plan, timetable, beds, setbacks: List.filled(plan.tours.size, List<Setback>()) }
}

// Finds the setbacks of the tour at `at`, while the other specialists hold their planned beds.
fn Turns.recover_tour(edit self, at: Int) {
  plan = @plan
  tour = plan.tours[at]
  others = plan.tours.filter(other => other.specialist != tour.specialist)
  for other in others { @beds.hold(other.days) }
  @setbacks[at] =
    tour.days.flat_map(day => day.flights.map(flight => @recover_leg(tour, day.date, flight)))
  for other in others { @beds.release(other.days) }
}

// Finds one setback, while those who had an earlier turn hold the beds that they took.
fn Turns.recover_leg(edit self, tour: Tour, date: Day, flight: FlightId) -> Setback {
  taken = @nights_taken(date, flight)
  @beds.hold(taken)
  search = RecoverySearch { board: @plan.board, timetable: @timetable, beds: @beds, tour }
  setback = search.setback(date, flight)
  @beds.release(taken)
  setback
}

// Returns the nights that the recoveries so far from a canceled leg add to those that are booked.
fn Turns.nights_taken(self, date: Day, flight: FlightId) -> List<TourDay> {
  var nights = List<TourDay>()
  for at, of_tour in @setbacks {
    earlier = of_tour.first_where(setback => setback.date == date and setback.flight == flight)
    for day in earlier?.recovery?.days else [] {
      bed = day.bed else continue
      if not @plan.has_bed_for(@plan.tours[at].specialist, bed, day.date) { nights.push(day) }
    }
  }

  nights
}

// Finds the least harmful way through the rest of one tour, with the `beds` that are free for it.
type RecoverySearch {
  board: read Board,
  timetable: read Timetable,
  beds: read Beds,
  tour: read Tour,
  needs_beds: Bool = true,
}

fn RecoverySearch.setback(self, date: Day, flight: FlightId) -> Setback {
  recovery = @recover(date, flight)
  lacks_beds = recovery is none
    and RecoverySearch { ..self, needs_beds: false }.recover(date, flight) is not none
  Setback { date, flight, recovery, lacks_beds }
}

// A specialist who hasn't yet got away from the canceled flight's airport has to stay there, bed or
// no bed. After that, a night can only be spent where it can be booked.
type Position { place: PlaceId, is_stuck: Bool, landed_late: Bool }

// The least harmful way to be in each position after some date.
type Ways = Map<Position, Recovery>

fn RecoverySearch.recover(self, date: Day, canceled: FlightId) -> Recovery? {
  flight = @board.flights[canceled]

  // Being turned back at the gate late at night is like landing then.
  gate = Position { place: flight.from, is_stuck: true, landed_late: is_late(flight.departs) }
  var ways = Ways()
  @extend(edit ways, gate, Recovery {}, TourDay { date, from: gate.place, to: gate.place })
  for route in @timetable.routes_after_canceling(@board, date, flight, id => @new_fare(date, id)) {
    @extend(
      edit ways,
      gate,
      Recovery {},
      TourDay { date, from: gate.place, flights: route.flights, to: route.to },
    )
  }

  var best: Recovery? = none
  for today in date..=@timetable.season.last {
    if today > date { ways = @after_day(today, ways) }
    if today < @tour.last_day() { continue }
    for position, way in ways {
      if position.place == @home() and is_better(way.harm, best) { best = way }
    }

    // Harm only grows, so a way that's no better now never will be.
    ways.retain((_, way) => is_better(way.harm, best))
    if ways.is_empty() { break }
  }

  best
}

fn is_better(harm: Harm, than: read Recovery?) -> Bool {
  if than is some(other) { harm < other.harm } else { true }
}

fn RecoverySearch.home(self) -> PlaceId { @board.specialists[@tour.specialist].home }

// What's in the plan is paid for already, which also keeps a recovery close to the plan.
fn RecoverySearch.new_fare(self, date: Day, flight: FlightId) -> Int {
  if @tour.has_flight(date, flight) { return 0 }
  @board.flights[flight].fare.units
}

fn RecoverySearch.after_day(self, date: Day, ways: Ways) -> Ways {
  var next = Ways()
  due = @tour.day_on(date)?.serves
  for position, way in ways {
    from = position.place
    serves = if due is some(need) and @board.needs[need].place == from { due } else { none }
    stay = TourDay { date, from, serves, to: from }
    @extend(edit next, position, way, stay)
    earliest = if position.landed_late { after_late_landing } else { 0 }
    @extend_by_air(edit next, position, way, TourDay { ..stay, serves: none }, earliest)
    if serves is not none { @extend_by_air(edit next, position, way, stay, after_school) }
  }

  next
}

// Tries ending `day` with each route that leaves no sooner than `earliest`.
fn RecoverySearch.extend_by_air(
  self,
  edit ways: Ways,
  position: Position,
  way: Recovery,
  day: TourDay,
  earliest: Minute,
) {
  routes = @timetable.routes(
    @board,
    day.date,
    day.from,
    first => first.departs >= earliest,
    id => @new_fare(day.date, id),
  )
  for route in routes {
    @extend(edit ways, position, way, TourDay { ..day, flights: route.flights, to: route.to })
  }
}

// Adds a day to `way`, finds its bed, and keeps the result if it's the best way to end up there.
fn RecoverySearch.extend(self, edit ways: Ways, position: Position, way: Recovery, day: TourDay) {
  planned: read TourDay? = @tour.day_on(day.date)
  landed_late = match day.landing(@board) {
    some(minute) => is_late(minute)
    none => way.days.is_empty() and position.landed_late
  }

  end = Position {
    place: day.to,
    is_stuck: position.is_stuck and day.flights.is_empty(),
    landed_late,
  }

  var harm = way.harm, bed: LodgingId? = none
  harm.cents += day.flights.sum(flight => @new_fare(day.date, flight))

  // Any work on the day of the cancellation was done before the flight.
  if not way.days.is_empty() and day.serves != planned?.serves { harm.days_lost += 1 }

  if day.to != @home() {
    harm.nights_away += 1
    if day.date >= @tour.last_day() {
      harm.days_late += 1
      harm.cents += @board.specialists[@tour.specialist].allowance.units
    }

    if planned?.to == day.to {
      bed = planned?.bed
    } else {
      bed = @beds.cheapest_free(day.to, day.date)
      harm.cents += tours.bed_rate(@board, bed).units
    }

    if bed is none {
      if @needs_beds and not end.is_stuck { return }
      harm.stranded_nights += 1
    }
  }

  if is_better(harm, ways.get(end)) {
    ways[end] = Recovery { harm, days: way.days + [TourDay { ..day, bed }] }
  }
}
