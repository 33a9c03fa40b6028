// Plans a year. It strings the visits into tours one at a time, reworks those tours, and then makes
// up what's still owed.
part room

import random { Rng }
import ./board { Board, DayCount, Need, NeedId, Price, SpecialistId }
import ./bookings { Booking, Bookings }
import ./dates { Day, Span, covers }
import ./kept { Kept }
import ./plan { Plan, rows_with_nothing }
import ./router { Router }
import ./spacing { spread_around }
import ./timetable { Timetable }
import ./visits { Visit, spread }

pub data Settings { gap: DayCount, delay_cost: Price, effort: Size, from: Day? = none }

type Planner { router: read Router, bookings: Bookings, unplaced: List<Visit> = [] }

// Plans new tours for all that's owed and that neither history nor the kept tours give.
pub fn plan_year(
  board: Board,
  timetable: Timetable,
  settings: Settings,
  kept: Kept = Kept {},
) -> Plan {
  claim result.board == board and result.gap == settings.gap and result.from == settings.from
  claim result.history == kept.history
  claim every tour in kept.tours { result.tours.has(tour) }

  router = Router(board, timetable, settings.delay_cost, settings.gap)
  draft = Planner.drafted(router, timetable.season, settings.from, kept)
  plan = draft.finished(settings.effort, settings.from, kept)
  if settings.effort == 0 or plan.unserved() == 0 { return plan }

  // Reworking may have used up room that can't be made again.
  plain = draft.finished(0, settings.from, kept)
  if plain.unserved() < plan.unserved() { plain } else { plan }
}

fn Planner.drafted(router: Router, season: Span, from: Day?, kept: Kept) -> Planner {
  nothing_booked = Bookings(router.board, season, from)
  var planner = Planner { router, bookings: nothing_booked }
  for footprint in kept.fixed(router.board) { planner.bookings.add_fixed(footprint) }
  planner.place_all(planner.visits_to_place(nothing_booked))
  planner
}

fn Planner.finished(self, effort: Size, from: Day?, kept: Kept) -> Plan {
  var planner = copy self
  planner.improve(effort)
  planner.book_missing_days()

  var added = planner.bookings.all
    .map(booking => booking.tour)
    .sorted_by(tour => (tour.first_day(), tour.specialist))
  for at, edit tour in added { tour.number = kept.highest_number + at + 1 }
  tours = (kept.tours + added).sorted_by(tour => (tour.first_day(), tour.number))
  Plan(@router.board, tours, @router.gap, from, kept.history) catch breach {
    panic("the planner broke a rule: {breach}")
  }
}

pub proof fn effort_never_leaves_more_schools_with_nothing(
  board: Board,
  timetable: Timetable,
  settings: Settings,
  kept: Kept,
) {
  claim if plan_year(board, timetable, settings, kept) returns plan {
    if plan_year(board, timetable, Settings { ..settings, effort: 0 }, kept) returns plain {
      rows_with_nothing(plan) <= rows_with_nothing(plain)
    }
  }
}

fn Planner.needs(self) -> List<NeedId> {
  List.filled_by(@router.board.needs.size, at => NeedId.at(@router.board.needs, at))
}

fn Planner.year(self) -> Span {
  @router.board.school_year() else panic("a timetable needs a term")
}

// Returns what new tours have to give a school, or none if the fixed ones give it all.
fn Planner.still_owed(self, need: NeedId) -> Need? {
  owed = @router.board.needs[need]
  days = owed.days - @bookings.fixed_days(need)
  if days == 0 { return none }
  Need { ..owed, days, visits: (owed.visits - @bookings.fixed_visits(need).size).clamp(1, days) }
}

// Returns the dates on which a new tour could serve a need. None serves on the day that it leaves.
fn Planner.dates_left(self, need: NeedId) -> List<Day> {
  @router.service_dates[need].filter(day => day > @bookings.from)
}

// Returns the runs of those dates that are clear of the school's other visits and their gaps.
fn Planner.free_stretches(self, need: NeedId) -> List<List<Day>> {
  too_close = @bookings.visited_dates(need, @router.gap)
  @dates_left(need)
    .split_where(day => covers(too_close, day))
    .filter_map(dates => if dates.is_empty() { none } else { copy dates })
}

// Returns how much of a need is booked, in millionths.
fn Planner.part_met(self, need: NeedId) -> Int {
  1_000_000 * @bookings.days_for(need) / @router.board.needs[need].days
}

// Divides what each school is still owed into visits, and gives each its part of the year.
fn Planner.visits_to_place(self, nothing_booked: Bookings) -> List<Visit> {
  var visits = List<Visit>()
  for need: NeedId, _ in @router.board.needs {
    owed = @still_owed(need) else continue
    count = @visit_count(need, owed, nothing_booked)
    fixed = @bookings.fixed_visits(need)
    visits.append(
      if fixed.is_empty() {
        spread(need, owed.days, count, @dates_left(need))
      } else {
        spread_around(
          need,
          owed.days,
          count,
          @router.service_dates[need],
          @free_stretches(need),
          fixed,
        )
      }
    )
  }

  visits
}

// The school that has had the least goes next, so that none gets all its visits while another that
// could be reached gets none.
fn Planner.place_all(edit self, visits: [Visit]) {
  var waiting = copy visits
  while waiting.find_min_by(visit => (@part_met(visit.need), visit.window.last)) is some(next) {
    visit = waiting.remove(next)
    if not @place(visit) { @unplaced.push(visit) }
  }
}

// Returns the number of visits that a school is owed, or more if those would be too long for a
// tour. It goes by the middle one of their parts of the year, since any one of them may be unusual.
//
// The stays are tried with `nothing_booked`, so that only the board's own limits count. Otherwise a
// fixed tour that's in the way of one stay could shorten all of the school's visits.
fn Planner.visit_count(self, need: NeedId, owed: Need, nothing_booked: Bookings) -> Int {
  stays = spread(need, owed.days, owed.visits, @dates_left(need))
    .filter_map(visit => @longest_stay(nothing_booked, Visit {
      ..visit,
      days: owed.days.ceil_div(owed.visits),
    }))
    .sorted()

  usual_stay = stays.get(stays.size / 2) else return owed.visits
  max(owed.visits, owed.days.ceil_div(usual_stay))
}

// Returns the most of a visit's days that a new tour could give, or none if it couldn't give any.
fn Planner.longest_stay(self, bookings: Bookings, visit: Visit) -> Int? {
  for days in reverse 1..visit.days + 1 {
    for specialist in @specialists_for(visit.need) {
      if @router.best_tour(bookings, specialist, [Visit { ..visit, days }]) is not none {
        return days
      }
    }
  }

  none
}

// A tour to book, in place of another or as a new one, and what it adds to the year's price.
type Offer { booking: Booking, replaces: Size?, extra: Int }

// Books a visit where it adds the least, and returns false if it fits nowhere.
fn Planner.place(edit self, visit: Visit) -> Bool {
  router = @router
  var best: Offer? = none
  specialists = @specialists_for(visit.need)
  for specialist in specialists {
    booking = router.best_tour(@bookings, specialist, [visit], best?.extra) else continue
    best = Offer { extra: booking.price, booking, replaces: none }
  }

  for at in 0..@bookings.all.size {
    if not specialists.has(@bookings.all[at].tour.specialist) { continue }
    if @bookings.all[at].visits.any(other => other.need == visit.need) { continue }
    @bookings.consider_without(at, (others, booked) => {
      ceiling = best.map(offer => booked.price + offer.extra)
      joined =
        router.best_tour_adding(others, booked.tour.specialist, booked.visits, visit, ceiling)
      booking = joined else return
      best = Offer { extra: booking.price - booked.price, booking, replaces: at }
    })
  }

  offer = best else return false
  if offer.replaces is some(at) { _ = @bookings.remove(at) }
  @bookings.add(offer.booking)
  true
}

// The least traveled comes first, and so gets a tour that either could make at the same price.
fn Planner.specialists_for(self, need: NeedId) -> List<SpecialistId> {
  board = @router.board
  var able = List<SpecialistId>()
  for id: SpecialistId, specialist in board.specialists {
    if specialist.service == board.needs[need].service { able.push(id) }
  }

  able.sorted_by(id => @bookings.days_away(id))
}

// Early visits were placed with no thought for later ones. So this takes a few tours apart, places
// their visits again in another order, and keeps the result unless it's worse. It does that
// `effort` times for each tour. The seed is fixed, so that the same files always give the same
// plan.
fn Planner.improve(edit self, effort: Size) {
  var rng = random.new(1)
  for _ in 0..effort {
    for _ in 0..@bookings.all.size {
      var trial = copy self
      trial.rework(edit rng)
      if trial.badness() <= @badness() { self = trial }
    }
  }
}

fn Planner.rework(edit self, edit rng: Rng) {
  var loose = List<Visit>()
  around = @bookings.all[rng.below(@bookings.all.size)].tour.dates()
  for _ in 0..rng.between(1, 4) {
    // The noise varies which of the neighbors are taken.
    distances =
      @bookings.all.map(booking => (booking.tour.first_day() - around.first).abs() + rng.below(30))
    nearest = distances.find_min_by(distance => distance) else break
    loose.append(@bookings.remove(nearest).visits)
  }

  // Visits that had no room get a chance at what's been freed.
  rng.shuffle(edit @unplaced)
  for _ in 0..2 {
    at = @unplaced.find_where(visit => visit.window.overlaps(around)) else break
    loose.push(@unplaced.remove(at))
  }

  rng.shuffle(edit loose)
  for visit in loose {
    if not @place(visit) { @unplaced.push(visit) }
  }
}

// Missing days come before any price. They're squared, so that a shortage is better shared among
// the schools than laid on one. A school with no whole visit may yet get a shorter one, so it's
// left to `make_room` to see that each gets something.
fn Planner.badness(self) -> (Int, Int) {
  var shortage = 0
  for id: NeedId, need in @router.board.needs {
    shortage += 1_000_000 * @days_missing(id).pow(2) / need.days
  }

  (shortage, @bookings.all.sum(booking => booking.price))
}

// Books what's still owed: first in the room that's free, and then in room that's made. Each change
// either leaves fewer schools with nothing, or gives more days and takes none, so this ends.
fn Planner.book_missing_days(edit self) {
  loop {
    @fill_free_room(@needs())
    if not @make_room() { return }
  }
}

// Adds days wherever they fit, even outside their part of the year, and takes none from any school.
// A tour that's changed for one school may leave room for another that had none, so this goes on
// until none of them can have any more.
fn Planner.fill_free_room(edit self, needs: [NeedId]) {
  var is_changed = true
  while is_changed {
    is_changed = false
    var short = copy needs
    while short.find_min_by(need => @part_met(need)) is some(next) {
      if @add_days(short[next]) { is_changed = true } else { _ = short.remove(next) }
    }
  }
}

fn Planner.days_missing(self, need: NeedId) -> Int {
  @router.board.needs[need].days - @bookings.days_for(need)
}

// A school first gets the number of visits that it's owed. After that, a longer stay is cheaper
// than another trip.
fn Planner.add_days(edit self, need: NeedId) -> Bool {
  if @days_missing(need) == 0 { return false }
  if @bookings.visited_dates(need, 0).size < @router.board.needs[need].visits {
    @add_visit(need) or @lengthen_visit(need)
  } else {
    @lengthen_visit(need) or @add_visit(need)
  }
}

// Books as long a visit as will fit, up to the usual length, in the longest stretch that has room.
fn Planner.add_visit(edit self, need: NeedId) -> Bool {
  owed = @still_owed(need) else return false
  stretches = @free_stretches(need)
    .sorted_by(dates => -dates.size)
    .map(dates => Span { first: dates[0], last: dates[dates.size - 1] })

  longest = min(@days_missing(need), owed.days.ceil_div(owed.visits))
  for days in reverse 1..longest + 1 {
    for window in stretches {
      if @place(Visit { need, days, window, aim: window }) { return true }
    }
  }

  false
}

// Adds a day to the shortest visit that can take one.
fn Planner.lengthen_visit(edit self, need: NeedId) -> Bool {
  router = @router
  year = @year()
  for at in List
      .filled_by(@bookings.all.size, at => at)
      .sorted_by(at => @bookings.all[at].tour.days_for(need)) {
    position = @bookings.all[at].visits.find_where(visit => visit.need == need) else continue
    var longer: Booking? = none
    @bookings.consider_without(at, (others, booked) => {
      var visits = copy booked.visits
      visits[position] = Visit { ..visits[position], days: visits[position].days + 1, window: year }
      longer = router.best_tour(others, booked.tour.specialist, visits)
    })

    booking = longer else continue
    _ = @bookings.remove(at)
    @bookings.add(booking)
    return true
  }

  false
}
