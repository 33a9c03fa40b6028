// Finds the best tour that makes a given list of visits, around the tours that are booked already.
//
// The search walks through the calendar. Each morning it knows the best ways to wake in each place
// with each number of service days done, and it tries all that can be done from there that day.
import ./board { Board, DayCount, LodgingId, NeedId, PlaceId, Price, SpecialistId }
import ./bookings { Booking, Bookings }
import ./dates { Day, Span, covers }
import ./hops { Hop, Hops }
import ./timetable { Route, Timetable }
import ./tours { Tour, TourDay }
import ./visits { Visit, service_dates }

pub type Router {
  pub readonly board: Board,
  pub readonly gap: DayCount,  // The fewest days between two visits for the same need.
  pub readonly service_dates: SideTable<NeedId, List<Day>>,
  hops: Hops,
}

pub fn Router.new(board: Board, timetable: Timetable, delay_cost: Price, gap: DayCount) -> Router {
  var dates = SideTable<NeedId, List<Day>>.filled(board.needs, [])
  for need: NeedId, _ in board.needs { dates[need] = service_dates(board, need) }
  Router { board, gap, service_dates: dates, hops: Hops(board, timetable, delay_cost) }
}

// One of the days of service that a tour has to give.
type Slot {
  visit: read Visit,
  place: PlaceId,
  dates: List<Day>,
  too_close: List<Span>,  // The visits that are booked for the same need, with their gaps.
  is_first: Bool,
  is_last: Bool,
}

// Returns none if the dates don't leave room for the visits in this order, even with no travel.
fn Router.slots(self, bookings: Bookings, visits: [Visit]) -> List<Slot>? {
  var slots = List<Slot>()
  for visit in visits {
    place = @board.needs[visit.need].place
    too_close = bookings.visited_dates(visit.need, @gap)
    dates =
      @service_dates[visit.need].filter(day => visit.window.has(day) and not covers(too_close, day))
    for at in 0..visit.days {
      slots.push(Slot {
        visit,
        place,
        dates,
        too_close,
        is_first: at == 0,
        is_last: at == visit.days - 1,
      })
    }
  }

  var earliest = Int.min_value(), latest = Int.max_value()
  for edit slot in slots {
    slot.dates.retain(day => day > earliest)
    earliest = try slot.dates.first()
  }

  for edit slot in reverse slots {
    slot.dates.retain(day => day < latest)
    latest = try slot.dates.last()
  }

  slots
}

// Returns the tour with the lowest price, or none if there's no tour for less than `ceiling`.
pub fn Router.best_tour(
  self,
  bookings: Bookings,
  specialist: SpecialistId,
  visits: [Visit],
  ceiling: Int? = none,
) -> Booking? {
  require visits.size > 0

  var found = @search(bookings, specialist, visits, :cheapest, ceiling else Int.max_value())
  found.pop()
}

// Returns the best tour that makes `added` at any point among `visits`, which stay in their order.
// Of two that have the same price, it's the one that makes it sooner in that order.
pub fn Router.best_tour_adding(
  self,
  bookings: Bookings,
  specialist: SpecialistId,
  visits: [Visit],
  added: Visit,
  ceiling: Int? = none,
) -> Booking? {
  var best: Booking? = none
  for position in 0..=visits.size {
    var all = copy visits
    all.insert(position, added)
    best = @best_tour(bookings, specialist, all, best?.price else ceiling) else continue
  }

  best
}

// Returns the cheapest tour for each run of dates that has room for one, and wouldn't if it began
// later or ended sooner. They're in order of date, so the first is home soonest and the last leaves
// latest.
pub fn Router.tightest_tours(
  self,
  bookings: Bookings,
  specialist: SpecialistId,
  visits: [Visit],
) -> List<Booking> {
  require visits.size > 0

  @search(bookings, specialist, visits, :tightest, Int.max_value())
}

type Wanted = cheapest | tightest

fn Router.search(
  self,
  bookings: Bookings,
  specialist: SpecialistId,
  visits: [Visit],
  wanted: Wanted,
  ceiling: Int,
) -> List<Booking> {
  person = @board.specialists[specialist]
  slots = @slots(bookings, visits) else return []
  if slots.size >= person.longest_tour or slots.any(slot => slot.place == person.home) { return [] }

  var search = Search {
    router: self,
    bookings,
    specialist,
    slots,
    other_tours: bookings.tour_dates(specialist),
    wanted,
    ceiling,
  }

  busy = bookings.busy_dates(@board, specialist)
  first_start = max(bookings.from, slots[slots.size - 1].dates[0] - person.longest_tour + 1)
  last_start = slots[0].deadline() - 1
  for day in first_start..last_start + person.longest_tour {
    var awake = replace(edit search.tomorrow, Map())
    if covers(busy, day) { continue }
    if day <= last_start {
      // The day after another tour is like the day after a late landing.
      landed_late = covers(search.other_tours, day - 1)
      awake[Morning { done: 0, place: person.home, landed_late }] = [
        Progress { start: day, price: 0, trail: none },
      ]
    }

    for morning, ways in awake { search.try_day(day, morning, ways) }
  }

  search.found.map(end => Booking {
    visits,
    tour: Tour { specialist, days: search.days_up_to(end.trail) },
    price: end.price,
  })
}

fn Slot.deadline(self) -> Day { @dates[@dates.size - 1] }

// Waking in `place` with `done` slots filled.
type Morning { done: Int, place: PlaceId, landed_late: Bool }

// One way to get this far. `trail` is the position of its latest day in `Search.trails`.
type Progress { start: Day, price: Int, trail: Size? }

// A whole tour, whose last day is at `trail`.
type Finish { dates: Span, price: Int, trail: Size }

// A day that the search has tried, and the position of the day before it.
type Trail { step: Step, previous: Size? }
type Step { date: Day, from: PlaceId, serves: NeedId?, route: read Route?, bed: LodgingId? }

type Search {
  router: read Router,
  bookings: read Bookings,
  specialist: SpecialistId,
  slots: [Slot],
  other_tours: List<Span>,  // This one can't fly near midnight without a day between them.
  wanted: Wanted,
  ceiling: Int,  // For the cheapest, this falls to the price of the best tour so far.
  found: List<Finish> = [],
  trails: List<Trail> = [],
  tomorrow: Map<Morning, List<Progress>> = Map(),
}

// Tries each way to spend `date`.
fn Search.try_day(edit self, date: Day, morning: Morning, ways: [Progress]) {
  Morning { done, place, landed_late } = morning
  choices = @router.hops.from(date, place)
  next: read Slot? = @slots.get(done)
  stay = Step { date, from: place, serves: none, route: none, bed: none }

  // A visit that has begun can't pause for another one, and go on after it.
  if next is some(slot) and not slot.is_first and covers(slot.too_close, date) { return }

  // A specialist who's there on a school day works, and stays until the visit is over.
  if next is some(slot) and slot.place == place and slot.dates.has(date) {
    work = Step { ..stay, serves: slot.visit.need }
    drift = slot.visit.drift_cost(date)
    @advance(work, done + 1, drift, ways)
    if slot.is_last { @try_hops(work, choices.after_school, done + 1, drift, ways) }
  } else {
    @advance(stay, done, 0, ways)
  }

  if next?.is_first else true {
    @try_hops(stay, choices.for_travel(landed_late), done, 0, ways)
  }
}

// Tries ending a day with each of `hops`, priced for the next school, or for home if none is left.
fn Search.try_hops(edit self, step: Step, hops: [Hop], done: Int, drift: Int, ways: [Progress]) {
  from step, hops

  goal = @slots.get(done)?.place else @router.board.specialists[@specialist].home
  surcharges = @router.hops.surcharges(step.date, goal)
  for hop in hops {
    surcharge = surcharges[hop.at] else continue
    @advance(Step { ..step, route: hop.route }, done, drift + surcharge, ways)
  }
}

// Adds a day to each of `ways`, and finds a bed for its night unless it ends the tour. `surcharge`
// is what the day weighs beyond its costs.
fn Search.advance(edit self, step: Step, done: Int, surcharge: Int, ways: [Progress]) {
  from step

  board = @router.board
  person = board.specialists[@specialist]
  to = step.route?.to else step.from
  slots_left = @slots.size - done
  is_home = to == person.home
  if slots_left > 0 and (is_home or @slots[done].deadline() <= step.date) { return }

  var bed: LodgingId? = none
  if not is_home {
    bed = @bookings.beds.cheapest_free(to, step.date) else return
  }

  cost = person.allowance.units
    + (step.route?.price else 0)
    + tours.bed_rate(board, bed).units
    + surcharge
  days_left = if is_home { 0 } else { max(slots_left, 1) }
  morning = Morning { done, place: to, landed_late: step.route?.lands_late(board) else false }
  if is_home and morning.landed_late and covers(@other_tours, step.date + 1) { return }

  for way in ways {
    price = way.price + cost
    if price + days_left * person.allowance.units >= @ceiling { continue }
    if step.date + days_left - way.start >= person.longest_tour { continue }
    if is_home {
      @finish(Finish {
        dates: Span { first: way.start, last: step.date },
        price,
        trail: @trails.size,
      })
    } else {
      longer = Progress { start: way.start, price, trail: @trails.size }
      if not keep_if_useful(edit @tomorrow.get_or_insert(morning, []), longer) { continue }
    }

    @trails.push(Trail { step: Step { ..step, bed }, previous: way.trail })
  }
}

// Tours finish in order of their last days.
fn Search.finish(edit self, end: Finish) {
  match @wanted {
    :cheapest => {
      @ceiling = end.price
      @found.clear()
    }
    :tightest => {
      is_outdone = @found.last() is some(other)
        and if other.dates == end.dates {
          other.price <= end.price
        } else {
          other.dates.first >= end.dates.first
        }

      if is_outdone { return }
      @found.retain(other => other.dates.last < end.dates.last)
    }
  }

  @found.push(end)
}

// A dearer way is worth keeping only if it left home later, since it then has more days to spare.
fn keep_if_useful(edit ways: List<Progress>, way: Progress) -> Bool {
  if ways.any(other => other.start >= way.start and other.price <= way.price) { return false }
  ways.retain(other => other.start > way.start or other.price < way.price)
  ways.push(way)
  true
}

fn Search.days_up_to(self, last: Size) -> List<TourDay> {
  var days = List<TourDay>(), trail: Size? = last
  while trail is some(at) {
    step = @trails[at].step
    days.push(TourDay {
      date: step.date,
      from: step.from,
      serves: step.serves,
      flights: step.route?.flights else [],
      to: step.route?.to else step.from,
      bed: step.bed,
    })

    trail = @trails[at].previous
  }

  days.reversed()
}
