// Makes room for a school that's still short when no more days can simply be added.
part of planner

// These keep the search short on a board that's far too crowded. README.md gives both.
const swaps_to_compare = 4
const most_rebooked = 6

// A tour to book, and the positions of those that have to make way for it, in order.
type Swap { booking: Booking, replaces: List<Int> }

// A school that has made way may take another's place in turn, which makes a chain of swaps. Each
// need is `tried` only once, so that every chain ends.
type Chains { tried: Set<NeedId>, are_allowed: Bool = true }

// Tries once to make room for each school that's short, beginning with the one that has the least.
// Returns whether any of them got more days.
fn Planner.make_room(edit self) -> Bool {
  var is_changed = false
  for need in @needs().sorted_by(need => @part_met(need)) {
    if @days_missing(need) == 0 { continue }
    has_some = @bookings.days_for(need) > 0
    better = if has_some { @with_tour_moved(need) } else { @with_first_day(need) }
    @bookings = better else continue
    is_changed = true
  }

  is_changed
}

// Returns the bookings with some days for a need that has none. Others may lose days for it, but
// never all that they have.
fn Planner.with_first_day(self, need: NeedId) -> Bookings? {
  var trials = List<Planner>(), chains = Chains { tried: Set.of([need]) }
  for swap in @swaps(Visit { need, days: 1, window: @year(), aim: none }) {
    var trial = copy self
    if not trial.make_swap(swap, edit chains) { continue }
    trial.fill_free_room(
      @needs().filter(other => trial.bookings.days_for(other) != @bookings.days_for(other))
    )
    trial.settle(@bookings)
    trials.push(trial)
    if trials.size == swaps_to_compare { break }

    // Now that there's a way, no other is worth a chain of swaps.
    chains.are_allowed = false
  }

  trials.min_by(trial => (trial.unserved(), trial.badness()))?.bookings
}

// Returns the ways to book a visit in place of other tours, beginning with the least missed.
fn Planner.swaps(self, visit: Visit) -> List<Swap> {
  specialists = @specialists_for(visit.need)
  var swaps = List<Swap>()
  for replaces in @groups_in_the_way(visit, specialists).sorted_by(group => @loss_without(group)) {
    left = @copy_without(replaces)
    if replaces is [at]
        and specialists.has(@bookings.all[at].tour.specialist)
        and left.cut_down(@bookings.all[at], visit) is some(booking) {
      swaps.push(Swap { booking, replaces })
    }

    if left.unserved() - @unserved() > most_rebooked { continue }
    for booking in left.tours_of_its_own(visit, specialists) {
      swaps.push(Swap { booking, replaces })
    }
  }

  swaps
}

// Returns the positions of the tours that might make way for a visit: each one alone, and each
// group that's in the way of a tour for it. There are none if it wouldn't fit with them all gone.
fn Planner.groups_in_the_way(self, visit: Visit, specialists: [SpecialistId]) -> List<List<Int>> {
  positions = List.filled_by(@bookings.all.size, at => at)
  only_fixed = @copy_without(positions).bookings
  possible = specialists.flat_map(id => @router.tightest_tours(only_fixed, id, [visit]))
  if possible.is_empty() { return [] }

  var groups = positions.map(at => List.filled(1, at))
  for booking in possible {
    groups.push_unique(@bookings.in_the_way(@router.board, booking.tour))
  }

  groups
}

// Ranks a group of tours by how much they'd be missed. Schools that would have nothing count first.
fn Planner.loss_without(self, group: [Int]) -> (Int, (Int, Int)) {
  left = @copy_without(group)
  (left.unserved(), left.badness())
}

// Returns the cheapest tour that makes `visit` as well as the bare visits of one that was removed.
fn Planner.cut_down(self, removed: Booking, visit: Visit) -> Booking? {
  @router.best_tour_adding(@bookings, removed.tour.specialist, @bare_visits(removed), visit)
}

// Returns each specialist's first and last tour for just this visit. A tour at either end of the
// room that's been made leaves the most for the others.
fn Planner.tours_of_its_own(self, visit: Visit, specialists: [SpecialistId]) -> List<Booking> {
  specialists.flat_map(specialist => {
    var tours = @router.tightest_tours(@bookings, specialist, [visit])
    if tours.size > 2 { tours.remove_range(1, tours.size - 1) }
    tours
  })
}

// Returns a day at any time of year for each of a removed tour's schools that now has nothing.
fn Planner.bare_visits(self, removed: Booking) -> List<Visit> {
  removed.visits
    .filter(visit => @bookings.days_for(visit.need) == 0)
    .map(visit => Visit { ..visit, days: 1, window: @year() })
}

// Returns false, with the swap half made, if it would leave a school with nothing.
fn Planner.make_swap(edit self, swap: Swap, edit chains: Chains) -> Bool {
  var removed = List<Booking>()
  for at in reverse swap.replaces { removed.push(@bookings.remove(at)) }
  @bookings.add(swap.booking)
  for booked in removed {
    for visit in @bare_visits(booked) {
      if not @place(visit) and not @swap_in(visit, edit chains) { return false }
    }
  }

  true
}

// Books a visit of a school that has made way, by the next swap in a chain.
fn Planner.swap_in(edit self, visit: Visit, edit chains: Chains) -> Bool {
  if not chains.are_allowed or not chains.tried.add(visit.need) { return false }
  for swap in @swaps(visit) {
    var trial = copy self
    if not trial.make_swap(swap, edit chains) { continue }
    @bookings = trial.bookings
    return true
  }

  false
}

// Returns the bookings with more days for a need, if moving one of its tours makes room for them.
fn Planner.with_tour_moved(self, need: NeedId) -> Bookings? {
  var trials = List<Planner>()
  for at, booked in @bookings.all {
    position = booked.visits.find_where(visit => visit.need == need) else continue
    others = @copy_without([at])
    for moved in others.furthest_moves(booked, position) {
      var trial = copy others
      trial.bookings.add(moved)
      if not trial.add_days(need) { continue }
      trial.fill_free_room([need])
      trial.settle(@bookings)
      trials.push(trial)
    }
  }

  trials.min_by(trial => trial.badness())?.bookings
}

// Returns a removed tour as early as it can go, and as late. Rest counts from its flights and the
// gap from its visit at `position`, so this goes on for as long as that visit can go any further.
fn Planner.furthest_moves(self, removed: Booking, position: Int) -> List<Booking> {
  year = @year()
  visits = removed.visits.map(visit => Visit { ..visit, window: year })
  anywhere = @router.tightest_tours(@bookings, removed.tour.specialist, visits)
  var moves = List<Booking>()
  for is_early in [true, false] {
    var tours = copy anywhere, further = copy visits
    while not tours.is_empty() {
      moved = Booking { ..tours[if is_early { 0 } else { tours.size - 1 }], visits }
      served = moved.tour.service_dates(visits[position].need) else panic("it makes that visit")
      moves.push_unique(moved)
      first = if is_early { year.first } else { served.first + 1 }
      last = if is_early { served.last - 1 } else { year.last }
      if first > last { break }
      further[position].window = Span { first, last }
      tours = @router.tightest_tours(@bookings, removed.tour.specialist, further)
    }
  }

  moves
}

// Tours that were squeezed in since `before` get the best dates and flights that are still free.
fn Planner.settle(edit self, before: Bookings) {
  for at in reverse 0..@bookings.all.size {
    if before.all.has(@bookings.all[at]) { continue }
    booked = @bookings.remove(at)
    better = @router.best_tour(@bookings, booked.tour.specialist, booked.visits, booked.price)
    @bookings.add(better else booked)
  }
}

// The `positions` have to be in order.
fn Planner.copy_without(self, positions: [Int]) -> Planner {
  var left = copy self
  for at in reverse positions { _ = left.bookings.remove(at) }
  left
}

fn Planner.unserved(self) -> Int { @needs().count(need => @bookings.days_for(need) == 0) }
