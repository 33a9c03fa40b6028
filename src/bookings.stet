// The tours that are booked so far, and the beds, specialists and school days that they leave free.
import ./beds { Beds }
import ./board { Board, NeedId, SpecialistId }
import ./dates { Day, Span }
import ./footprints { Footprint }
import ./plan { leaves_rest }
import ./tours { Tour }
import ./visits { Visit }

// A tour with the visits that it makes, in order. `price` is what the planner tries to keep low:
// the cost in cents, plus the surcharges for risky flights and for badly spaced visits.
pub data Booking { visits: List<Visit>, tour: Tour, price: Int }

pub type Bookings {
  pub readonly beds: Beds,
  pub readonly all: List<Booking> = [],      // The new tours.
  pub readonly fixed: List<Footprint> = [],  // History and the kept tours, which never move.
  pub readonly from: Day,                    // No tour can be booked that leaves before this.
}

pub fn Bookings.new(board: Board, season: Span, from: Day? = none) -> Bookings {
  Bookings { beds: Beds(board, season), from: from else season.first }
}

pub fn Bookings.add_fixed(edit self, take footprint: Footprint) {
  @beds.set_aside(footprint)
  @fixed.push(footprint)
}

pub fn Bookings.add(edit self, take booking: Booking) {
  @beds.hold(booking.tour.days)
  @all.push(booking)
}

pub fn Bookings.remove(edit self, at: Int) -> Booking {
  booking = @all.remove(at)
  @beds.release(booking.tour.days)
  booking
}

// Lets `consider` see the bookings as they'd be without one of them, and then puts it back. This
// is for the planner's inner loops, where a copy of every night's beds would be too slow.
pub fn Bookings.consider_without(edit self, at: Int, consider: fn(Bookings, Booking)) {
  booking = @remove(at)
  consider(self, booking)
  @beds.hold(booking.tour.days)
  @all.insert(at, booking)
}

// Returns the positions of the booked tours that leave a tour no rest, or no bed on some night.
pub fn Bookings.in_the_way(self, board: Board, tour: Tour) -> List<Int> {
  full =
    tour.days.filter(day => day.bed is not none and @beds.cheapest_free(day.to, day.date) is none)
  List.filled_by(@all.size, at => at).filter(at => {
    other = @all[at].tour
    takes_a_bed = full.any(day => {
      other.day_on(day.date) is some(same) and same.to == day.to and same.bed is not none
    })

    takes_a_bed or not leaves_rest(board, tour, other)
  })
}

pub fn Bookings.tour_dates(self, specialist: SpecialistId) -> List<Span> {
  var dates = @all.filter_map(booking => if booking.tour.specialist == specialist {
    booking.tour.dates()
  } else {
    none
  })

  for tour in @fixed {
    if tour.specialist == specialist { dates.push(tour.dates) }
  }

  dates
}

// Returns the dates on which a specialist is on tour, or has to rest before or after one. A tour
// that leaves or lands near midnight takes a day's rest on that side, so that the planes can't be
// too close.
pub fn Bookings.busy_dates(self, board: Board, specialist: SpecialistId) -> List<Span> {
  rest = board.specialists[specialist].rest_days
  var busy = @all.filter_map(booking => {
    if booking.tour.specialist != specialist { return none }
    tour = booking.tour
    leaves_early = tour.days[0].leaves_early(board)
    lands_late = tour.days[tour.days.size - 1].lands_late(board)
    with_rest(tour.dates(), rest, leaves_early, lands_late)
  })

  for tour in @fixed {
    if tour.specialist != specialist { continue }
    busy.push(with_rest(tour.dates, rest, tour.leaves_early, tour.lands_late))
  }

  busy
}

fn with_rest(dates: Span, rest: Int, leaves_early: Bool, lands_late: Bool) -> Span {
  Span {
    first: dates.first - max(rest, Int(leaves_early)),
    last: dates.last + max(rest, Int(lands_late)),
  }
}

// Returns the dates of each visit for a need, new or fixed, with `gap` days on either side.
pub fn Bookings.visited_dates(self, need: NeedId, gap: Int) -> List<Span> {
  booked = @all.filter_map(booking => {
    if not booking.visits.any(visit => visit.need == need) { return none }
    booking.tour.service_dates(need)
  })

  (booked + @fixed_visits(need)).map(served => Span {
    first: served.first - gap,
    last: served.last + gap,
  })
}

pub fn Bookings.fixed_visits(self, need: NeedId) -> List<Span> {
  @fixed.filter_map(tour => tour.service_dates(need))
}

pub fn Bookings.fixed_days(self, need: NeedId) -> Int { @fixed.sum(tour => tour.days_for(need)) }

pub fn Bookings.days_for(self, need: NeedId) -> Int {
  @all.sum(booking => booking.visits.sum(visit => if visit.need == need { visit.days } else { 0 }))
    + @fixed_days(need)
}

pub fn Bookings.days_away(self, specialist: SpecialistId) -> Int {
  @tour_dates(specialist).sum(dates => dates.day_count())
}
