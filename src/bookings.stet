// The tours that are booked so far, and the beds, specialists and school days that they leave free.
import ./beds { Beds }
import ./board { Board, NeedId, SpecialistId }
import ./dates { Day, Span }
import ./tours { Tour }
import ./visits { Visit }

// A tour with the visits that it makes, in order. `price` is what the planner tries to keep low:
// the cost in cents, plus the surcharges for risky flights and for badly spaced visits.
pub data Booking { visits: List<Visit>, tour: Tour, price: Int }

pub type Bookings {
  pub readonly beds: Beds,
  pub readonly all: List<Booking> = [],
  pub readonly from: Day,  // No tour can be booked that leaves before this.
}

pub fn Bookings.new(board: Board, season: Span, from: Day? = none) -> Bookings {
  Bookings { beds: Beds(board, season), from: from else season.first }
}

pub fn Bookings.add(edit self, take booking: Booking) {
  @beds.hold(booking.tour)
  @all.push(booking)
}

pub fn Bookings.remove(edit self, at: Int) -> Booking {
  booking = @all.remove(at)
  @beds.release(booking.tour)
  booking
}

// Lets `consider` see the bookings as they'd be without one of them, and then puts it back.
pub fn Bookings.without(edit self, at: Int, consider: fn(Bookings, Booking)) {
  booking = @remove(at)
  consider(self, booking)
  @beds.hold(booking.tour)
  @all.insert(at, booking)
}

pub fn Bookings.tour_dates(self, specialist: SpecialistId) -> List<Span> {
  @all.filter_map(booking => if booking.tour.specialist == specialist {
    booking.tour.dates()
  } else {
    none
  })
}

// Returns the dates on which a specialist is on tour, or has to rest before or after one. A tour
// that leaves or lands near midnight takes a day's rest on that side, so that the planes can't be
// too close.
pub fn Bookings.busy_dates(self, board: Board, specialist: SpecialistId) -> List<Span> {
  rest = board.specialists[specialist].rest_days
  @all.filter_map(booking => {
    if booking.tour.specialist != specialist { return none }
    tour = booking.tour
    leaves_early = tour.days[0].leaves_early(board)
    lands_late = tour.days[tour.days.size - 1].lands_late(board)
    Span {
      first: tour.first_day() - max(rest, Int(leaves_early)),
      last: tour.last_day() + max(rest, Int(lands_late)),
    }
  })
}

// Returns the dates of each visit that's booked for a need, and the `gap` days on either side of
// it.
pub fn Bookings.visited_dates(self, need: NeedId, gap: Int) -> List<Span> {
  @all.filter_map(booking => {
    if not booking.visits.any(visit => visit.need == need) { return none }
    served = try booking.tour.service_dates(need)
    Span { first: served.first - gap, last: served.last + gap }
  })
}

pub fn Bookings.days_for(self, need: NeedId) -> Int {
  @all.sum(booking => booking.visits.sum(visit => if visit.need == need { visit.days } else { 0 }))
}

pub fn Bookings.days_away(self, specialist: SpecialistId) -> Int {
  @all.sum(booking => if booking.tour.specialist == specialist {
    booking.tour.days.size
  } else {
    0
  })
}
