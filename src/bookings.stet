// The tours that are booked so far, and the beds, specialists and school days that they leave free.
import ./board { Board, LodgingId, NeedId, PlaceId, SpecialistId }
import ./dates { Day, Span }
import ./tours { Tour }
import ./visits { Visit }

// A tour with the visits that it makes, in order. `price` is what the planner tries to keep low:
// the cost in cents, plus the surcharges for risky flights and for badly spaced visits.
pub data Booking { visits: List<Visit>, tour: Tour, price: Int }

// The lodgings that can take guests in each place, cheapest first, and the beds that are left in
// each.
type Night { open: SideTable<PlaceId, List<LodgingId>>, free_beds: SideTable<LodgingId, Int> }

pub type Bookings { season: Span, nights: List<Night>, pub readonly all: List<Booking> = [] }

pub fn Bookings.new(board: Board, season: Span) -> Bookings {
  Bookings {
    season,
    nights: List.filled_by(season.day_count(), at => empty_night(board, season.first + at)),
  }
}

fn empty_night(board: Board, night: Day) -> Night {
  var open = SideTable<PlaceId, List<LodgingId>>.filled(board.places, [])
  var free_beds = SideTable<LodgingId, Int>.filled(board.lodgings, 0)
  for id: LodgingId, lodging in board.lodgings {
    if lodging.nights.has(night) and board.places[lodging.place].welcomes_guests(night) {
      open[lodging.place].push(id)
      open[lodging.place].sort_by(other => board.lodgings[other].rate)
      free_beds[id] = lodging.beds
    }
  }

  Night { open, free_beds }
}

// Returns the cheapest bed that can be booked. There's none next to a date that's kept free.
pub fn Bookings.free_bed(self, place: PlaceId, night: Day) -> LodgingId? {
  beds = @nights[night - @season.first]
  beds.open[place].first_where(lodging => beds.free_beds[lodging] > 0)
}

pub fn Bookings.add(edit self, take booking: Booking) {
  @change_free_beds(booking.tour, -1)
  @all.push(booking)
}

pub fn Bookings.remove(edit self, at: Int) -> Booking {
  booking = @all.remove(at)
  @change_free_beds(booking.tour, 1)
  booking
}

// Lets `consider` see the bookings as they'd be without one of them, and then puts it back.
pub fn Bookings.without(edit self, at: Int, consider: fn(Bookings, Booking)) {
  booking = @remove(at)
  consider(self, booking)
  @change_free_beds(booking.tour, -1)
  @all.insert(at, booking)
}

fn Bookings.change_free_beds(edit self, tour: Tour, change: Int) {
  for day in tour.days {
    if day.bed is some(bed) { @nights[day.date - @season.first].free_beds[bed] += change }
  }
}

// Returns the dates on which a specialist is on tour, or has to rest before or after one.
pub fn Bookings.busy_dates(self, board: Board, specialist: SpecialistId) -> List<Span> {
  rest = board.specialists[specialist].rest_days
  @all.filter_map(booking => {
    if booking.tour.specialist != specialist { return none }
    Span { first: booking.tour.first_day() - rest, last: booking.tour.last_day() + rest }
  })
}

// Returns the dates of each visit that's booked for a need, and the `gap` days on either side of
// it.
pub fn Bookings.visited_dates(self, need: NeedId, gap: Int) -> List<Span> {
  @all.filter_map(booking => {
    if not booking.visits.any(visit => visit.need == need) { return none }
    served = try booking.tour.service_dates(need)
    Span { first: served.first - gap, last: served.last + gap }
  })
}

pub fn Bookings.days_for(self, need: NeedId) -> Int {
  @all.sum(booking => booking.visits.sum(visit => if visit.need == need { visit.days } else { 0 }))
}

pub fn Bookings.days_away(self, specialist: SpecialistId) -> Int {
  @all.sum(booking => if booking.tour.specialist == specialist {
    booking.tour.days.size
  } else {
    0
  })
}
