// A tour, day by day, and what it costs.
import ./board {
  Board, FlightId, LodgingId, Money, NeedId, PlaceId, SpecialistId, after_late_landing, is_late,
}
import ./dates { Day, Minute, Span }

// A specialist wakes in `from`, may work at its school, may fly, and sleeps in `to`.
pub data TourDay {
  date: Day,
  from: PlaceId,
  serves: NeedId? = none,
  flights: List<FlightId> = [],
  to: PlaceId,
  bed: LodgingId? = none,
}

// Returns the time at which the day's last flight lands.
pub fn TourDay.landing(self, board: Board) -> Minute? { board.flights[try @flights.last()].arrives }

pub fn TourDay.lands_late(self, board: Board) -> Bool {
  @landing(board) is some(minute) and is_late(minute)
}

pub fn TourDay.leaves_early(self, board: Board) -> Bool {
  @flights.first() is some(first) and board.flights[first].departs < after_late_landing
}

// A new tour gets its `number` once all of them are booked.
pub data Tour { number: Int = 0, specialist: SpecialistId, days: List<TourDay> } where days.size > 0

pub fn Tour.first_day(self) -> Day { @days[0].date }

pub fn Tour.last_day(self) -> Day { @days[@days.size - 1].date }

pub fn Tour.dates(self) -> Span { Span { first: @first_day(), last: @last_day() } }

// Returns whether a specialist who gets home on the day `back` has their rest before this tour. A
// flight near midnight on either side takes at least one whole day.
pub fn Tour.has_rest_after(self, board: Board, back: TourDay) -> Bool {
  is_near_midnight = back.lands_late(board) or @days[0].leaves_early(board)
  back.date + max(board.specialists[@specialist].rest_days, Int(is_near_midnight)) < @first_day()
}

pub fn Tour.day_on(self, date: Day) -> read TourDay? { @days.get(date - @first_day()) }

pub fn Tour.has_flight(self, date: Day, flight: FlightId) -> Bool {
  @day_on(date) is some(day) and day.flights.has(flight)
}

pub fn Tour.days_for(self, need: NeedId) -> Int { @days.count(day => day.serves == need) }

// Returns the dates from the first day of service for a need to the last.
pub fn Tour.service_dates(self, need: NeedId) -> Span? {
  first = try @days.first_where(day => day.serves == need)
  last = try @days.last_where(day => day.serves == need)
  Span { first: first.date, last: last.date }
}

pub fn booked_days(tours: [Tour], need: NeedId) -> Int { tours.sum(tour => tour.days_for(need)) }

pub data Cost { fares: Money, beds: Money, allowance: Money }

pub fn Cost.total(self) -> Money {
  claim result.units == @fares.units + @beds.units + @allowance.units

  @fares + @beds + @allowance
}

pub fn fares(board: Board, flights: [FlightId]) -> Money {
  flights.sum(flight => Money(board.flights[flight].fare))
}

pub fn bed_rate(board: Board, bed: LodgingId?) -> Money {
  if bed is some(lodging) { board.lodgings[lodging].rate } else { 0 }
}

pub fn Tour.cost(self, board: Board) -> Cost {
  claim result.fares.units == fare_cents(board, self)
  claim result.beds.units == bed_cents(board, self)
  claim result.allowance.units == allowance_cents(board, self)

  Cost {
    fares: @days.sum(day => fares(board, day.flights)),
    beds: @days.sum(day => bed_rate(board, day.bed)),
    allowance: Money(board.specialists[@specialist].allowance) * @days.size,
  }
}

// What a tour should cost, from the board's own prices. A spec needs a value for every input, so an
// id that isn't on the board counts as 0.
pub spec fn fare_cents(board: Board, tour: Tour) -> Int {
  tour.days.sum(day => day.flights.sum(id => board.flights.get(Int(id))?.fare.units else 0))
}

pub spec fn bed_cents(board: Board, tour: Tour) -> Int {
  tour.days.sum(day => {
    if day.bed is some(id) { board.lodgings.get(Int(id))?.rate.units else 0 } else { 0 }
  })
}

pub spec fn allowance_cents(board: Board, tour: Tour) -> Int {
  tour.days.size * (board.specialists.get(Int(tour.specialist))?.allowance.units else 0)
}
