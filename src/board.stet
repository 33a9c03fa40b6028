// All that the school board knows before a year is planned.
import ./dates { Day, Minute, Span, Weekday, covers, weekday }

pub type Money = Decimal(2)

pub fn dollars(amount: Money) -> Text { "${amount.text().with_commas()}" }

// The range is far above any real price, and keeps a year's totals from overflowing.
pub const highest_price: Money = 1_000_000
pub type Price = Money where 0 <= it <= highest_price
pub type Percent = Int where 0 <= it <= 100

// A plan is for one school year, so no count of days in the input can be longer than that.
pub const year_days = 366
pub type DayCount = Int where 0 <= it <= year_days

// The time that it takes to change planes.
pub const connection_minutes = 30

// So that there's time to change planes across midnight, someone who lands late takes no flight the
// next day until this time.
pub const after_late_landing: Minute = connection_minutes

pub fn is_late(minute: Minute) -> Bool { minute + connection_minutes > 24 * 60 }

// A specialist who has worked the school day can't catch a flight that leaves before this.
pub const after_school: Minute = 16 * 60

// The chance that a flight is canceled, where the board has no figure.
pub const usual_risk: Percent = 5

pub type PlaceId = index of Board.places
pub type FlightId = index of Board.flights
pub type LodgingId = index of Board.lodgings
pub type SpecialistId = index of Board.specialists
pub type NeedId = index of Board.needs

pub data Board {
  places: List<Place> = [],
  flights: List<Flight> = [],
  lodgings: List<Lodging> = [],
  specialists: List<Specialist> = [],
  needs: List<Need> = [],
}

// A community with a school, or a town that tours only start from or pass through.
pub data Place {
  code: Text,
  name: Text,
  terms: List<Span> = [],
  closures: List<Span> = [],
  kept_free: List<Span> = [],
  weather: List<Weather> = [],
}

// The chance that a flight into or out of a place is canceled.
pub data Weather { dates: Span, risk: Percent }

// One leg of a timetable. Legs with the same number on the same day are flown by one plane.
pub data Flight {
  number: Text,
  from: PlaceId,
  to: PlaceId,
  departs: Minute,
  arrives: Minute,
  fare: Price,
  weekdays: List<Weekday>,
  dates: Span,
  exceptions: List<Span> = [],
}

pub data Lodging { place: PlaceId, name: Text, beds: Size, rate: Price, nights: Span }

pub data Specialist {
  name: Text,
  service: Text,
  home: PlaceId,
  longest_tour: DayCount,  // This includes the days of leaving and coming back.
  rest_days: DayCount,     // The whole days at home between two tours.
  allowance: Price,        // This is paid for each day of a tour.
}

// The days of one service that a school is owed, and how many visits they should be spread over.
pub data Need { place: PlaceId, service: Text, days: DayCount, visits: DayCount }
  where 1 <= visits <= days

pub fn Place.is_open(self, day: Day) -> Bool {
  covers(@terms, day) and not weekday(day).is_weekend and not covers(@closures, day)
}

pub fn Place.is_open_after(self, date: Day) -> Bool {
  @terms.any(term => any day in max(term.first, date + 1)..term.last + 1 { @is_open(day) })
}

pub fn Place.welcomes_service(self, day: Day) -> Bool {
  @is_open(day) and not covers(@kept_free, day)
}

// A guest is in town on both of the dates that a night touches.
pub fn Place.welcomes_guests(self, night: Day) -> Bool {
  not covers(@kept_free, night) and not covers(@kept_free, night + 1)
}

// Where figures overlap, the worst one counts.
fn Place.risk(self, day: Day) -> Percent {
  @weather.filter(spell => spell.dates.has(day)).map(spell => spell.risk).max() else usual_risk
}

pub fn Flight.runs_on(self, day: Day) -> Bool {
  @dates.has(day) and @weekdays.has(weekday(day)) and not covers(@exceptions, day)
}

// Returns the first date on which both rows run, if they're for the same leg of the same flight.
pub fn Flight.first_clash(self, other: Flight) -> Day? {
  spec is_same_leg = @number == other.number and @from == other.from and @to == other.to
  claim if result is some(first) { is_same_leg and @runs_on(first) and other.runs_on(first) }
  claim every date: Day {
    if is_same_leg and @runs_on(date) and other.runs_on(date) {
      result is some(first) and first <= date
    }
  }

  if @from != other.from or @to != other.to or @number != other.number { return none }

  // A row may run for centuries. With a weekday in common, only an exception can put a clash off
  // for a week or more, and each of those is skipped whole.
  if not @weekdays.any(day => other.weekdays.has(day)) { return none }
  exceptions = @exceptions + other.exceptions
  var day = max(@dates.first, other.dates.first)
  while day <= min(@dates.last, other.dates.last) {
    if @runs_on(day) and other.runs_on(day) { return day }
    day = (exceptions.first_where(span => span.has(day))?.last else day) + 1
  }

  none
}

// Both times are on one airport's clock, so time zones don't matter.
pub fn Flight.connects_to(self, next: Flight) -> Bool {
  claim if result { next.from == @to and next.departs >= @arrives }

  wait = if next.number == @number { 0 } else { connection_minutes }
  next.from == @to and next.departs >= @arrives + wait
}

// The chance that a flight is canceled is that of its worse end.
pub fn Board.risk(self, flight: FlightId, day: Day) -> Percent {
  max(@places[@flights[flight].from].risk(day), @places[@flights[flight].to].risk(day))
}

pub fn Board.need_at(self, place: PlaceId, service: Str) -> NeedId? {
  for id: NeedId, need in @needs {
    if need.place == place and need.service == service { return id }
  }

  none
}

// Returns the dates from the first day of any term to the last, or none if there are no terms.
pub fn Board.school_year(self) -> Span? {
  terms = @places.flat_map(place => place.terms)
  Span {
    first: try terms.map(term => term.first).min(),
    last: try terms.map(term => term.last).max(),
  }
}
