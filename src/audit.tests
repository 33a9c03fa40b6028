// Reads the printed itineraries as a specialist would, and holds each line against the files.
import time { Date }
import ./offices { Inn, Kind, Leg, Office, Person, clock, day_of, weekday_of }

pub data Trip { number: Int, person: Person, days: List<TripDay> }

pub data TripDay { date: Int, from: Text, serves: Bool, legs: List<Leg>, to: Text, inn: Inn? }

pub fn Trip.first_date(self) -> Int { @days[0].date }

pub fn Trip.last_date(self) -> Int { @days[@days.size - 1].date }

// Returns the cents for fares, beds and the allowance.
pub fn Trip.cents(self) -> (Int, Int, Int) {
  fares = @days.sum(day => day.legs.sum(leg => leg.cents))
  (fares, @days.sum(day => day.inn?.cents else 0), @days.size * @person.cents)
}

pub fn Trip.total_cents(self) -> Int {
  (fares, beds, allowance) = @cents()
  fares + beds + allowance
}

// Returns the dates on which a school gets a service.
pub fn Trip.service_dates(self, place: Str, service: Str) -> List<Int> {
  if @person.service != service { return [] }
  @days.filter(day => day.serves and day.from == place).map(day => day.date)
}

pub fn money(cents: Int) -> Text { "${(cents / 100).with_commas()}.{(cents % 100).zero_pad(2)}" }

// Splits a line of a table where there are two spaces or more.
pub fn cells(line: Str) -> List<Text> {
  line.split_text("  ").filter_map(cell => if cell.is_blank() { none } else { "{cell.trim()}" })
}

// Reads a day such as "Mon 2027-09-06", whose weekday has to be right.
pub fn read_day(text: Str) -> Int? {
  day = (try Date.parse(try text.cut(' ').1)).day_number()
  expect text == day_of(day)
  day
}

pub fn leg_text(leg: Leg) -> Text {
  "{leg.number} {leg.from} {clock(leg.departs)} to {leg.to} {clock(leg.arrives)}"
}

// Returns the flight that a line names, which has to run on that date.
pub fn read_leg(office: Office, text: Str, date: Int) -> Leg {
  leg = office.legs.first_where(found => leg_text(found) == text) else panic("no flight is {text}")
  expect runs(leg, date)
  leg
}

pub fn runs(leg: Leg, date: Int) -> Bool {
  leg.period.has(date)
    and leg.weekdays.has(weekday_of(date))
    and not leg.except.any(period => period.has(date))
}

// Returns the lodging that a line names, which has to take guests that night.
pub fn read_inn(office: Office, text: Str, night: Int) -> Inn {
  office.inns.first_where(inn => text == "Night: {inn.name}, {inn.place}" and inn.period.has(night))
    else panic("{day_of(night)} has no {text}")
}

pub fn connects(inbound: Leg, next: Leg) -> Bool {
  inbound.to == next.from
    and next.departs - inbound.arrives >= if inbound.number == next.number { 0 } else { 30 }
}

// Returns whether someone who's free at `minute` can catch the first of the next day's `legs`.
pub fn connects_overnight(minute: Int?, legs: [Leg]) -> Bool {
  24 * 60 + (legs.first()?.departs else return true) - (minute else return true) >= 30
}

pub fn is_listed(office: Office, kind: Kind, place: Str, date: Int) -> Bool {
  office.calendar.any(row => {
    row.kind == kind and (row.place else place) == place and row.period.has(date)
  })
}

pub fn is_open(office: Office, place: Str, date: Int) -> Bool {
  weekday_of(date) < 5
    and is_in_term(office, place, date)
    and not is_listed(office, :closed, place, date)
}

// A term for every place doesn't apply to one that has a term of its own on any of its dates.
fn is_in_term(office: Office, place: Str, date: Int) -> Bool {
  terms = office.calendar.filter(row => row.kind == :term)
  own = terms.filter(term => term.place is some(name) and name == place)
  own.any(term => term.period.has(date)) or terms.any(common => {
    common.place is none
      and common.period.has(date)
      and every day in common.period.first..common.period.last + 1 {
        not own.any(term => term.period.has(day))
      }
  })
}

pub fn touches_free_date(office: Office, place: Str, night: Int) -> Bool {
  is_listed(office, :keep_free, place, night) or is_listed(office, :keep_free, place, night + 1)
}

pub fn guests(trips: [Trip], inn: Inn, night: Int) -> Int {
  trips.sum(trip => trip.days.count(day => day.date == night and day.inn == inn))
}

// Returns the tours in a whole printed plan, once they've been found to keep the rules.
pub fn read_trips(office: Office, printed: Str, gap: Int) -> List<Trip> {
  var trips = List<Trip>()
  for section in printed.split_text("\n\n") {
    if not section.starts_with("TOUR ") { continue }
    (itinerary, _) = section.cut_text("\nIf a flight is canceled:")
    trip = read_trip(office, itinerary.lines())
    for earlier in trips { check_apart(earlier, trip, gap) }
    trips.push(trip)
    for day in trip.days {
      if day.inn is some(inn) { expect guests(trips, inn, day.date) <= inn.beds }
    }
  }

  trips
}

fn read_trip(office: Office, lines: [Str]) -> Trip {
  number = lines[0].trim_prefix("TOUR ").cut(':').0.to_int() else panic("{lines[0]} has no number")
  person = office.people.first_where(found => lines[0].contains(": {found.name},"))
    else panic("nobody makes {lines[0]}")

  // A day's cells may take several lines, and the first begins with its date.
  var rows = List<List<Text>>()
  for line in lines[1..lines.size - 1] {
    if not line.starts_with(" ") { rows.push([]) }
    rows[rows.size - 1].append(cells(line))
  }

  var days = List<TripDay>()
  for at, row in rows {
    day = read_trip_day(office, days.last()?.to else person.home, row)
    expect if at == 0 { not day.serves } else { day.date == days[at - 1].date + 1 }
    expect connects_overnight(days.last()?.legs.last()?.arrives, day.legs)
    expect (day.to == person.home) == (at == rows.size - 1)
    expect (day.inn is none) == (day.to == person.home)
    if day.serves {
      expect office.debts.any(debt => debt.place == day.from and debt.service == person.service)
    }

    days.push(day)
  }

  trip = Trip { number, person, days }
  (fares, beds, allowance) = trip.cents()
  parts = "fares {money(fares)}, beds {money(beds)}, allowance {money(allowance)}"
  expect 2 <= days.size <= person.longest
  expect lines[0] == "TOUR {number}: {person.name}, {person.service}, {days.size} days"
  expect lines[lines.size - 1] == "Cost: {money(trip.total_cents())} ({parts})"
  trip
}

// The row has a date, what's done that day, and where the night is spent.
fn read_trip_day(office: Office, from: Str, row: [Text]) -> TripDay {
  date = read_day(row[0]) else panic("{row[0]} isn't a day")
  events = row[1..row.size - 1]
  serves = events[0] == "Service in {from}"
  is_idle =
    events == [if is_open(office, from, date) { "Wait in {from}" } else { "No school in {from}" }]
  legs = events[Int(serves or is_idle)..].map(event => read_leg(office, event, date))
  expect legs.is_empty() or legs[0].from == from
  expect every at in 1..legs.size { connects(legs[at - 1], legs[at]) }

  if serves {
    expect is_open(office, from, date) and not is_listed(office, :keep_free, from, date)
    expect legs.is_empty() or legs[0].departs >= 16 * 60
  }

  to = legs.last()?.to else from
  night = row[row.size - 1]
  if night == "Home" { return TripDay { date, from, serves, legs, to, inn: none } }
  inn = read_inn(office, night, date)
  expect inn.place == to and not touches_free_date(office, to, date)
  TripDay { date, from, serves, legs, to, inn }
}

// Returns the whole days at home that are due before a tour, to someone who lands at `minute`.
pub fn rest_before(trip: Trip, minute: Int?) -> Int {
  is_near_midnight =
    (minute is some(landing) and landing > 23 * 60 + 30) or trip.days[0].legs[0].departs < 30
  max(trip.person.rest, Int(is_near_midnight))
}

fn check_apart(earlier: Trip, later: Trip, gap: Int) {
  expect earlier.first_date() <= later.first_date()
  if earlier.person == later.person {
    landing = earlier.days.last()?.legs.last()?.arrives
    expect later.first_date() - earlier.last_date() > rest_before(later, landing)
  }

  for day in earlier.days {
    if not day.serves { continue }
    one = earlier.service_dates(day.from, earlier.person.service)
    other = later.service_dates(day.from, earlier.person.service)
    if other.is_empty() { continue }
    expect one[one.size - 1] + gap < other[0] or other[other.size - 1] + gap < one[0]
  }
}
