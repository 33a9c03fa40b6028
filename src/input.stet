// Builds a Board from the CSV files that its staff keep.
import unicode { name_key }
import ./board { Board, Flight, Lodging, Need, Place, PlaceId, Specialist, Weather, year_days }
import ./dates { Day, Span }
import ./promises { day_of_week, is_listed }
import ./sheets { Mistake, Row }

// The text of each file.
pub data Files {
  places: Text,
  calendars: Text,
  flights: Text,
  beds: Text,
  specialists: Text,
  owed: Text,
  weather: Text? = none,
}

// A westbound flight can land before it left, by the local clocks. Nunavut's are two hours apart.
const widest_zone_gap_minutes = 120

type CalendarKind = term | closed | keep_free

pub fn read_board(files: Files) -> Board fails Mistake {
  // The plan's checks go by rows, so a second row would count a school's day or a bed twice.
  claim if succeeds { has_distinct_needs(result) }
  claim if succeeds { has_distinct_lodgings(result) }

  // With two rows for a flight on one date, there's no telling which of them is true.
  claim if succeeds { has_distinct_flights(result) }

  var board = Board {}
  read_places(edit board, files.places)
  read_calendars(edit board, files.calendars)
  read_flights(edit board, files.flights)
  read_beds(edit board, files.beds)
  read_specialists(edit board, files.specialists)
  read_owed(edit board, files.owed)
  if files.weather is some(text) { read_weather(edit board, text) }
  board
}

spec fn has_distinct_needs(board: Board) -> Bool {
  needs = board.needs
  every i in 0..needs.size {
    every j in 0..i {
      needs[i].place != needs[j].place or needs[i].service != needs[j].service
    }
  }
}

spec fn has_distinct_lodgings(board: Board) -> Bool {
  rows = board.lodgings
  every i in 0..rows.size {
    every j in 0..i {
      rows[i].place != rows[j].place
        or name_key(rows[i].name) != name_key(rows[j].name)
        or rows[i].nights.last < rows[j].nights.first
        or rows[j].nights.last < rows[i].nights.first
    }
  }
}

spec fn has_distinct_flights(board: Board) -> Bool {
  rows = board.flights
  every i in 0..rows.size {
    every j in 0..i { are_apart(rows[i], rows[j]) }
  }
}

spec fn are_apart(one: Flight, other: Flight) -> Bool {
  one.number != other.number
    or one.from != other.from
    or one.to != other.to
    or every date: Day { not (is_scheduled(one, date) and is_scheduled(other, date)) }
}

spec fn is_scheduled(flight: Flight, date: Day) -> Bool {
  flight.dates.first <= date <= flight.dates.last
    and not is_listed(flight.exceptions, date)
    and any weekday in flight.weekdays { Int(weekday) == day_of_week(date) }
}

// Returns the first date on which a flight is listed already.
fn first_repeat(listed: [Flight], flight: Flight) -> Day? {
  claim if result is none {
    every other in listed { are_apart(flight, other) }
  }

  listed.filter_map(other => flight.first_clash(other)).min()
}

fn find_place(board: Board, name: Str) -> PlaceId? {
  key = name_key(name)
  for id: PlaceId, place in board.places {
    if name_key(place.code) == key or name_key(place.name) == key { return id }
  }

  none
}

pub fn place_in(board: Board, row: Row, column: Str) -> PlaceId {
  find_place(board, row.cell(column)) else fail row.expected(column, "a code or name in places.csv")
}

// Reads the column `place`, where * stands for all of them.
fn places_in(board: Board, row: Row) -> List<PlaceId> {
  if row.cell("place") != "*" { return [place_in(board, row, "place")] }
  List.filled_by(board.places.size, at => PlaceId.at(board.places, at))
}

fn read_places(edit board: Board, text: Str) {
  for row in sheets.rows("places.csv", text, ["code", "name"]) {
    place = Place { code: row.name("code"), name: row.name("name") }
    for word in [place.code, place.name] {
      if word == "*" {
        fail row.mistake("* stands for every place, so it can't name one")
      }

      if find_place(board, word) is not none { fail row.mistake("{word} is listed already") }
    }

    board.places.push(place)
  }
}

fn read_calendars(edit board: Board, text: Str) {
  var own_terms = SideTable<PlaceId, List<Span>>.filled(board.places, [])
  for row in sheets.rows("calendars.csv", text, ["place", "kind", "first", "last"]) {
    kind = CalendarKind.from_name(
      row.cell("kind").lower_ascii().replace("-", "_").replace(" ", "_")
    ) else fail row.expected("kind", "term, closed or keep-free")
    span = row.span()
    for id in places_in(board, row) {
      edit place = board.places[id]
      match kind {
        :term => place.terms.push(span)
        :closed => place.closures.push(span)
        :keep_free => place.kept_free.push(span)
      }

      if kind is :term and row.cell("place") != "*" { own_terms[id].push(span) }
    }

    if board.school_year() is some(year) and year.day_count() > year_days {
      fail row.mistake("the terms now cover more than a year, and a plan is for one school year")
    }
  }

  // A place's own term replaces the whole of each term for * with which it shares a date.
  for id: PlaceId, edit place in board.places {
    own = own_terms[id]
    place.terms.retain(term => own.has(term) or not own.any(other => other.overlaps(term)))
  }
}

fn read_flights(edit board: Board, text: Str) {
  claim if has_distinct_flights(old board) { has_distinct_flights(board) }

  columns = [
    "flight", "from", "to", "days", "departs", "arrives", "fare", "first", "last", "except",
  ]
  for row in sheets.rows("flights.csv", text, columns) {
    flight = Flight {
      number: row.name("flight").upper_ascii(),
      from: place_in(board, row, "from"),
      to: place_in(board, row, "to"),
      weekdays: dates.parse_weekdays(row.cell("days"))
        else fail row.expected("days", "daily, or like Mon-Wed Fri"),
      departs: row.minute("departs"),
      arrives: row.minute("arrives"),
      fare: row.price("fare"),
      dates: row.span(),
      exceptions: dates.parse_spans(row.cell("except"))
        else fail row.expected("except", "blank, or like 2027-11-11 2027-12-24..2027-12-26"),
    }

    if flight.from == flight.to { fail row.mistake("from and to are the same place") }
    if flight.arrives < flight.departs - widest_zone_gap_minutes {
      fail row.mistake("a flight has to land on the day that it leaves")
    }

    if first_repeat(board.flights, flight) is some(date) {
      leg =
        "{flight.number} from {board.places[flight.from].name} to {board.places[flight.to].name}"
      fail row.mistake("{leg} is listed already for {dates.date_text(date)}")
    }

    board.flights.push(flight)
  }
}

fn read_beds(edit board: Board, text: Str) {
  for row in sheets.rows("beds.csv", text, ["place", "lodging", "beds", "rate", "first", "last"]) {
    lodging = Lodging {
      place: place_in(board, row, "place"),
      name: row.name("lodging"),
      beds: row.number("beds", 0, 1_000_000),
      rate: row.price("rate"),
      nights: row.span(),
    }

    // Two rows for one night would count the same beds twice.
    for other in board.lodgings {
      is_same = other.place == lodging.place and name_key(other.name) == name_key(lodging.name)
      if is_same and other.nights.overlaps(lodging.nights) {
        fail row.mistake("{lodging.name} is listed already for some of these nights")
      }
    }

    board.lodgings.push(lodging)
  }
}

fn read_specialists(edit board: Board, text: Str) {
  columns = ["name", "service", "home", "longest_tour", "rest_days", "allowance"]
  for row in sheets.rows("specialists.csv", text, columns) {
    specialist = Specialist {
      name: row.name("name"),
      service: name_key(row.name("service")),
      home: place_in(board, row, "home"),
      longest_tour: row.number("longest_tour", 2, year_days),
      rest_days: row.number("rest_days", 0, year_days),
      allowance: row.price("allowance"),
    }

    if board.specialists.any(other => name_key(other.name) == name_key(specialist.name)) {
      fail row.mistake("{specialist.name} is listed already")
    }

    board.specialists.push(specialist)
  }
}

fn read_owed(edit board: Board, text: Str) {
  for row in sheets.rows("owed.csv", text, ["place", "service", "days", "visits"]) {
    place = place_in(board, row, "place")
    service = name_key(row.name("service"))
    days = row.number("days", 0, year_days)
    if days == 0 { continue }
    if board.needs.any(other => other.place == place and other.service == service) {
      fail row.mistake("{service} is listed already for {board.places[place].name}")
    }

    board.needs.push(Need { place, service, days, visits: row.number("visits", 1, days) })
  }
}

fn read_weather(edit board: Board, text: Str) {
  for row in sheets.rows("weather.csv", text, ["place", "first", "last", "percent"]) {
    spell = Weather { dates: row.span(), risk: row.number("percent", 0, 100) }
    for id in places_in(board, row) { board.places[id].weather.push(spell) }
  }
}
