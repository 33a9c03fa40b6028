// A plan as it's saved in a file, which its owner may edit. Flights, lodgings and services are only
// names here, since the board's files may not have them by the time that it's read.
import csv
import unicode { name_key }
import ./board { Board, Money, PlaceId, SpecialistId, highest_price, year_days }
import ./dates { Day, Span, date_text }
import ./input { place_in }
import ./sheets { Mistake, Row }
import ./tours { Cost, Tour }

const columns: List<Text> = ["tour", "specialist", "date", "kind", "place", "to", "name", "cost"]

// This leaves room to number new tours without overflow.
const highest_tour_number = 1_000_000_000

// A day's rows are saved in this order.
pub type Kind = service | flight | night | allowance

// One row. `name` is that of the service, the flight or the lodging.
pub data Entry {
  date: Day,
  kind: Kind,
  place: PlaceId? = none,
  to: PlaceId? = none,
  name: Text = "",
  cost: Money = 0,
  line: Int = 0,  // This is 0 if the row wasn't read from a file.
}

pub data SavedTour { number: Int, specialist: SpecialistId, entries: List<Entry> }
  where entries.size > 0

pub fn SavedTour.rows(self, kind: Kind) -> List<Entry> {
  @entries.filter(entry => entry.kind == kind)
}

// Returns what the rows say that it cost, whatever the board's prices are now.
pub fn SavedTour.cost(self) -> Cost {
  claim result.fares.units == written_cents(self, :flight)
  claim result.beds.units == written_cents(self, :night)
  claim result.allowance.units == written_cents(self, :allowance)

  Cost { fares: @cost_of(:flight), beds: @cost_of(:night), allowance: @cost_of(:allowance) }
}

fn SavedTour.cost_of(self, kind: Kind) -> Money {
  @entries.sum(entry => if entry.kind == kind { entry.cost } else { Money.units(0) })
}

pub spec fn written_cents(tour: SavedTour, kind: Kind) -> Int {
  tour.entries.sum(entry => if entry.kind == kind { entry.cost.units } else { 0 })
}

// Returns the dates from the earliest row to the latest.
pub fn SavedTour.dates(self) -> Span {
  var first = @entries[0].date, last = first
  for entry in @entries {
    first = min(first, entry.date)
    last = max(last, entry.date)
  }

  Span { first, last }
}

// Returns a tour's rows, at the board's prices.
pub fn SavedTour.of(board: Board, tour: Tour) -> SavedTour {
  var entries = List<Entry>()
  for day in tour.days {
    date = day.date
    if day.serves is some(need) {
      entries.push(Entry { date, kind: :service, place: day.from, name: board.needs[need].service })
    }

    for id in day.flights {
      leg = board.flights[id]
      entries.push(Entry {
        date,
        kind: :flight,
        place: leg.from,
        to: leg.to,
        name: leg.number,
        cost: leg.fare,
      })
    }

    if day.bed is some(id) {
      bed = board.lodgings[id]
      entries.push(Entry { date, kind: :night, place: bed.place, name: bed.name, cost: bed.rate })
    }
  }

  entries.push(Entry { date: tour.last_day(), kind: :allowance, cost: tour.cost(board).allowance })
  SavedTour { number: tour.number, specialist: tour.specialist, entries }
}

pub fn place_name(board: Board, place: PlaceId?) -> Str {
  if place is some(id) { board.places[id].name } else { "" }
}

pub fn file_text(board: Board, tours: [SavedTour]) -> Text {
  var file = csv.Writer.for_programs(',', line_ending: :lf)
  file.write_row(columns)
  for tour in tours {
    for entry in tour.entries {
      file.write_row([
        "{tour.number}",
        board.specialists[tour.specialist].name,
        date_text(entry.date),
        entry.kind.name,
        place_name(board, entry.place),
        place_name(board, entry.to),
        entry.name,
        if entry.kind is :service { "" } else { entry.cost.text() },
      ])
    }
  }

  file.take_text()
}

// Returns the tours in order of leaving, each with its rows in the order in which they're saved.
pub fn read_tours(board: Board, file: Str, text: Str) -> List<SavedTour> fails Mistake {
  var by_number = Map<Int, SavedTour>()
  for row in sheets.rows(file, text, columns.map(column => column[..])) {
    number = row.number("tour", 0, highest_tour_number)
    specialist = specialist_in(board, row)
    entry = read_entry(board, row)
    if edit by_number.get(number) is some(tour) {
      if tour.specialist != specialist {
        name = board.specialists[tour.specialist].name
        fail row.mistake(
          "tour {number} is {name}'s on line {tour.entries[0].line}, and can't have two specialists"
        )
      }

      tour.entries.push(entry)
    } else {
      by_number[number] = SavedTour { number, specialist, entries: [entry] }
    }
  }

  // The sort is stable, so a day's flights stay in the file's order.
  var tours = by_number.values()
  for edit tour in tours {
    tour.entries.sort_by(entry => (entry.kind is :allowance, entry.date, Int(entry.kind)))
  }

  tours.sorted_by(tour => (tour.dates().first, tour.number))
}

fn specialist_in(board: Board, row: Row) -> SpecialistId {
  key = name_key(row.cell("specialist"))
  for id: SpecialistId, specialist in board.specialists {
    if name_key(specialist.name) == key { return id }
  }

  fail row.expected("specialist", "a name in specialists.csv")
}

// A place or a name that the row's kind has no use for is kept, so that history is saved as it was.
fn read_entry(board: Board, row: Row) -> Entry {
  kind = Kind.from_name(row.cell("kind").lower_ascii())
    else fail row.expected("kind", "service, flight, night or allowance")
  Entry {
    date: row.day("date"),
    kind,
    place: place_if_any(board, row, "place", is_needed: kind is not :allowance),
    to: place_if_any(board, row, "to", is_needed: kind is :flight),
    name: if kind is :allowance { row.cell("name") } else { row.name("name") },
    cost: cost_in(row, kind),
    line: row.line,
  }
}

fn place_if_any(board: Board, row: Row, column: Str, is_needed: Bool) -> PlaceId? {
  if is_needed or not row.cell(column).is_empty() { place_in(board, row, column) } else { none }
}

fn cost_in(row: Row, kind: Kind) -> Money {
  match kind {
    :flight | :night => row.price("cost")
    :allowance => row.dollars("cost", highest_price * year_days)

    // The table of costs has no column for it.
    :service => if row.cell("cost").is_empty() {
      0
    } else {
      fail row.expected("cost", "blank for a day of service")
    }
  }
}
