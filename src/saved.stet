// A plan as it's saved in a file, which its owner may edit. Flights, lodgings and services are only
// names here, since the board's files may not have them by the time that it's read.
import csv
import ./board { Board, Money, PlaceId, SpecialistId }
import ./dates { Day, date_text }
import ./tours { Tour }

const columns: List<Text> = ["tour", "specialist", "date", "kind", "place", "to", "name", "cost"]

// A day's rows are saved in this order.
pub type Kind = service | flight | night | allowance

// One row. `name` is that of the service, the flight or the lodging.
pub data Entry {
  date: Day,
  kind: Kind,
  place: PlaceId? = none,
  to: PlaceId? = none,
  name: Text = "",
  cost: Money = 0,
}

pub data SavedTour { number: Int, specialist: SpecialistId, entries: List<Entry> }
  where entries.size > 0

// Returns a tour's rows, at the board's prices.
pub fn SavedTour.of(board: Board, tour: Tour) -> SavedTour {
  var entries = List<Entry>()
  for day in tour.days {
    date = day.date
    if day.serves is some(need) {
      entries.push(Entry { date, kind: :service, place: day.from, name: board.needs[need].service })
    }

    for id in day.flights {
      leg = board.flights[id]
      entries.push(Entry {
        date,
        kind: :flight,
        place: leg.from,
        to: leg.to,
        name: leg.number,
        cost: leg.fare,
      })
    }

    if day.bed is some(id) {
      bed = board.lodgings[id]
      entries.push(Entry { date, kind: :night, place: bed.place, name: bed.name, cost: bed.rate })
    }
  }

  entries.push(Entry { date: tour.last_day(), kind: :allowance, cost: tour.cost(board).allowance })
  SavedTour { number: tour.number, specialist: tour.specialist, entries }
}

pub fn place_name(board: Board, place: PlaceId?) -> Str {
  if place is some(id) { board.places[id].name } else { "" }
}

pub fn file_text(board: Board, tours: [SavedTour]) -> Text {
  var file = csv.Writer.for_programs(',', line_ending: :lf)
  file.write_row(columns)
  for tour in tours {
    for entry in tour.entries {
      file.write_row([
        "{tour.number}",
        board.specialists[tour.specialist].name,
        date_text(entry.date),
        entry.kind.name,
        place_name(board, entry.place),
        place_name(board, entry.to),
        entry.name,
        if entry.kind is :service { "" } else { entry.cost.text() },
      ])
    }
  }

  file.take_text()
}
