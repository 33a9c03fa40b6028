// Looks up a saved plan's rows in the board's files as they are today, and says what's not there.
import unicode { name_key }
import ./board { Board, FlightId, LodgingId, NeedId }
import ./dates { Day, covers, date_text }
import ./saved { Entry, place_name }

pub spec fn is_flight(board: Board, id: FlightId, entry: Entry) -> Bool {
  flight = board.flights.get(Int(id)) else return false
  flight.from == entry.place and flight.to == entry.to and flight.number == entry.name.upper_ascii()
}

pub spec fn is_bed(board: Board, id: LodgingId, entry: Entry) -> Bool {
  lodging = board.lodgings.get(Int(id)) else return false
  lodging.place == entry.place and name_key(lodging.name) == name_key(entry.name)
}

pub fn flight_for(board: Board, entry: Entry) -> FlightId? {
  claim if result is some(id) { is_flight(board, id, entry) }

  number = entry.name.upper_ascii()
  for id: FlightId, flight in board.flights {
    is_same_leg = flight.from == entry.place and flight.to == entry.to and flight.number == number
    if is_same_leg and flight.runs_on(entry.date) { return id }
  }

  none
}

// The lodging takes guests that night, but it may be full.
pub fn bed_for(board: Board, entry: Entry) -> LodgingId? {
  claim if result is some(id) { is_bed(board, id, entry) }

  for id: LodgingId, lodging in board.lodgings {
    is_open_there = lodging.place == entry.place and lodging.nights.has(entry.date)
    if is_open_there and name_key(lodging.name) == name_key(entry.name) { return id }
  }

  none
}

pub fn need_for(board: Board, entry: Entry) -> NeedId? {
  board.need_at(try entry.place, name_key(entry.name))
}

// Says why a row can't happen on its date, whatever else is booked.
pub fn obstacle_to(board: Board, entry: Entry) -> Text? {
  place = board.places[try entry.place]
  date = entry.date
  match entry.kind {
    :flight => if flight_for(board, entry) is none { return no_flight(board, entry) }
    :night => {
      if [date, date + 1].first_where(day => covers(place.kept_free, day)) is some(day) {
        return kept_free(place.name, day)
      }

      if bed_for(board, entry) is none { return no_bed(board, entry) }
    }
    :service => {
      if covers(place.kept_free, date) { return kept_free(place.name, date) }
      if not place.is_open(date) { return "{place.name} has no school on {date_text(date)}" }
    }
    :allowance => {}
  }

  none
}

fn kept_free(place: Str, date: Day) -> Text { "{place} keeps {date_text(date)} free" }

pub fn no_flight(board: Board, entry: Entry) -> Text {
  leg = "from {place_name(board, entry.place)} to {place_name(board, entry.to)}"
  "{entry.name} doesn't fly {leg} on {date_text(entry.date)}"
}

pub fn no_bed(board: Board, entry: Entry) -> Text {
  "{entry.name} in {place_name(board, entry.place)} has no bed on {date_text(entry.date)}"
}
