// Writes out one tour, day by day, for the specialist who makes it.
import unicode { format_table }
import ./board { Board, FlightId, dollars }
import ./dates { day_text, minute_text }
import ./tours { Tour, TourDay }

pub fn itinerary(board: Board, tour: Tour) -> Text {
  specialist = board.specialists[tour.specialist]
  var rows = List<List<Text>>()
  for day in tour.days {
    lines = events(board, day)
    for at, event in lines {
      date = if at == 0 { day_text(day.date) } else { "" }
      rows.push(if at == lines.size - 1 { [date, event, night(board, day)] } else { [date, event] })
    }
  }

  cost = tour.cost(board)
  parts =
    "fares {dollars(cost.fares)}, beds {dollars(cost.beds)}, allowance {dollars(cost.allowance)}"
  heading = "TOUR {tour.number}: {specialist.name}, {specialist.service}, {tour.days.size} days"
  "{heading}\n{format_table(rows, [])}Cost: {dollars(cost.total())} ({parts})\n"
}

fn events(board: Board, day: TourDay) -> List<Text> {
  place = board.places[day.from]
  flights = day.flights.map(flight => flight_text(board, flight))
  if day.serves is not none { return ["Service in {place.name}"] + flights }
  if not flights.is_empty() { return flights }
  [if place.is_open(day.date) { "Wait in {place.name}" } else { "No school in {place.name}" }]
}

fn night(board: Board, day: TourDay) -> Text {
  place = board.places[day.to].name
  if day.bed is some(bed) { "Night: {board.lodgings[bed].name}, {place}" } else { "Home" }
}

pub fn flight_text(board: Board, id: FlightId) -> Text {
  flight = board.flights[id]
  from = "{board.places[flight.from].name} {minute_text(flight.departs)}"
  "{flight.number} {from} to {board.places[flight.to].name} {minute_text(flight.arrives)}"
}
