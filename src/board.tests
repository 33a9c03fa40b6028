// Day 4 is a Monday.
fn span(first: Day, last: Day) -> Span { Span { first, last } }

fn school() -> Place {
  Place {
    code: "A",
    name: "A",
    terms: [span(5, 12)],
    closures: [span(6, 6)],
    kept_free: [span(8, 8)],
    weather: [Weather { dates: span(5, 6), risk: 2 }, Weather { dates: span(6, 7), risk: 30 }],
  }
}

fn flight(number: Str, from: Int, to: Int, departs: Minute, arrives: Minute) -> Flight {
  board = Board { places: [school(), school(), school()] }
  Flight {
    number,
    from: PlaceId.at(board.places, from),
    to: PlaceId.at(board.places, to),
    departs,
    arrives,
    fare: 100,
    weekdays: [:monday, :friday],
    dates: span(8, 18),
    exceptions: [span(11, 12)],
  }
}

fn days_when(holds: fn(Day) -> Bool) -> List<Day> { List.filled_by(30, day => day).filter(holds) }

expect days_when(day => school().is_open(day)) == [5, 7, 8, 11, 12]
expect days_when(day => school().welcomes_service(day)) == [5, 7, 11, 12]
expect days_when(night => not school().welcomes_guests(night)) == [7, 8]
expect days_when(day => flight("1", 0, 1, 0, 60).runs_on(day)) == [8, 15, 18]
expect [4, 5, 6].map(day => school().risk(day)) == [5, 2, 30]

test "changing planes takes half an hour, and staying aboard takes no time" {
  inbound = flight("1", 0, 1, 540, 600)
  expect inbound.connects_to(flight("2", 1, 2, 630, 700))
  expect not inbound.connects_to(flight("2", 1, 2, 629, 700))
  expect inbound.connects_to(flight("1", 1, 2, 610, 700))
  expect not inbound.connects_to(flight("1", 1, 2, 599, 700))
  expect not inbound.connects_to(flight("2", 0, 2, 630, 700))
}
