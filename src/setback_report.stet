// Puts into words what canceled flights would do.
import unicode { format_table }
import ./board { Board, FlightId, Money, dollars }
import ./dates { date_text, day_text }
import ./itinerary { flight_text }
import ./outlook { Harm, Outlook, Recovery, Setback }
import ./plan { Plan }
import ./tours { Tour, TourDay }

// Lists each tour's chance of a cancellation, and its worst one.
pub fn overview(outlook: Outlook) -> Text {
  plan = outlook.plan
  if plan.tours.is_empty() { return "" }
  board = plan.board
  var rows: List<List<Text>> = [
    ["Tour", "Flights", "Chance of any", "Worst to lose", "What it would do"],
  ]
  for at, of_tour in outlook.setbacks {
    worst = of_tour.max_by(
      setback => (
        setback.recovery is none,
        not setback.lacks_beds,
        setback.recovery?.harm else Harm {},
      )
    ) else panic("every tour has flights")
    rows.push([
      "{plan.tours[at].number}",
      "{of_tour.size}",
      "{percent_chance_of_any(board, of_tour).to_fixed(0)}%",
      "{board.flights[worst.flight].number} on {date_text(worst.date)}",
      outcome(worst),
    ])
  }

  caveat = "Extra costs are before any refund for flights and beds that go unused."
  "IF ONE FLIGHT IS CANCELED\n{format_table(rows, [:right, :right, :right])}{caveat}\n"
}

// This takes each flight's fate to be independent of the others'.
fn percent_chance_of_any(board: Board, setbacks: [Setback]) -> F64 {
  var all_fly = 1.0
  for setback in setbacks {
    all_fly *= 1.0 - F64(board.risk(setback.flight, setback.date)) / 100.0
  }

  100.0 * (1.0 - all_fly)
}

fn outcome(setback: Setback) -> Text {
  if setback.lacks_beds { return "no way home with a bed at each stop" }
  harm = setback.recovery?.harm else return "no way home in the timetable"
  var parts = List<Text>()
  if harm.stranded_nights > 0 {
    parts.push("{harm.stranded_nights.with_noun("night", "nights")} stranded")
  }

  if harm.days_lost > 0 {
    parts.push("{harm.days_lost.with_noun("day", "days")} of service lost")
  }

  if harm.days_late > 0 {
    parts.push("home {harm.days_late.with_noun("day", "days")} late")
  }

  if parts.is_empty() { parts.push("no service lost, home on time") }
  if harm.cents > 0 { parts.push("{dollars(Money.units(harm.cents))} more") }
  parts.join(", ")
}

// Goes through the flights of the tour at position `at` in the plan.
pub fn each_flight(outlook: Outlook, at: Int) -> Text {
  plan = outlook.plan
  board = plan.board
  var text = "If a flight is canceled:\n"
  for setback in outlook.setbacks[at] {
    risk = board.risk(setback.flight, setback.date)
    text.add("  {day_text(setback.date)}  {flight_text(board, setback.flight)} ({risk}% chance)\n")
    var lines: List<Text> = ["Effect: {outcome(setback)}"]
    if setback.recovery is some(recovery) {
      lines.append(changes(board, plan.tours[at], setback.flight, recovery))
      lines.append(clashes(plan, plan.tours[at], recovery))
    }

    for line in lines { text.add("      {line}\n") }
  }

  text
}

// Lists what differs from the itinerary, in order of date.
fn changes(board: Board, tour: Tour, canceled: FlightId, recovery: Recovery) -> List<Text> {
  home = board.specialists[tour.specialist].home
  var lines = List<Text>()
  for at, day in recovery.days {
    planned: read TourDay? = tour.day_on(day.date)
    date = day_text(day.date)
    if at > 0 and planned?.serves is some(need) and day.serves is none {
      lines.push("{date}  Miss service in {board.places[board.needs[need].place].name}")
    }

    booked = planned?.flights else []
    to_come = if at == 0 { flights_after(booked, canceled) } else { booked[..] }
    for flight in to_come {
      if not day.flights.has(flight) { lines.push("{date}  Skip {flight_text(board, flight)}") }
    }

    for flight in day.flights {
      if not tour.has_flight(day.date, flight) {
        lines.push("{date}  Take {flight_text(board, flight)}")
      }
    }

    if day.to != home and (day.bed is none or day.bed != planned?.bed) {
      lines.push("{date}  {new_night(board, day)}")
    }
  }

  if recovery.harm.nights_away == 0 and recovery.harm.days_lost > 0 {
    lines.push("The rest of the tour is off")
  }

  lines
}

fn flights_after(flights: [FlightId], canceled: FlightId) -> [FlightId] {
  at = flights.find(canceled) else panic("a recovery begins on the day of its canceled flight")
  flights[at + 1..]
}

fn new_night(board: Board, day: TourDay) -> Text {
  place = board.places[day.to]
  if day.bed is some(bed) {
    "Night: {board.lodgings[bed].name}, {place.name}"
  } else if place.welcomes_guests(day.date) {
    "Stranded in {place.name} with no bed"
  } else {
    "Stranded in {place.name} over a date that it keeps free"
  }
}

// Lists the specialist's later tours that coming home late would run into.
fn clashes(plan: Plan, tour: Tour, recovery: Recovery) -> List<Text> {
  back = recovery.days[recovery.days.size - 1]
  var lines = List<Text>()
  for later in plan.tours {
    if later.specialist != tour.specialist or later.first_day() <= tour.last_day() { continue }
    if later.first_day() <= back.date {
      lines.push("Not home before the day that tour {later.number} leaves")
    } else if not later.has_rest_after(plan.board, back) {
      lines.push("Cuts short the rest before tour {later.number}")
    }
  }

  lines
}
