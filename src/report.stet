// Writes a plan out for people to read.
import unicode { format_table }
import ./board { Board, Money, NeedId, SpecialistId, dollars }
import ./costs { Spending, accounts }
import ./dates { Day, date_text, day_text }
import ./footprints { Footprint, ServiceDay }
import ./itinerary { itinerary }
import ./kept { Kept }
import ./outlook { Outlook }
import ./plan { Plan }
import ./setback_report
import ./visits

// Says how a plan differs from the saved one that it began with.
pub fn changes(kept: Kept, plan: Plan) -> Text {
  var lines = kept.changes.sorted_by(change => change.tour).map(change => match change.fate {
    :dropped(reason) => "Tour {change.tour} is dropped: {reason}.\n"
    :loses_a_day(reason) => "Tour {change.tour} loses a day: {reason}.\n"
    :gains_a_day(day) => "Tour {change.tour} gains a day: {service_text(plan.board, day)}.\n"
  })

  for tour in plan.tours {
    if tour.number > kept.highest_number { lines.push("Tour {tour.number} is new.\n") }
  }

  "CHANGES\n{if lines.is_empty() { "None.\n" } else { lines.join("") }}\n"
}

fn service_text(board: Board, day: ServiceDay) -> Text {
  need = board.needs[day.need]
  "{need.service} in {board.places[need.place].name} on {date_text(day.date)}"
}

pub fn summary(outlook: Outlook) -> Text {
  plan = outlook.plan
  [
    tour_list(plan),
    service_list(plan),
    shortages(plan),
    cost_list(plan),
    setback_report.overview(outlook),
  ]
    .filter(section => not section.is_empty())
    .join("\n")
}

pub fn details(outlook: Outlook) -> Text {
  plan = outlook.plan
  var text = ""
  for at, tour in plan.tours {
    text.add("\n{itinerary(plan.board, tour)}")
    text.add(setback_report.each_flight(outlook, at))
  }

  text
}

fn tour_list(plan: Plan) -> Text {
  tours = plan.footprints()
  if tours.is_empty() { return "TOURS\nNone.\n" }
  board = plan.board
  var rows: List<List<Text>> = [
    ["Tour", "Specialist", "Leaves", "Returns", "Cost", "Days of service"],
  ]
  for tour in tours {
    rows.push([
      "{tour.number}",
      board.specialists[tour.specialist].name,
      day_text(tour.dates.first),
      day_text(tour.dates.last),
      dollars(tour.cost.total()),
      schools_served(board, tour),
    ])
  }

  "TOURS\n{format_table(rows, [:right, :left, :left, :left, :right])}"
}

fn schools_served(board: Board, tour: Footprint) -> Text {
  if tour.service.is_empty() { return "none" }
  var needs = List<NeedId>()
  for day in tour.service { needs.push_unique(day.need) }
  needs.map(need => "{board.places[board.needs[need].place].name} {tour.days_for(need)}").join(", ")
}

fn service_list(plan: Plan) -> Text {
  board = plan.board
  tours = plan.footprints()
  var rows: List<List<Text>> = [["Community", "Service", "Days", "Visits", "Visits begin"]]
  for id: NeedId, need in board.needs {
    starts = tours.filter_map(tour => tour.service_dates(id)?.first).sorted()
    rows.push([
      board.places[need.place].name,
      need.service,
      "{tours.sum(tour => tour.days_for(id))} of {need.days}",
      "{starts.size} of {need.visits}",
      starts.map(day => date_text(day)).join(" "),
    ])
  }

  "SERVICE BOOKED\n{format_table(rows, [:left, :left, :right, :right])}"
}

fn shortages(plan: Plan) -> Text {
  board = plan.board
  var lines = ""
  for id: NeedId, need in board.needs {
    missing = plan.days_short(id)
    if missing == 0 { continue }
    school = board.places[need.place].name
    lines.add(
      "{school} is short {missing.with_noun("day", "days")} of {need.service}: {obstacle(board, id, plan.from)}.\n"
    )
  }

  if lines.is_empty() { "" } else { "SHORT\n{lines}" }
}

// Names the plainest thing that stands in the way of a need.
fn obstacle(board: Board, id: NeedId, from: Day?) -> Text {
  need = board.needs[id]
  able = board.specialists.filter(specialist => specialist.service == need.service)
  open = visits.service_dates(board, id)
  has_bed = board.lodgings.any(lodging => {
    lodging.place == need.place
      and lodging.beds > 0
      and open.any(day => lodging.nights.has(day - 1))
  })

  if able.is_empty() {
    "no specialist gives that service"
  } else if able.all(specialist => specialist.home == need.place) {
    "it's the specialist's home, and work at home isn't planned here"
  } else if open.size < need.days {
    "its calendar leaves {open.size.with_noun("school day", "school days")}"
  } else if not has_bed {
    "it has no bed on a school night"
  } else if not board.flights.any(flight => flight.to == need.place) {
    "no flight goes there"
  } else if not board.flights.any(flight => flight.from == need.place) {
    "no flight leaves there"
  } else if from is some(date) and not board.places[need.place].is_open_after(date) {
    "it has no school day left after --from"
  } else {
    "no room was found around the flights, the beds, the calendar, the other tours and the --gap between visits"
  }
}

fn cost_list(plan: Plan) -> Text {
  board = plan.board
  var rows: List<List<Text>> = [
    ["Specialist", "Tours", "Days away", "Fares", "Beds", "Allowance", "Total"],
  ]
  spent = accounts(plan)
  for at, specialist in board.specialists {
    rows.push(cost_row(specialist.name, spent.by_specialist[at]))
  }

  rows.push(cost_row("All", spent.all))
  "COSTS\n{format_table(rows, [:left, :right, :right, :right, :right, :right, :right])}"
}

fn cost_row(label: Str, spent: Spending) -> List<Text> {
  [
    label,
    "{spent.tour_count}",
    "{spent.days_away}",
    dollars(spent.cost.fares),
    dollars(spent.cost.beds),
    dollars(spent.cost.allowance),
    dollars(spent.cost.total()),
  ]
}
