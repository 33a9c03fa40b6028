// Works the summary's tables out again from the lines of a plan, as it's printed or as it's saved.
import ./audit { cells, money }
import ./ledgers { Line, first_date, last_date, tours_in }
import ./offices { Debt, Office, date_of, day_of }

// Returns the lines below a title, or none if there's no such section.
pub fn section(printed: Str, title: Str) -> List<Text>? {
  found = try printed.split_text("\n\n").first_where(text => text.starts_with("{title}\n"))
  found.lines()[1..].map(line => "{line}")
}

// Returns a table's cells, without its heading.
fn table_rows(printed: Str, title: Str) -> List<List<Text>> {
  lines = section(printed, title) else panic("there's no {title}")
  lines[1..].map(line => cells(line))
}

pub fn counted(number: Int, noun: Str) -> Text {
  "{number} {noun}{if number == 1 { "" } else { "s" }}"
}

pub fn check_summary(office: Office, lines: [Line], printed: Str, exit_code: Int) {
  expect table_rows(printed, "TOURS") == tours_in(lines).map(tour => tour_row(tour))
  expect table_rows(printed, "SERVICE BOOKED") == office.debts.map(debt => service_row(lines, debt))

  each_person = office.people.map(person => {
    cost_row(person.name, lines.filter(line => line.who == person.name))
  })

  expect table_rows(printed, "COSTS") == each_person + [cost_row("All", lines)]

  // Every day that's owed is either in a tour or listed as short.
  short = office.debts.filter_map(debt => {
    missing = debt.days - days_given(lines, debt).size
    expect missing >= 0
    if missing == 0 {
      none
    } else {
      "{debt.place} is short {counted(missing, "day")} of {debt.service}"
    }
  })

  expect (section(printed, "SHORT") else []).map(line => "{line.cut(':').0}") == short
  expect exit_code == if short.is_empty() { 0 } else { 1 }
}

fn days_given(lines: [Line], debt: Debt) -> List<Line> {
  lines.filter(line => (line.kind, line.place, line.name) == ("service", debt.place, debt.service))
}

fn service_row(lines: [Line], debt: Debt) -> List<Text> {
  given = days_given(lines, debt)
  starts = tours_in(given).map(visit => date_of(first_date(visit)))
  var row: List<Text> = [
    debt.place,
    debt.service,
    "{given.size} of {debt.days}",
    "{starts.size} of {debt.visits}",
  ]
  if not starts.is_empty() { row.push(starts.join(" ")) }
  row
}

fn tour_row(tour: [Line]) -> List<Text> {
  schools = tour
    .filter(line => line.kind == "service")
    .group_by(line => (line.place, line.name))
    .map((_, days) => "{days[0].place} {days.size}")
  [
    "{tour[0].tour}",
    tour[0].who,
    day_of(first_date(tour)),
    day_of(last_date(tour)),
    money(tour.sum(line => line.cents)),
    if schools.is_empty() { "none" } else { schools.join(", ") },
  ]
}

fn cost_row(label: Str, lines: [Line]) -> List<Text> {
  tours = tours_in(lines)
  var row: List<Text> = [
    label,
    "{tours.size}",
    "{tours.sum(tour => last_date(tour) - first_date(tour) + 1)}",
  ]
  for kind in ["flight", "night", "allowance"] {
    row.push(money(lines.sum(line => if line.kind == kind { line.cents } else { 0 })))
  }

  row + [money(lines.sum(line => line.cents))]
}
