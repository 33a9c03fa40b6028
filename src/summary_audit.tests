// Works the summary's tables out again from the printed itineraries and the files' prices.
import ./audit { Trip, cells, money }
import ./offices { Debt, Office, date_of, day_of }

// Returns the lines below a title, or none if there's no such section.
pub fn section(printed: Str, title: Str) -> List<Text>? {
  found = try printed.split_text("\n\n").first_where(text => text.starts_with("{title}\n"))
  found.lines()[1..].map(line => "{line}")
}

// Returns a table's cells, without its heading.
pub fn table_rows(printed: Str, title: Str) -> List<List<Text>> {
  lines = section(printed, title) else panic("there's no {title}")
  lines[1..].map(line => cells(line))
}

pub fn counted(number: Int, noun: Str) -> Text {
  "{number} {noun}{if number == 1 { "" } else { "s" }}"
}

pub fn check_summary(office: Office, trips: [Trip], printed: Str, exit_code: Int) {
  expect every at, trip in trips { trip.number == at + 1 }
  expect table_rows(printed, "TOURS")
    == List.filled_by(trips.size, at => tour_row(at + 1, trips[at]))
  expect table_rows(printed, "SERVICE BOOKED") == office.debts.map(debt => service_row(trips, debt))

  each_person = office.people.map(person => {
    cost_row(person.name, trips.filter(trip => trip.person == person))
  })

  expect table_rows(printed, "COSTS") == each_person + [cost_row("All", trips)]

  // Every day that's owed is either in an itinerary or listed as short.
  short = office.debts.filter_map(debt => {
    missing = debt.days - days_given(trips, debt)
    expect missing >= 0
    if missing == 0 {
      none
    } else {
      "{debt.place} is short {counted(missing, "day")} of {debt.service}"
    }
  })

  expect (section(printed, "SHORT") else []).map(line => "{line.cut(':').0}") == short
  expect exit_code == if short.is_empty() { 0 } else { 1 }
}

fn days_given(trips: [Trip], debt: Debt) -> Int {
  trips.sum(trip => trip.service_dates(debt.place, debt.service).size)
}

fn tour_row(number: Int, trip: Trip) -> List<Text> {
  var schools = Map<Text, Int>()
  for day in trip.days {
    if day.serves { schools.increment(day.from) }
  }

  [
    "{number}",
    trip.person.name,
    day_of(trip.first_date()),
    day_of(trip.last_date()),
    money(trip.total_cents()),
    schools.map((school, days) => "{school} {days}").join(", "),
  ]
}

fn service_row(trips: [Trip], debt: Debt) -> List<Text> {
  starts = trips.filter_map(trip => trip.service_dates(debt.place, debt.service).min()).sorted()
  var row: List<Text> = [
    debt.place,
    debt.service,
    "{days_given(trips, debt)} of {debt.days}",
    "{starts.size} of {debt.visits}",
  ]
  if not starts.is_empty() { row.push(starts.map(day => date_of(day)).join(" ")) }
  row
}

fn cost_row(label: Str, trips: [Trip]) -> List<Text> {
  [
    label,
    "{trips.size}",
    "{trips.sum(trip => trip.days.size)}",
    money(trips.sum(trip => trip.cents().0)),
    money(trips.sum(trip => trip.cents().1)),
    money(trips.sum(trip => trip.cents().2)),
    money(trips.sum(trip => trip.total_cents())),
  ]
}
