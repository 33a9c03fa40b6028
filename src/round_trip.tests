// Saves the plans of random boards, and keeps them.
import random
import server/scenarios { read_file, run_command }
import ./audit
import ./ledgers { Line, first_date, lines_of, read_lines, tours_in, what_stays }
import ./commands { with_sample }
import ./offices { Debt, date_of, day_of }
import ./summary_audit { section }

// Returns whether the plan was complete.
fn check_round_trip(seed: u32) -> Bool {
  var rng = random.new(seed), is_complete = false
  var office = offices.random_office(edit rng)
  gap = rng.below(12)
  options = "--gap {gap} --effort {rng.below(2)} --save plan.csv"

  // Few random boards can be served in full, so most are let off the days that they couldn't give.
  if rng.chance(0.8) {
    with_sample(office.sample(edit rng), () => {
      trips = audit.read_trips(office, run_command("in {options}").stdout, gap)
      office.debts = office.debts.filter_map(debt => {
        days = trips.sum(trip => trip.service_dates(debt.place, debt.service).size)
        if days == 0 { none } else { Debt { ..debt, days, visits: min(days, debt.visits) } }
      })
    })
  }

  from = office.calendar[0].period.first - 10 + rng.below(60)
  with_sample(office.sample(edit rng), () => {
    first = run_command("in {options}")
    saved = read_file("plan.csv") else panic("it's saved")
    lines = read_lines(saved)
    expect lines == audit.read_trips(office, first.stdout, gap).flat_map(trip => lines_of(trip))
    for tour in tours_in(lines) {
      expect what_stays(office, tour, lines.filter(line => line.tour != tour[0].tour), gap) == tour
    }

    second = run_command("in {options} --keep plan.csv --from {date_of(from)}")
    again = read_file("plan.csv") else panic("it's saved")
    expect second.stderr == ""
      and tours_in(lines).all(tour => tours_in(read_lines(again)).has(tour))
    is_complete = first.exit_code == 0
    if not is_complete { return }

    expect second.exit_code == 0
      and again == saved
      and section(second.stdout, "CHANGES") == ["None."]
    for title in ["TOURS", "SERVICE BOOKED", "COSTS"] {
      expect section(second.stdout, title) == section(first.stdout, title)
    }

    // The tours to come have the same itineraries and recoveries as before.
    history = tours_in(lines).filter(tour => first_date(tour) < from)
    flown = history.join([]).filter(line => line.kind == "flight")
    expect itineraries(second.stdout, flown) == itineraries(first.stdout, flown)[history.size..]
  })

  is_complete
}

// History has no recoveries, and so takes no turn at the beds. This leaves out the recoveries from
// the legs that it's booked on, which are `flown`.
fn itineraries(printed: Str, flown: [Line]) -> List<List<Text>> {
  printed.split_text("\nTOUR ")
    .map(text => {
      var lines = List<Text>(), is_shared = false
      for line in text.lines() {
        if is_shared and line.starts_with("      ") { continue }
        is_shared =
          flown.any(leg => line.starts_with("  {day_of(leg.date)}  {leg.name} {leg.place} "))
        lines.push(line)
      }

      lines
    })[1..]
}

test "keeping a saved plan changes no tour, whatever the date" (seed: u32) with scenarios {
  _ = check_round_trip(seed)
}

test "most of those plans are complete, so that nothing is added either" with scenarios {
  expect List.filled_by(40, seed => u32(seed)).count(seed => check_round_trip(seed)) >= 20
}
