// Changes a random board and its saved plan as a year might, replans, and holds all that's printed
// and saved against the model.
import random { Rng }
import server/scenarios { read_file, run_command, write_file }
import ./audit
import ./ledgers { Line, first_date, lines_of, read_lines, tours_in, what_stays }
import ./commands { with_sample }
import ./offices { CalendarRow, Office, Period, date_of, places }
import ./recovery_audit { check_recoveries }
import ./summary_audit { check_summary, section }

// Each change is aimed at a line of the plan, so that it usually matters.
fn change_files(edit office: Office, edit rng: Rng, line: Line) {
  period = Period { first: line.date, last: line.date }
  edit person = office.people[rng.below(office.people.size)]
  match rng.below(12) {
    0 => office.calendar.push(CalendarRow { place: any_place(edit rng), kind: :keep_free, period })
    1 | 2 => office.calendar.push(CalendarRow { place: none, kind: :closed, period })
    3 => office.legs[rng.below(office.legs.size)].except.push(period)
    4 => for edit inn in office.inns {
      if inn.place == line.place { inn.beds = rng.below(2) }
    }
    5 => for edit debt in office.debts {
      if debt.place == line.place { debt.days = max(debt.visits, rng.below(7)) }
    }
    6 => person.rest = rng.below(8)
    7 => person.longest = 2 + rng.below(10)
    8 => if rng.chance(0.5) { person.home = any_place(edit rng) } else { person.service = "speech" }
    9 => for edit leg in office.legs {
      if leg.number == line.name and leg.departs >= 4 * 60 {
        leg.departs -= 45
        leg.arrives -= 45
      }
    }
    else => {
      person.cents = rng.below(20_000)
      for edit leg in office.legs { leg.cents += rng.below(5000) }
      for edit inn in office.inns { inn.cents = rng.below(40_000) }
    }
  }
}

fn any_place(edit rng: Rng) -> Text { places[rng.below(places.size)] }

fn change_plan(edit lines: List<Line>, edit rng: Rng, office: Office) {
  at = rng.below(lines.size)
  line = copy lines[at]
  who = office.people[rng.below(office.people.size)].name
  shift = [-7, -1, 0, 1, 7][rng.below(5)]
  match rng.below(9) {
    0 | 1 => lines.retain(other => other.tour != line.tour)
    2 => _ = lines.remove(at)
    3 => lines[at].date += shift
    4 => lines.push(Line { ..line, date: line.date + shift })
    5 => if line.kind != "service" { lines[at] = Line { ..line, name: "Charter", cents: 7 } }
    6 => for edit other in lines {
      if other.tour == line.tour { other.who = who }
    }
    7 => lines.retain(other => other.tour != line.tour or other.kind != "service")
    else => {
      tour = (lines.map(other => other.tour).max() else 0) + 1 + rng.below(3)
      twin = lines.filter(other => other.tour == line.tour)
      lines.append(twin.map(other => Line { ..other, tour, who, date: other.date + shift }))
    }
  }
}

// Returns all that the replanning printed.
fn audit_replanning(seed: u32) -> Text {
  var rng = random.new(seed), lines = List<Line>(), printed = ""
  var office = offices.random_office(edit rng), gap = rng.below(12)
  with_sample(office.sample(edit rng), () => {
    _ = run_command("in --summary --effort 0 --gap {gap} --save plan.csv")
    lines = read_lines(read_file("plan.csv") else panic("it's saved"))
  })

  for _ in 0..rng.below(8) {
    if lines.is_empty() { break }
    if rng.chance(0.5) {
      change_files(edit office, edit rng, lines[rng.below(lines.size)])
    } else {
      change_plan(edit lines, edit rng, office)
    }
  }

  // Losing many days of service at once leaves spare days that compete for them.
  if rng.chance(0.3) {
    lost = rng.sample(lines, lines.size / 2)
    lines.retain(line => line.kind != "service" or not lost.has(line))
  }

  // The rows are shuffled, apart from each day's flights.
  keys = Map.of(lines, line => ((line.tour, line.date, line.kind), rng.below(1000)))
  lines.sort_by(line => keys[(line.tour, line.date, line.kind)])
  if rng.chance(0.2) { gap = rng.below(20) }
  from = office.calendar[0].period.first - 8 + rng.below(40)
  options = "--gap {gap} --effort {rng.below(2)} --from {date_of(from)}"
  with_sample(office.sample(edit rng), () => {
    write_file("plan.csv", ledgers.write_lines(lines))
    result = run_command("in {options} --keep plan.csv --save plan.csv")
    printed = result.stdout + result.stderr
    after = read_lines(read_file("plan.csv") else panic("it's there"))
    if ledgers.refused_line(office, lines, from) is some(number) {
      expect result.exit_code == 2 and after == lines
      expect printed.starts_with("circuits: plan.csv, line {number}: ")
      return
    }

    expect result.stderr == ""
    check_changes(office, lines, after, printed, from, gap)
    check_itineraries(office, after, printed, from, gap)
    check_summary(office, after, result.stdout, result.exit_code)
  })

  printed
}

fn check_changes(office: Office, before: [Line], after: [Line], printed: Str, from: Int, gap: Int) {
  var fixed = List<Line>(), changes = List<(Int, Text)>()
  in_turn = tours_in(before).sorted_by(tour => {
    leaves = tour.first_where(line => line.kind == "flight")?.date else 0
    (first_date(tour) >= from, leaves, tour[0].tour)
  })

  for tour in in_turn {
    number = tour[0].tour
    if first_date(tour) < from {
      fixed.extend(tour)
    } else if what_stays(office, tour, fixed, gap) is some(left) {
      lost = tour.count(line => line.kind == "service") - left.count(line => line.kind == "service")
      changes.grow_by(lost, (number, "loses a day"))
      fixed.extend(left)
    } else {
      changes.push((number, "is dropped"))
    }
  }

  gained = ledgers.what_is_gained(office, fixed, from, gap)
  fixed.extend(gained)
  for line in gained {
    changes.push((line.tour, "gains a day: {line.name} in {line.place} on {date_of(line.date)}."))
  }

  highest = before.map(line => line.tour).max() else 0
  added = tours_in(after.filter(line => line.tour > highest))
  for at, tour in added {
    expect tour[0].tour == highest + at + 1 and first_date(tour) >= from
    changes.push((tour[0].tour, "is new."))
  }

  // Nothing that was gained or added would cost a tour a day at the next replanning.
  for tour in tours_in(after).filter(tour => first_date(tour) >= from) {
    expect what_stays(office, tour, after.filter(line => line.tour != tour[0].tour), gap) == tour
  }

  expect after == tours_in(fixed + added.join([])).join([])
  said = section(printed, "CHANGES") else panic("there's no CHANGES")
  listed = changes.sorted_by(change => change.0).map(((number, what)) => "Tour {number} {what}")
  expect said.map(line => without_reason(line))
    == if listed.is_empty() { ["None."] } else { listed }
  expect said.all(
    line => not line.contains(":") or line.contains(" 2027-") or line.contains(" 2028-")
  )
}

fn without_reason(change: Str) -> Text {
  if change.contains(" gains a day: ") { change } else { change.cut(':').0 }
}

fn check_itineraries(office: Office, after: [Line], printed: Str, from: Int, gap: Int) {
  history = tours_in(after).filter(tour => first_date(tour) < from).join([])
  trips = audit.read_trips(office, printed, gap)
  expect after == history + trips.flat_map(trip => lines_of(trip))
  held = history.filter_map(line => if line.kind == "night" {
    (try ledgers.inn_of(office, line), line.date)
  } else {
    none
  })

  check_recoveries(office, trips, printed, held)
}

test "a replanning keeps what the model keeps, and what's printed agrees with what's saved" (
  seed: u32,
) with scenarios {
  _ = audit_replanning(seed)
}

test "the random replannings have every kind of outcome, so the audit isn't idle" with scenarios {
  set_time_limit(120s)
  printed = List.filled_by(400, seed => audit_replanning(u32(seed)))
  for words in [
    "CHANGES\nNone.",
    " is new.",
    "  none\n",
    "This tour has left already",
    " is owed only ",
    "loses a day",
    "gains a day",
    " has no school on ",
    " is owed no more ",
    " free.\n",
    " doesn't fly from ",
    " has no bed on 20",
    " in time for ",
    "'s longest tour",
    " rested from tour ",
    " within --gap of tour ",
  ] {
    expect (words, printed.count(text => text.contains(words)) >= 3) == (words, true)
  }
}
