// A saved plan as its owner knows it, and a slow, plain model of what stays of it. The model is
// written from README.md's "Replanning during the year" and NOTES.md, and calls none of the
// program's rules.
import csv
import time { Date }
import ./audit { Trip, connects, is_open, runs, touches_free_date }
import ./offices { Inn, Leg, Office, Person, date_of }
import ./samples

pub data Line {
  tour: Int,
  who: Text,
  date: Int,
  kind: Text,
  place: Text = "",
  to: Text = "",
  name: Text = "",
  cents: Int = 0,
}

pub fn read_lines(text: Str) -> List<Line> {
  csv.rows(text, ',')[1..].map(row => Line {
    tour: row[0].to_int() else panic("{row[0]} isn't a number"),
    who: row[1],
    date: (Date.parse(row[2]) else panic("{row[2]} isn't a date")).day_number(),
    kind: row[3],
    place: row[4],
    to: row[5],
    name: row[6],
    cents: if row[3] == "service" {
      0
    } else {
      row[7].replace(".", "").to_int() else panic("no cost")
    },
  })
}

pub fn write_lines(lines: [Line]) -> Text {
  samples.plan_file(
    lines
      .map(line => {
        cost = if line.kind == "service" {
          ""
        } else {
          "{line.cents / 100}.{(line.cents % 100).zero_pad(2)}"
        }

        "{line.tour},{line.who},{date_of(line.date)},{line.kind},{line.place},{line.to},\"{line.name}\",{cost}"
      })
      .join("\n")
  )
}

// Returns the lines that a printed itinerary should be saved as.
pub fn lines_of(trip: Trip) -> List<Line> {
  var lines = List<Line>()
  for day in trip.days {
    line = Line { tour: trip.number, who: trip.person.name, date: day.date, kind: "service" }
    if day.serves {
      lines.push(Line { ..line, place: day.from, name: trip.person.service })
    }

    for leg in day.legs {
      lines.push(Line {
        ..line,
        kind: "flight",
        place: leg.from,
        to: leg.to,
        name: leg.number,
        cents: leg.cents,
      })
    }

    if day.inn is some(inn) {
      lines.push(Line { ..line, kind: "night", place: inn.place, name: inn.name, cents: inn.cents })
    } else {
      lines.push(Line { ..line, kind: "allowance", cents: trip.cents().2 })
    }
  }

  lines
}

pub fn first_date(tour: [Line]) -> Int { tour.map(line => line.date).min() else panic("no rows") }

pub fn last_date(tour: [Line]) -> Int { tour.map(line => line.date).max() else panic("no rows") }

fn in_order(tour: [Line]) -> List<Line> {
  tour.sorted_by(
    line => (line.kind == "allowance", line.date, line.kind != "service", line.kind == "night")
  )
}

// Returns the tours in order of leaving, each with its lines in order.
pub fn tours_in(lines: [Line]) -> List<List<Line>> {
  lines
    .group_by(line => line.tour)
    .map((_, tour) => in_order(tour))
    .sorted_by(tour => (first_date(tour), tour[0].tour))
}

fn leg_of(office: Office, line: Line) -> Leg? {
  office.legs.first_where(leg => {
    (leg.number, leg.from, leg.to) == (line.name, line.place, line.to) and runs(leg, line.date)
  })
}

pub fn inn_of(office: Office, line: Line) -> Inn? {
  office.inns.first_where(
    inn => inn.name == line.name and inn.place == line.place and inn.period.has(line.date)
  )
}

// The two are the same bed, or the same service at one school.
fn is_like(one: Line, other: Line) -> Bool {
  one.kind == other.kind and one.place == other.place and one.name == other.name
}

fn has_bed(office: Office, night: Line, others: [Line]) -> Bool {
  others.count(other => is_like(night, other) and other.date == night.date)
      < (inn_of(office, night)?.beds else 0)
    and not touches_free_date(office, night.place, night.date)
}

fn is_owed(office: Office, service: Line, others: [Line]) -> Bool {
  given = others.filter(other => is_like(service, other))
  debt =
    office.debts.first_where(debt => debt.place == service.place and debt.service == service.name)
  given.size < (debt?.days else 0) and given.all(other => other.date != service.date)
}

fn has_school(office: Office, line: Line) -> Bool {
  is_open(office, line.place, line.date)
    and not audit.is_listed(office, :keep_free, line.place, line.date)
}

// Returns the number of the first line of history that has to be refused.
pub fn refused_line(office: Office, lines: [Line], from: Int) -> Int? {
  var above = List<Line>()
  for at, line in lines {
    if not lines.any(other => other.tour == line.tour and other.date < from) { continue }
    is_past = line.date < from
    is_allowed = match line.kind {
      "service" => is_owed(office, line, above) and (is_past or has_school(office, line))
      "flight" => is_past or leg_of(office, line) is not none
      "night" => is_past or has_bed(office, line, above)
      else => true
    }

    if not is_allowed { return at + 2 }
    above.push(line)
  }

  none
}

// Returns a later tour's lines as they stay beside `others`, or none if it's dropped.
pub fn what_stays(office: Office, tour: [Line], others: [Line], gap: Int) -> List<Line>? {
  person = person_of(office, tour[0])
  travel = try priced_travel(office, person, tour, others)
  first = first_date(travel)
  last = last_date(travel)
  for other in tours_in(others.filter(line => line.who == person.name)) {
    if not rests(office, person, other, travel) and not rests(office, person, travel, other) {
      return none
    }
  }

  var service = List<Line>()
  for line in tour {
    if line.kind != "service" or line.name != person.service { continue }
    has_slept = travel.any(
      night => night.kind == "night" and night.date == line.date - 1 and night.place == line.place
    )
    leaves = travel.first_where(flight => flight.kind == "flight" and flight.date == line.date)
    is_there =
      has_slept and not (leaves is some(flight) and (try leg_of(office, flight)).departs < 16 * 60)
    if is_there and has_school(office, line) and is_owed(office, line, others + service) {
      service.push(line)
    }
  }

  for line in service {
    visit = service.filter(other => is_like(line, other))
    is_broken = travel.any(
      flight => flight.kind == "flight" and first_date(visit) <= flight.date < last_date(visit)
    )
    is_close = tours_in(others.filter(other => is_like(line, other))).any(other => {
      first_date(visit) - last_date(other) <= gap and first_date(other) - last_date(visit) <= gap
    })

    if is_broken or is_close { return none }
  }

  if service.is_empty() { return none }
  allowance = Line {
    tour: tour[0].tour,
    who: person.name,
    date: last,
    kind: "allowance",
    cents: (last - first + 1) * person.cents,
  }

  in_order(service + travel + [allowance])
}

// Returns the days of service that the later tours in `fixed` gain, in order of date. The morning
// after each night is tried, and is worked if its tour would stay whole with that line added.
pub fn what_is_gained(office: Office, fixed: [Line], from: Int, gap: Int) -> List<Line> {
  var gained = List<Line>()
  later = tours_in(fixed).filter(tour => first_date(tour) >= from).join([])
  for night in later
      .filter(line => line.kind == "night")
      .sorted_by(line => (line.date, line.tour)) {
    name = person_of(office, night).service
    work = Line { ..night, date: night.date + 1, kind: "service", name, cents: 0 }
    lines = [copy fixed, gained, [work]].join([])
    tour = in_order(lines.filter(line => line.tour == work.tour))
    if what_stays(office, tour, lines.filter(line => line.tour != work.tour), gap) == tour {
      gained.push(work)
    }
  }

  gained
}

fn person_of(office: Office, line: Line) -> Person {
  office.people.first_where(person => person.name == line.who) else panic("nobody")
}

// Returns the flights and nights at today's prices, if they make one trip from home.
fn priced_travel(office: Office, person: Person, tour: [Line], others: [Line]) -> List<Line>? {
  var travel = tour.filter(line => line.kind == "flight" or line.kind == "night")
  start = (try travel.first()).date
  var place = copy person.home, date = start, inbound: Leg? = none, is_late = false
  for edit line in travel {
    if line.date != date or line.place != place { return none }
    if line.kind == "flight" {
      leg = try leg_of(office, line)
      is_missed = if inbound is some(last) {
        not connects(last, leg)
      } else {
        is_late and leg.departs < 30
      }

      if is_missed { return none }
      line.cents = leg.cents
      place = leg.to
      inbound = leg
    } else {
      if place == person.home or not has_bed(office, line, others) { return none }
      line.cents = (try inn_of(office, line)).cents
      date += 1
      is_late = (inbound?.arrives else 0) > 23 * 60 + 30
      inbound = none
    }
  }

  if place == person.home and date - start < person.longest { travel } else { none }
}

fn rests(office: Office, person: Person, earlier: [Line], later: [Line]) -> Bool {
  back = earlier.last_where(
    line => line.date == last_date(earlier) and (line.kind == "flight" or line.kind == "night")
  )
  out = later.first_where(line => line.kind == "flight")
  is_late = back is some(line)
    and (line.kind == "night" or (leg_of(office, line)?.arrives else 0) > 23 * 60 + 30)
  is_early = out is some(flight) and (leg_of(office, flight)?.departs else 30) < 30
  first_date(later) - last_date(earlier) > max(person.rest, Int(is_late or is_early))
}
