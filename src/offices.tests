// Random boards as their staff know them, by names, dates and cents, and the files that they'd
// keep. Nothing here uses the program's types or rules, so a misread file shows up in what's
// printed.
import random { Rng }
import time { Date }
import ./samples { Sample }

// Dates are numbered as `Date.day_number` numbers them.
pub data Period { first: Int, last: Int }

pub type Kind = term | closed | keep_free

// A place of none is every place.
pub data CalendarRow { place: Text?, kind: Kind, period: Period }
pub data Spell { place: Text?, period: Period, percent: Int }

pub data Leg {
  number: Text,
  from: Text,
  to: Text,
  weekdays: List<Int>,  // From 0 for Monday.
  departs: Int,
  arrives: Int,
  cents: Int,
  period: Period,
  except: List<Period>,
}

pub data Inn { place: Text, name: Text, beds: Int, cents: Int, period: Period }
pub data Person { name: Text, service: Text, home: Text, longest: Int, rest: Int, cents: Int }
pub data Debt { place: Text, service: Text, days: Int, visits: Int }

pub data Office {
  calendar: List<CalendarRow> = [],
  spells: List<Spell> = [],
  legs: List<Leg> = [],
  inns: List<Inn> = [],
  people: List<Person> = [],
  debts: List<Debt> = [],
}

pub const places: List<Text> = ["Hub", "Arctic Bay", "Pond Inlet", "Coral Harbour", "ᑭᒻᒥᕈᑦ"]
const day_names: List<Text> = ["Mon", "Tue", "Wed", "Thu", "Fri", "Sat", "Sun"]

pub fn Period.has(self, day: Int) -> Bool { @first <= day <= @last }

// School runs for five weeks or so, which often take in New Year or a leap day.
pub fn random_office(edit rng: Rng) -> Office {
  start = (Date.of(2027, 11, 20) else panic("it's a date")).day_number() + rng.below(110)
  term = Period { first: start, last: start + 30 + rng.below(10) }
  season = Period { first: start - 5, last: term.last + rng.below(12) }
  var office = Office { calendar: [CalendarRow { place: none, kind: :term, period: term }] }
  office.calendar.push(CalendarRow {
    place: none,
    kind: :closed,
    period: part_of(edit rng, term, 2),
  })

  office.spells.push(Spell {
    place: none,
    period: part_of(edit rng, term, 20),
    percent: rng.below(20),
  })

  for place in places {
    office.calendar.push(CalendarRow { place, kind: :closed, period: part_of(edit rng, term, 4) })
    office.calendar.push(CalendarRow {
      place,
      kind: :keep_free,
      period: part_of(edit rng, term, 4),
    })

    office.spells.push(Spell { place, period: part_of(edit rng, term, 20), percent: rng.below(60) })
    if rng.chance(0.9) { office.add_inns(edit rng, place, season) }
    for service in ["speech", "early reading"] {
      days = rng.below(6)
      if days > 0 {
        office.debts.push(Debt { place, service, days, visits: 1 + rng.below(min(days, 3)) })
      }
    }
  }

  if rng.chance(0.3) {
    place = places[rng.below(places.size)]
    office.calendar.push(CalendarRow { place, kind: :term, period: part_of(edit rng, term, 30) })
  }

  for number in 0..4 + rng.below(4) { office.add_plane(edit rng, "N{number}", season) }
  for (name, service, home) in [
    ("Ann", "speech", 0),
    ("Bo Li", "early reading", 0),
    ("Cy", "speech", 1),
  ] {
    office.people.push(Person {
      name,
      service,
      home: places[home],
      longest: 5 + rng.below(8),
      rest: rng.below(4),
      cents: rng.below(20_000),
    })
  }

  office
}

fn part_of(edit rng: Rng, whole: Period, most_days: Int) -> Period {
  first = rng.between(whole.first, whole.last)
  Period { first, last: first + rng.below(most_days) }
}

// The hotel's beds and rate change partway through.
fn Office.add_inns(edit self, edit rng: Rng, place: Str, season: Period) {
  change = rng.between(season.first + 1, season.last)
  for (name, period) in [
    ("Hotel", Period { first: season.first, last: change - 1 }),
    ("Hotel", Period { first: change, last: season.last }),
    ("Co-op, upstairs", part_of(edit rng, season, 20)),
  ] {
    @inns.push(Inn { place, name, beds: (rng.below(5) + 1) / 2, cents: rng.below(40_000), period })
  }
}

// A plane calls at a few places, and most go back to where they began.
fn Office.add_plane(edit self, edit rng: Rng, number: Str, season: Period) {
  var stops = rng.sample(places, 2 + rng.below(3))
  if rng.chance(0.8) { stops.push(stops[0]) }
  first_weekday = rng.below(7)
  weekdays = List.filled_by(1 + rng.below(7), at => (first_weekday + at) % 7)
  period = if rng.chance(0.8) { season } else { part_of(edit rng, season, 30) }
  except = List.filled_by(rng.below(3), _ => part_of(edit rng, season, 3))

  first_leg = @legs.size
  var departs = if rng.chance(0.2) { 15 * rng.below(3) } else { 8 * 60 + 15 * rng.below(36) }
  for at in 1..stops.size {
    arrives = departs + 15 * rng.between(1, 4)
    cents = rng.below(150_000)
    @legs.push(Leg {
      number,
      from: stops[at - 1],
      to: stops[at],
      weekdays,
      departs,
      arrives,
      cents,
      period,
      except,
    })

    departs = arrives + 15 * rng.below(3)
  }

  // Some fly until just before midnight.
  if rng.chance(0.2) {
    delay = 24 * 60 - 1 - rng.below(40) - @legs[@legs.size - 1].arrives
    for edit leg in @legs[first_leg..] {
      leg.departs += delay
      leg.arrives += delay
    }
  }
}

// Writes the files, choosing among the ways that the README allows each cell to be spelled.
pub fn Office.sample(self, edit rng: Rng) -> Sample {
  Sample {
    places: places.map(place => "{code_of(place)},{place}").join("\n"),
    calendars: @calendar
      .map(row => {
        "{place_cell(edit rng, row.place)},{row.kind.name.replace("_", "-")},{row.period.cells()}"
      })
      .join("\n"),
    flights: @legs.map(leg => leg.row(edit rng)).join("\n"),
    beds: @inns
      .map(inn => {
        place = place_cell(edit rng, inn.place)
        "{place},\"{inn.name}\",{inn.beds},{price_cell(edit rng, inn.cents)},{inn.period.cells()}"
      })
      .join("\n"),
    specialists: @people
      .map(person => {
        who = "{person.name},{person.service},{place_cell(edit rng, person.home)}"
        "{who},{person.longest},{person.rest},{price_cell(edit rng, person.cents)}"
      })
      .join("\n"),
    owed: @debts
      .map(debt => {
        "{place_cell(edit rng, debt.place)},{debt.service.upper_ascii()},{debt.days},{debt.visits}"
      })
      .join("\n"),
    weather: @spells
      .map(spell => {
        "{place_cell(edit rng, spell.place)},{spell.period.cells()},{spell.percent}"
      })
      .join("\n"),
  }
}

fn Leg.row(self, edit rng: Rng) -> Text {
  names = @weekdays.map(weekday => day_names[weekday])
  days = if names.size == 7 {
    "daily"
  } else if rng.chance(0.5) {
    "{names[0]}-{names[names.size - 1]}"
  } else {
    names.join(" ")
  }

  except = @except.map(period => {
    if period.first == period.last {
      date_of(period.first)
    } else {
      period.cells().replace(",", "..")
    }
  })

  route = "{@number},{place_cell(edit rng, @from)},{place_cell(edit rng, @to)}"
  times = "{days},{clock(@departs)},{clock(@arrives)}"
  "{route},{times},{price_cell(edit rng, @cents)},{@period.cells()},{except.join(" ")}"
}

fn code_of(place: Str) -> Text { "Y{places.find(place) else panic("it's one of the places")}" }

fn place_cell(edit rng: Rng, place: Text?) -> Text {
  name = place else return "*"
  match rng.below(3) {
    0 => code_of(name)
    1 => name.lower_ascii()
    else => name
  }
}

fn price_cell(edit rng: Rng, cents: Int) -> Text {
  "{if rng.chance(0.5) { "$" } else { "" }}{cents / 100}.{(cents % 100).zero_pad(2)}"
}

fn Period.cells(self) -> Text { "{date_of(@first)},{date_of(@last)}" }

pub fn clock(minutes: Int) -> Text { "{(minutes / 60).zero_pad(2)}:{(minutes % 60).zero_pad(2)}" }

pub fn date_of(day: Int) -> Text { "{Date.from_day_number(day)}" }

pub fn weekday_of(day: Int) -> Int { Date.from_day_number(day).weekday() - 1 }

pub fn day_of(day: Int) -> Text { "{day_names[weekday_of(day)]} {date_of(day)}" }
