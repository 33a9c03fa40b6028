// Follows each printed recovery as a specialist would, and works out again what it's said to cost.
import ./audit {
  Trip, TripDay, cells, connects, connects_overnight, guests, leg_text, money, read_day, read_inn,
  read_leg, runs,
}
import ./offices { Inn, Leg, Office, Person, date_of, day_of }
import ./summary_audit { counted, section }

// What's printed for one canceled flight. `notes` are the lines below its effect.
type Advice { date: Int, leg: Leg, effect: Text, notes: List<Text> }

// The fields are in the order in which they matter.
data Effect {
  has_no_way: Bool = false,
  has_no_flights: Bool = false,
  stranded: Int = 0,
  lost: Int = 0,
  late: Int = 0,
  cents: Int = 0,
}

Effect is Ordered

// `held` has the lodging and the date of each of history's nights.
pub fn check_recoveries(office: Office, trips: [Trip], printed: Str, held: [(Inn, Int)] = []) {
  overview = section(printed, "IF ONE FLIGHT IS CANCELED") else []
  expect overview.size == if trips.is_empty() { 0 } else { trips.size + 2 }
  texts = printed.split_text("If a flight is canceled:\n").list()[1..]
  told =
    List.filled_by(texts.size, at => read_advice(office, trips[at], texts[at].cut_text("\n\n").0))
  for at, all_advice in told {
    effects = all_advice.map(advice => Traveler { office, trips, told, held, at, advice }.follow())
    for position, advice in all_advice { expect advice.effect == effects[position].words() }
    check_overview_row(office, cells(overview[at + 1]), trips[at].number, all_advice, effects)
  }
}

fn risk(office: Office, leg: Leg, date: Int) -> Int {
  [from, to] = [leg.from, leg.to].map(place => {
    spells =
      office.spells.filter(spell => (spell.place else place) == place and spell.period.has(date))
    spells.map(spell => spell.percent).max() else 5
  }) else panic("a leg has two ends")

  max(from, to)
}

// Expects each of the tour's flights to be listed, in order, with its chance.
fn read_advice(office: Office, trip: Trip, text: Str) -> List<Advice> {
  var blocks = List<List<Text>>()
  for line in text.lines() {
    if not line.starts_with("   ") { blocks.push([]) }
    blocks[blocks.size - 1].push("{line.trim()}")
  }

  var found = List<Advice>()
  for day in trip.days {
    for leg in day.legs {
      lines = blocks[found.size]
      expect lines[0]
        == "{day_of(day.date)}  {leg_text(leg)} ({risk(office, leg, day.date)}% chance)"
      found.push(Advice {
        date: day.date,
        leg,
        effect: lines[1].trim_prefix("Effect: "),
        notes: lines[2..],
      })
    }
  }

  expect found.size == blocks.size
  found
}

fn check_overview_row(
  office: Office,
  row: [Text],
  number: Int,
  all_advice: [Advice],
  effects: [Effect],
) {
  expect row[0] == "{number}" and row[1] == "{all_advice.size}"

  var all_fly = 100.0
  for advice in all_advice {
    all_fly *= F64(100 - risk(office, advice.leg, advice.date)) / 100.0
  }

  percent = row[2].trim_suffix("%").to_float() else panic("{row[2]} isn't a chance")
  expect (percent + all_fly - 100.0).abs() < 0.500_001  // It's rounded to a whole number.

  expect any at, advice in all_advice {
    row[3..] == ["{advice.leg.number} on {date_of(advice.date)}", advice.effect]
      and effects[at] == effects.max()
  }
}

fn Effect.words(self) -> Text {
  if @has_no_flights { return "no way home in the timetable" }
  if @has_no_way { return "no way home with a bed at each stop" }
  var parts = List<Text>()
  if @stranded > 0 { parts.push("{counted(@stranded, "night")} stranded") }
  if @lost > 0 { parts.push("{counted(@lost, "day")} of service lost") }
  if @late > 0 { parts.push("home {counted(@late, "day")} late") }
  if parts.is_empty() { parts.push("no service lost, home on time") }
  if @cents > 0 { parts.push("{money(@cents)} more") }
  parts.join(", ")
}

// The specialist on the tour at position `at`.
type Traveler {
  office: read Office,
  trips: [Trip],
  told: [List<Advice>],  // What's printed for each of `trips`.
  held: [(Inn, Int)],
  at: Int,
  advice: read Advice,
}

fn Traveler.trip(self) -> read Trip { @trips[@at] }

fn Traveler.planned(self, date: Int) -> read TripDay? {
  @trip().days.first_where(day => day.date == date)
}

// Returns what's said of a date, in the notes that begin with `start`.
fn Traveler.notes(self, date: Int, start: Str) -> List<Text> {
  @advice.notes.filter_map(note => {
    said = try note.strip_prefix("{day_of(date)}  ")
    if said.starts_with(start) { "{said}" } else { none }
  })
}

fn Traveler.follow(self) -> Effect {
  if @advice.effect.starts_with("no way home") {
    expect @advice.notes.is_empty() and not @can_get_home(needs_beds: true)
    return Effect { has_no_way: true, has_no_flights: not @can_get_home(needs_beds: false) }
  }

  person = @trip().person
  noted_dates = @advice.notes.filter_map(note => read_day(note.cut_text("  ").0))
  back = max(noted_dates.max() else 0, @trip().last_date())
  late = back - @trip().last_date()
  var effect = Effect { late, cents: late * person.cents }, place = @advice.leg.from
  var has_flown = false, has_slept_away = false, free_from: Int? = none
  for date in @advice.date..=back {
    new_legs = @notes(date, "Take ").map(note => read_leg(@office, note.trim_prefix("Take "), date))
    effect.cents += new_legs.sum(leg => leg.cents)

    // Any work on the day of the cancellation is over by then.
    planned = @planned(date)
    school = if date > @advice.date and planned is some(day) and day.serves {
      some(day.from)
    } else {
      none
    }

    missed = @notes(date, "Miss ")
    expect missed.all(note => school is some(name) and note == "Miss service in {name}")
    effect.lost += missed.size
    works = school is not none and missed.is_empty()
    if works { expect school == place }

    legs = (new_legs + @legs_kept(date)).sorted_by(leg => leg.departs)
    @check_legs(date, place, legs, works)
    expect connects_overnight(free_from, legs)
    free_from = if legs.is_empty() and date == @advice.date {
      @advice.leg.departs
    } else {
      legs.last()?.arrives
    }

    to = legs.last()?.to else place
    has_flown = has_flown or not legs.is_empty()

    if @notes(date, "Night: ") is [note] {
      inn = read_inn(@office, note, date)
      expect inn.place == to and @has_room(inn, date)
      effect.cents += inn.cents
    } else if @notes(date, "Stranded ") is [note] {
      expect not has_flown and note == @stranding(to, date)
      effect.stranded += 1
    } else {
      expect to == person.home or to == planned?.to
    }

    has_slept_away = has_slept_away or to != person.home
    place = to
  }

  expect place == person.home
  is_off = effect.lost > 0 and not has_slept_away
  expect @advice.notes[noted_dates.size..] == @closing_notes(is_off, back, free_from)
  effect
}

// Tries every flight in the files. The specialist can wait where they are for as long as it takes.
fn Traveler.can_get_home(self, needs_beds: Bool) -> Bool {
  gate = @advice.leg.from
  last_date = @office.legs.map(leg => leg.period.last).max() else panic("the tour has flights")

  // A flight before 00:30 is only for someone who was `settled` there by 23:30.
  var awake: List<Text> = [gate], settled = List<Text>()
  for date in @advice.date..=last_date {
    var flown = List<Leg>()
    for leg in @office.legs.sorted_by(leg => leg.departs) {
      if not runs(leg, date) or not @is_left(leg, date) { continue }
      can_start = awake.has(leg.from) and (leg.departs >= 30 or settled.has(leg.from))
      if can_start or flown.any(inbound => connects(inbound, leg)) { flown.push(leg) }
    }

    settled = flown.filter(leg => leg.arrives <= 23 * 60 + 30).map(leg => leg.to)
    if date > @advice.date or @advice.leg.departs <= 23 * 60 + 30 { settled.extend(awake) }
    for leg in flown { awake.push_unique(leg.to) }
    if awake.has(@trip().person.home) { return true }
    awake.retain(place => place == gate or not needs_beds or @has_room_in(place, date))
  }

  false
}

// On the day of the cancellation, only later flights on other planes are left.
fn Traveler.is_left(self, leg: Leg, date: Int) -> Bool {
  date > @advice.date
    or (leg.number != @advice.leg.number and leg.departs >= @advice.leg.departs + 30)
}

// Returns the itinerary's flights that are still to come on a date, and that no note says to skip.
fn Traveler.legs_kept(self, date: Int) -> List<Leg> {
  legs = (@planned(date)?.legs else []).filter(
    leg => date > @advice.date or leg.departs > @advice.leg.departs
  )
  skipped = @notes(date, "Skip ").map(note => read_leg(@office, note.trim_prefix("Skip "), date))
  expect skipped.all(leg => legs.has(leg))
  legs.filter(leg => not skipped.has(leg))
}

// Expects that someone who begins the day in `from` can catch each of `legs` in turn.
fn Traveler.check_legs(self, date: Int, from: Str, legs: [Leg], works: Bool) {
  first = legs.first() else return
  expect first.from == from and every at in 1..legs.size { connects(legs[at - 1], legs[at]) }
  if works { expect first.departs >= 16 * 60 }
  expect legs.all(leg => @is_left(leg, date))
}

fn Traveler.has_room(self, inn: Inn, night: Int) -> Bool {
  inn.period.has(night)
    and not audit.touches_free_date(@office, inn.place, night)
    and @office.people.count(person => person != @trip().person and @has_bed(person, inn, night))
        + @held.count(bed => bed == (inn, night))
      < inn.beds
}

// Someone else has a bed by their itinerary, or because they lost the same leg and chose first.
fn Traveler.has_bed(self, person: Person, inn: Inn, night: Int) -> Bool {
  note = "{day_of(night)}  Night: {inn.name}, {inn.place}"
  any at, trip in @trips {
    is_sent = trip.number < @trip().number and @told[at].any(other => {
      other.date == @advice.date and other.leg == @advice.leg and other.notes.has(note)
    })

    trip.person == person and (is_sent or guests(@trips[at..at + 1], inn, night) > 0)
  }
}

fn Traveler.has_room_in(self, place: Str, night: Int) -> Bool {
  @office.inns.any(inn => inn.place == place and @has_room(inn, night))
}

fn Traveler.stranding(self, place: Str, night: Int) -> Text {
  expect not @has_room_in(place, night)
  is_kept_free = audit.touches_free_date(@office, place, night)
  "Stranded in {place} {if is_kept_free { "over a date that it keeps free" } else { "with no bed" }}"
}

// `landing` is the time of the last flight on the date `back`, if it has any.
fn Traveler.closing_notes(self, is_off: Bool, back: Int, landing: Int?) -> List<Text> {
  var notes: List<Text> = if is_off { ["The rest of the tour is off"] } else { [] }
  for at in @at + 1..@trips.size {
    later = @trips[at]
    if later.person != @trip().person { continue }
    days_at_home = later.first_date() - back - 1
    if days_at_home < 0 {
      notes.push("Not home before the day that tour {later.number} leaves")
    } else if days_at_home < audit.rest_before(later, landing) {
      notes.push("Cuts short the rest before tour {later.number}")
    }
  }

  notes
}
