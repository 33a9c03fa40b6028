// Small random boards, and a slow, plain model of what can be done on them. The model is written
// from the README, and calls none of the program's rules.
import random { Rng }
import time
import ./board { Board, Flight, FlightId, LodgingId, PlaceId }
import ./dates { Day, Span, date_text, minute_text }
import ./samples { Sample, sept }
import ./tours { Tour }

const codes: List<Text> = ["H", "A", "B", "C"]

fn some_dates(edit rng: Rng, most: Int) -> Text {
  first = sept(4 + rng.below(22))
  "{date_text(first)},{date_text(first + rng.below(most))}"
}

// Times are on the quarter hour, so that tight connections and ties are common.
fn some_flight(edit rng: Rng) -> Text {
  from = if rng.chance(0.2) { 0 } else { rng.below(4) }
  to = (from + 1 + rng.below(3)) % 4
  days = rng.sample(dates.Weekday.all, 1 + rng.below(4)).map(day => day.name).join(" ")
  departs = 13 * 60 + 15 * rng.below(20)
  times = "{minute_text(departs)},{minute_text(departs + 15 * rng.below(6) - 15)}"
  except = date_text(sept(4 + rng.below(22)))
  "{rng.below(8)},{codes[from]},{codes[to]},{days},{times},{50 * rng.below(6)},SEPT,{except}"
}

// A row is left out if it repeats a flight on some weekday, since the file would be refused.
fn some_flights(edit rng: Rng) -> Text {
  var rows = List<Text>(), listed = Set<Text>()
  for _ in 0..8 + rng.below(10) {
    row = some_flight(edit rng)
    cells = row.split(',').list()
    runs = cells[3].words().map(day => "{cells[..3].join(",")} {day}")
    if runs.any(run => listed.has(run)) { continue }
    listed.extend(runs)
    rows.push(row)
  }

  rows.join("\n")
}

// School runs from Monday the 6th to Friday the 24th.
pub fn random_board(seed: u32, longest_tour: Int) -> Board {
  var rng = random.new(seed), calendars = "*,term,2027-09-06,2027-09-24"
  var beds = "", owed = "", weather = "", specialists = ""
  for code in codes {
    calendars.add("\n{code},closed,{some_dates(edit rng, 3)}")
    calendars.add("\n{code},keep-free,{some_dates(edit rng, 2)}")
    beds.add("{code},Inn,{min(rng.below(6), 1)},{20 * rng.below(5)},SEPT\n")
    beds.add("{code},Cot,{rng.below(3)},{20 * rng.below(5)},{some_dates(edit rng, 9)}\n")
    weather.add("{code},{some_dates(edit rng, 20)},{rng.below(50)}\n")
    for service in ["speech", "reading"] {
      days = 1 + rng.below(4)
      owed.add("{code},{service},{days},{1 + rng.below(min(days, 2))}\n")
    }
  }

  for person in ["Ann,speech,H", "Bo,reading,H", "Cy,speech,A"] {
    specialists.add("{person},{longest_tour - rng.below(2)},{rng.below(3)},{10 * rng.below(4)}\n")
  }

  flights = some_flights(edit rng)
  places = "H,Hub\nA,Ayr\nB,Bay\nC,Cove"
  Sample { places, calendars, flights, beds, specialists, owed, weather }.board()
}

fn is_in(spans: [Span], day: Day) -> Bool { spans.any(span => span.first <= day <= span.last) }

fn weekday_number(day: Day) -> Int { time.Date.from_day_number(day).weekday() }

pub fn is_school_day(board: Board, place: PlaceId, day: Day) -> Bool {
  school = board.places[place]
  is_in(school.terms, day) and weekday_number(day) <= 5 and not is_in(school.closures, day)
}

pub fn is_kept_free(board: Board, place: PlaceId, day: Day) -> Bool {
  is_in(board.places[place].kept_free, day)
}

pub fn touches_free_date(board: Board, place: PlaceId, night: Day) -> Bool {
  [night, night + 1].any(day => is_kept_free(board, place, day))
}

// Returns the lodgings with a bed that none of `tours` has taken.
pub fn vacancies(board: Board, tours: [Tour], place: PlaceId, night: Day) -> List<LodgingId> {
  var found = List<LodgingId>()
  for id: LodgingId, lodging in board.lodgings {
    if lodging.place != place or not is_in([lodging.nights], night) { continue }
    taken = tours.sum(tour => tour.days.count(day => day.date == night and day.bed == id))
    if taken < lodging.beds { found.push(id) }
  }

  found
}

// Returns every chain of flights that can be flown from `place` that day, with no flight twice.
pub fn chains(board: Board, place: PlaceId, day: Day) -> List<List<FlightId>> {
  var found: List<List<FlightId>> = [[]], at = 0
  while at < found.size {
    chain = found[at]
    for id: FlightId, flight in board.flights {
      fits = if chain.last() is some(last) {
        follows(board.flights[last], flight)
      } else {
        flight.from == place
      }

      if fits and not chain.has(id) and runs(flight, day) { found.push(chain + [id]) }
    }

    at += 1
  }

  found
}

fn runs(flight: Flight, day: Day) -> Bool {
  is_in([flight.dates], day)
    and not is_in(flight.exceptions, day)
    and flight.weekdays.any(weekday => Int(weekday) + 1 == weekday_number(day))
}

fn follows(inbound: Flight, next: Flight) -> Bool {
  wait = next.departs - inbound.arrives
  inbound.to == next.from and (wait >= 30 or (wait >= 0 and inbound.number == next.number))
}

pub fn end_of(board: Board, start: PlaceId, chain: [FlightId]) -> PlaceId {
  if chain.last() is some(last) { board.flights[last].to } else { start }
}

pub fn allows_work(board: Board, chain: [FlightId]) -> Bool {
  chain.is_empty() or board.flights[chain[0]].departs >= 16 * 60
}

// A search through every tour that gives a day of service at each of `schools` in turn.
pub data Errand {
  specialist: board.Specialist,
  schools: List<PlaceId>,
  others: List<Tour> = [],  // These tours have their beds already.
  busy: List<Span> = [],
  no_service: List<Span> = [],
  delay_dollars: Int = 0,

  // For each of `schools`, the only dates that will do, and the cents that each adds to the price.
  date_prices: List<Map<Day, Int>>? = none,
}

// Returns the errand's lowest price, in cents.
pub fn Errand.cheapest(self, board: Board) -> Int? {
  List
    .filled_by(30, at => sept(at + 1))
    .filter_map(start => @finish(board, start, start, @specialist.home, 0))
    .min()
}

// Returns what the next day of service adds to the price, or none if it can't be given.
fn Errand.work_price(self, board: Board, day: Day, place: PlaceId, done: Int) -> Int? {
  if @schools.get(done) != place or not is_school_day(board, place, day) { return none }
  if is_in(@no_service, day) { return none }
  prices = @date_prices else return 0
  prices[done].get(day)
}

fn Errand.finish(self, board: Board, start: Day, day: Day, place: PlaceId, done: Int) -> Int? {
  if day - start >= @specialist.longest_tour or is_in(@busy, day) { return none }
  work = if day > start { @work_price(board, day, place, done) } else { none }
  var prices = List<Int?>()
  for chain in chains(board, place, day) {
    if work is some(price) and allows_work(board, chain) {
      prices.push(@travel(board, start, day, place, chain, done + 1).map(rest => price + rest))
    }

    // Only leaving town gets someone out of a school day. A flight out and back doesn't.
    if work is none or end_of(board, place, chain) != place {
      prices.push(@travel(board, start, day, place, chain, done))
    }
  }

  prices.filter_map(price => price).min()
}

// Returns the lowest price of taking `chain` and then finishing the errand.
fn Errand.travel(
  self,
  board: Board,
  start: Day,
  day: Day,
  place: PlaceId,
  chain: [FlightId],
  done: Int,
) -> Int? {
  is_mid_visit = 0 < done < @schools.size and @schools[done - 1] == @schools[done]
  if is_mid_visit and not chain.is_empty() { return none }
  to = end_of(board, place, chain)
  var rest = 0
  if to == @specialist.home {
    if done < @schools.size { return none }
  } else {
    if touches_free_date(board, to, day) { return none }
    bed = try vacancies(board, @others, to, day).map(id => board.lodgings[id].rate.units).min()
    rest = bed + try @finish(board, start, day + 1, to, done)
  }

  goal = @schools.get(done) else @specialist.home
  @specialist.allowance.units + price_of(board, day, chain, goal, @delay_dollars) + rest
}

// Returns the chance, in percent, that a flight is canceled.
fn risk_of(board: Board, flight: Flight, day: Day) -> Int {
  var worst = 0
  for place in [flight.from, flight.to] {
    spells = board.places[place].weather.filter(spell => is_in([spell.dates], day))
    worst = max(worst, spells.map(spell => Int(spell.risk)).max() else 5)
  }

  worst
}

// Returns whether someone who's at the gate of a canceled flight can still take `chain` that day.
pub fn is_left_after(board: Board, canceled: Flight, chain: [FlightId]) -> Bool {
  chain.all(id => board.flights[id].number != canceled.number)
    and (chain.is_empty() or board.flights[chain[0]].departs >= canceled.departs + 30)
}

// Where a day ends, and whether the specialist was still traveling after 23:30.
type Evening { place: PlaceId, is_late: Bool }

fn evening_after(board: Board, start: PlaceId, chain: [FlightId], free_from: Int = 0) -> Evening {
  minute = chain.last().map(last => Int(board.flights[last].arrives)) else free_from
  Evening { place: end_of(board, start, chain), is_late: minute > 23 * 60 + 30 }
}

// Returns the first date on which someone who can end `day` in any of these ways could be at
// `goal`.
fn soonest(board: Board, day: Day, evenings: [Evening], goal: PlaceId) -> Day? {
  var reached = Set.of(evenings), date = day
  while not reached.any(evening => evening.place == goal) {
    date += 1
    if board.flights.all(flight => flight.dates.last < date) { return none }
    for evening in reached.keys() {
      for chain in chains(board, evening.place, date) {
        if evening.is_late and chain.size > 0 and board.flights[chain[0]].departs < 30 { continue }
        reached.add(evening_after(board, evening.place, chain))
      }
    }
  }

  date
}

// Returns how many days later `goal` can be reached if a flight is canceled than if it flies.
fn days_delayed(board: Board, id: FlightId, day: Day, goal: PlaceId) -> Int {
  flight = board.flights[id]
  all = chains(board, flight.from, day)
  flown =
    all.filter(chain => chain.first() == id).map(chain => evening_after(board, flight.from, chain))
  left = all
    .filter(chain => is_left_after(board, flight, chain))
    .map(chain => evening_after(board, flight.from, chain, flight.departs))

  if_it_flies = soonest(board, day, flown, goal) else return 0
  if_canceled = soonest(board, day, left, goal) else return 14
  (if_canceled - if_it_flies).clamp(0, 14)
}

// Returns the cents by which a day's flights are compared, if a day's delay costs `delay_dollars`.
// The `goal` is the next school that the tour serves, or else home.
pub fn price_of(
  board: Board,
  day: Day,
  chain: [FlightId],
  goal: PlaceId,
  delay_dollars: Int,
) -> Int {
  fares = chain.sum(id => board.flights[id].fare.units)
  if delay_dollars == 0 { return fares }
  fares + chain.sum(id => {
    risk_of(board, board.flights[id], day) * days_delayed(board, id, day, goal) * delay_dollars
  })
}

// Returns the next school that a tour serves after `date`, or home if none is left.
pub fn goal_after(board: Board, tour: Tour, date: Day) -> PlaceId {
  tour.days.first_where(day => day.date > date and day.serves is not none)?.from
    else board.specialists[tour.specialist].home
}

// Returns the lowest price of any way from one place to another that day.
pub fn lowest_price(
  board: Board,
  day: Day,
  from: PlaceId,
  to: PlaceId,
  goal: PlaceId,
  is_after_work: Bool,
  delay_dollars: Int,
) -> Int? {
  chains(board, from, day)
    .filter(
      chain => end_of(board, from, chain) == to and (allows_work(board, chain) or not is_after_work)
    )
    .map(chain => price_of(board, day, chain, goal, delay_dollars))
    .min()
}
