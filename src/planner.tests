import ./board { Money }
import ./tours { Tour }
import ./saved { SavedTour }
import ./worlds { Errand }
import ./dates { Day, date_text }
import ./samples { Sample, outline, saved_tours, sept, timetable_of }

const delay_dollars = 1000

fn plan_for(board: Board, gap: DayCount, effort: Size) -> Plan {
  plan_year(board, timetable_of(board), Settings {
    gap,
    delay_cost: Money.units(100 * delay_dollars),
    effort,
  })
}

fn tours_for(sample: Sample, gap: DayCount = 3, effort: Size = 0) -> List<Text> {
  board = sample.board()
  plan_for(board, gap, effort).tours.map(tour => {
    "{board.specialists[tour.specialist].name} {outline(board, tour.days)}"
  })
}

const spokes = """
  1,H,A,daily,10:00,11:00,100,SEPT,
  2,A,H,daily,17:00,18:00,100,SEPT,
  3,H,B,daily,10:00,11:00,100,SEPT,
  4,B,H,daily,17:00,18:00,100,SEPT,
  """

test "puts repeat visits in the middle of their parts of the year" {
  expect tours_for(Sample { calendars: "A,term,2027-09-06,2027-09-24", owed: "A,speech,3,3" })
    == ["Ann 7:1 8*:2", "Ann 14:1 15*:2", "Ann 21:1 22*:2"]
}

test "joins two visits if that's cheaper, and not otherwise" {
  sample = Sample { owed: "B,speech,1,1\nA,speech,1,1", weather: "*,SEPT,0" }
  expect tours_for(Sample { ..sample, flights: "{spokes}\n5,A,B,daily,16:00,17:00,20,SEPT," })
    == ["Ann 5:1 6*:5 7*:4"]
  expect tours_for(Sample { ..sample, flights: "{spokes}\n5,A,B,daily,16:00,17:00,900,SEPT," })
    == ["Ann 5:3 6*:4", "Ann 9:1 10*:2"]
}

test "two specialists take turns in the only bed, and go together if there are two" {
  sample = Sample {
    specialists: "Ann,speech,H,10,2,10\nBo,reading,H,10,2,10",
    owed: "A,speech,2,1\nA,reading,2,1",
  }

  expect tours_for(sample) == ["Ann 5:1 6* 7*:2", "Bo 7:1 8* 9*:2"]
  expect tours_for(Sample { ..sample, beds: "A,Inn,2,50,SEPT" })
    == ["Ann 5:1 6* 7*:2", "Bo 5:1 6* 7*:2"]
}

test "colleagues share the travel" {
  tours = tours_for(Sample {
    specialists: "Ann,speech,H,10,2,10\nBo,speech,H,10,2,10",
    owed: "A,speech,4,4",
  })

  expect tours.map(tour => tour.cut(' ').0) == ["Ann", "Bo", "Ann", "Bo"]
}

test "a bed that's free only twice goes once to each service" {
  expect tours_for(Sample {
    beds: "A,Inn,1,50,2027-09-07,2027-09-07\nA,Inn,1,50,2027-09-27,2027-09-27",
    specialists: "Ann,speech,H,10,2,10\nBo,reading,H,10,2,10",
    owed: "A,speech,2,2\nA,reading,2,2",
  }) == ["Ann 7:1 8*:2", "Bo 27:1 28*:2"]
}

test "reworking doesn't give the whole shortage to the service that costs more" {
  sample = Sample {
    beds: "A,Inn,1,50,2027-09-07,2027-09-07\nA,Inn,1,50,2027-09-27,2027-09-27",
    specialists: "Ann,speech,H,10,2,10\nBo,reading,H,10,2,900",
    owed: "A,speech,2,2\nA,reading,2,2",
  }

  expect tours_for(sample, effort: 20).map(tour => tour.cut(' ').0).sorted() == ["Ann", "Bo"]
}

test "a visit that's made up is drawn to the middle of the stretch that has room" {
  // The second half of the term has no beds. The first visit leaves the 13th to October 1st, and of
  // the dates in there with a bed the night before, the 17th is nearest the middle.
  sample = Sample { beds: "A,Inn,1,50,2027-09-01,2027-09-16", owed: "A,speech,2,2" }
  expect tours_for(sample, gap: 0) == ["Ann 9:1 10*:2", "Ann 16:1 17*:2"]
}

test "a visit that misses its part of the year is made up in another" {
  expect tours_for(Sample { beds: "A,Inn,1,50,2027-09-19,2027-09-30", owed: "A,speech,2,2" })
    == ["Ann 19:1 20*:2", "Ann 23:1 24*:2"]
}

test "days with no room for a visit of their own go on another visit" {
  sample = Sample { beds: "A,Inn,1,50,2027-09-26,2027-09-30", owed: "A,speech,4,2" }
  expect tours_for(sample, gap: 21) == ["Ann 26:1 27* 28* 29* 30*:2"]
}

test "a visit that's too long for one tour is split" {
  tours = tours_for(Sample { specialists: "Ann,speech,H,4,0,10", owed: "A,speech,7,1" })
  expect tours.map(tour => tour.count("*")).sorted() == [2, 2, 3]
}

test "a visit isn't stretched around a colleague's" {
  // Ann could stay for the whole two weeks. Bo can only come for a Tuesday.
  sample = Sample {
    flights: """
      1,H,A,Sun,10:00,11:00,100,SEPT,
      2,A,H,Tue Fri,10:00,11:00,100,SEPT,
      3,B,A,Mon,10:00,11:00,100,SEPT,
      4,A,B,Tue,17:00,18:00,100,SEPT,
      """,
    calendars: "A,term,2027-09-06,2027-09-17",
    beds: "A,Inn,2,50,SEPT",
    specialists: "Ann,speech,H,19,2,10\nBo,speech,B,2,2,10",
    owed: "A,speech,8,2",
  }

  expect tours_for(sample, gap: 2) == ["Ann 5:1 6* 7* 8* 9* 10* 11 12 13 14:2", "Bo 13:3 14*:4"]
}

const across_midnight = """
  1,H,B,daily,22:50,23:55,100,SEPT,
  2,B,A,daily,00:05,01:00,100,SEPT,
  3,A,H,daily,17:00,18:00,100,SEPT,
  """

test "ten minutes across midnight is no time to change planes" {
  sample = Sample { flights: across_midnight, owed: "A,speech,1,1", weather: "*,SEPT,0" }
  expect tours_for(sample) == ["Ann 3:1 4 5:2 6*:3"]

  // A dearer flight that lands earlier, or leaves later, saves the day of waiting.
  (flight, tour) = each(
    ("4,H,B,daily,22:30,23:30,110,SEPT,", "Ann 4:4 5:2 6*:3"),
    ("4,B,A,daily,00:30,01:30,110,SEPT,", "Ann 4:1 5:4 6*:3"),
  )
  expect tours_for(Sample { ..sample, flights: "{across_midnight}\n{flight}" }) == [tour]
}

test "a tour doesn't leave ten minutes after the last one lands" {
  sample = Sample {
    flights: "1,H,A,daily,00:05,01:00,100,SEPT,\n2,A,H,daily,22:50,23:55,100,SEPT,",
    calendars: "A,term,2027-09-06,2027-09-06\nA,term,2027-09-08,2027-09-08",
    specialists: "Ann,speech,H,2,0,10",
    owed: "A,speech,2,2",
  }

  expect tours_for(sample, gap: 0) == ["Ann 5:1 6*:2"]
}

test "a flight near midnight takes a day's rest between tours, whichever is booked first" {
  (lands, leaves, count) = each(("23:31", "10:00", 1), ("18:00", "00:29", 1), ("23:30", "00:30", 2))

  // Ayr's tour comes first in the year. It's booked second if its term ends later than Bay's.
  term_end = each("2027-09-06", "2027-09-10")
  sample = Sample {
    flights: """
      1,H,A,daily,10:00,11:00,100,SEPT,
      2,A,H,daily,17:00,{lands},100,SEPT,
      3,H,B,daily,{leaves},11:00,100,SEPT,
      4,B,H,daily,17:00,18:00,100,SEPT,
      """,
    calendars: "A,term,2027-09-06,{term_end}\nB,term,2027-09-08,2027-09-08",
    beds: "A,Inn,1,50,2027-09-05,2027-09-05\nB,Lodge,1,60,SEPT",
    specialists: "Ann,speech,H,2,0,10",
    owed: "A,speech,1,1\nB,speech,1,1",
  }

  expect tours_for(sample, effort: each(0, 5)).size == count
}

test "a visit makes way if it took the only dates another could have" {
  sample = Sample {
    flights: spokes,
    beds: "A,Inn,1,50,SEPT\nB,Lodge,1,50,2027-09-05,2027-09-05",
    owed: "A,speech,1,1\nB,speech,1,1",
  }

  expect tours_for(sample, effort: each(0, 20)) == ["Ann 5:3 6*:4", "Ann 9:1 10*:2"]
}

test "a tour that fills the term is cut down to take in a school with nothing" {
  sample = Sample {
    calendars: "*,term,2027-09-06,2027-09-10",
    flights: "{spokes}\n5,A,B,daily,16:00,17:00,20,SEPT,",
    specialists: "Ann,speech,H,6,9,10",
    owed: "A,speech,5,1\nB,speech,5,1",
  }

  expect tours_for(sample) == ["Ann 5:1 6* 7* 8*:5 9* 10*:4"]
}

test "a long trip takes the place of two tours, which are booked again after it" {
  // Bay is booked last, since its term ends last, but it can only be reached for the 8th.
  sample = Sample {
    places: "H,Hub\nA,Ayr\nB,Bay\nC,Cove",
    calendars: "*,term,2027-09-06,2027-09-24\nB,term,2027-09-08,2027-09-08\nB,term,2027-11-01,2027-11-01",
    flights: """
      {Sample {}.flights}
      3,H,B,Tue,10:00,11:00,100,SEPT,
      4,B,H,Wed,10:00,11:00,100,SEPT,
      5,H,C,daily,10:00,11:00,100,SEPT,
      6,C,H,daily,17:00,18:00,100,SEPT,
      """,
    beds: "{Sample {}.beds}\nC,Cot,1,5,SEPT",
    owed: "A,speech,1,1\nB,speech,1,1\nC,speech,1,1",
  }

  tours = tours_for(sample)
  expect tours.size == 3 and tours[0] == "Ann 7:3 8* 9 10 11 12 13 14 15:4"
}

test "a visit moves out of another's way, but no further than it has to" {
  // The only beds after the 10th are for the 20th, and the first visit would rather be on the 10th.
  sample = Sample {
    calendars: "A,term,2027-09-06,2027-09-30",
    beds: "A,Inn,1,50,2027-09-01,2027-09-09\nA,Inn,1,50,2027-09-19,2027-09-19",
    specialists: "Ann,speech,H,2,2,10",
    owed: "A,speech,2,2",
  }

  expect tours_for(sample, gap: 11) == ["Ann 7:1 8*:2", "Ann 19:1 20*:2"]
}

// Keeps what it can of the `saved` tours, and plans the rest of the year around them.
fn replan(board: Board, saved: [SavedTour], from: Day, gap: DayCount, effort: Size) -> Plan {
  stays = kept.keep(board, "plan.csv", saved, from, gap)
  plan_year(board, timetable_of(board), Settings { gap, delay_cost: 0, effort, from }, stays)
}

// Replans from a day of September around a saved plan's rows, and describes the tours to come.
fn replanned(sample: Sample, from: Int, rows: Str, gap: DayCount = 0) -> List<Text> {
  board = sample.board()
  replan(board, saved_tours(board, rows), sept(from), gap, effort: each(0, 3)).tours.map(tour => {
    "{tour.number} {board.specialists[tour.specialist].name} {outline(board, tour.days)}"
  })
}

test "a new tour leaves history its rest, its bed and its gap" {
  // The beds allow service on the 7th, or at a far higher price on the 14th.
  sample = Sample {
    beds: "A,Inn,1,50,2027-09-06,2027-09-06\nA,Inn,1,90000,2027-09-13,2027-09-13",
    specialists: "Ann,speech,H,10,2,10\nBo,reading,H,10,2,10",
    owed: "A,speech,2,2",
  }

  (row, gap, tour) = each(
    ("5,Ann,@03,allowance,,,,5", 5, "6 Ann 6:1 7*:2"),
    ("5,Ann,@04,allowance,,,,5", 5, "6 Ann 13:1 14*:2"),
    ("5,Ann,@03,allowance,,,,5", 6, "6 Ann 13:1 14*:2"),
    ("4,Bo,@01,night,A,,Inn,5\n4,Bo,@06,night,A,,Inn,5", 5, "6 Ann 13:1 14*:2"),
  )
  expect replanned(sample, 5, "5,Ann,@01,service,A,,speech,\n{row}", gap) == [tour]
}

test "a tour that stays gives its spare day, and a new tour only what's still owed" {
  rows = """
    3,Ann,@20,flight,H,A,1,5
    3,Ann,@20,night,A,,Inn,5
    3,Ann,@21,service,A,,speech,
    3,Ann,@21,night,A,,Inn,5
    3,Ann,@22,flight,A,H,2,5
    """

  sample = Sample { calendars: "A,term,2027-09-21,2027-09-22" }
  expect replanned(sample, 1, rows) == ["3 Ann 20:1 21* 22*:2"]
  calendars = "{sample.calendars}\nA,term,2027-09-07,2027-09-07"
  expect replanned(Sample { calendars }, 1, rows) == ["3 Ann 20:1 21* 22*:2"]
  expect replanned(Sample { calendars, owed: "A,speech,3,1" }, 1, rows)
    == ["4 Ann 6:1 7*:2", "3 Ann 20:1 21* 22*:2"]
}

test "a tour that stays isn't moved, even to make room for its school's other visit" {
  rows = "3,Ann,@14,flight,H,A,1,5\n3,Ann,@14,night,A,,Inn,5\n3,Ann,@15,service,A,,speech,\n3,Ann,@15,flight,A,H,2,5"
  expect replanned(Sample { owed: "A,speech,2,2" }, 1, rows, gap: 21) == ["3 Ann 14:1 15*:2"]
}

test "a last visit is drawn away from history, but comes nearer if it has to" {
  // Of the 19 school days after the 6th, 6 are left clear, and the 23rd is amid the other 13.
  (last_night, tour) = each(("30", "2 Ann 22:1 23*:2"), ("09", "2 Ann 9:1 10*:2"))
  sample = Sample { beds: "A,Inn,1,50,2027-09-01,2027-09-{last_night}", owed: "A,speech,2,2" }
  expect replanned(sample, 7, "1,Ann,@06,service,A,,speech,") == [tour]
}

test "what's still owed is given in the visits that are left, and in one at least" {
  (owed, lengths) =
    each<(Text, List<Int>)>(("7,3", [3, 3]), ("7,2", [6]), ("7,1", [6]), ("1,1", []))
  tours = replanned(Sample { owed: "A,speech,{owed}" }, 7, "1,Ann,@06,service,A,,speech,")
  expect tours.map(tour => tour.count("*")) == lengths
}

// Follows a specialist through a tour by the model's rules. `others` are the rest of the plan.
fn check_tour(board: Board, tour: Tour, others: [Tour], gap: Int) {
  person = board.specialists[tour.specialist]
  var place = person.home
  for at, day in tour.days {
    expect day.date == tour.days[0].date + at and at < person.longest_tour
    expect worlds.chains(board, place, day.date).has(day.flights)
    for other in others {
      for near in other.days {
        distance = (near.date - day.date).abs()
        if other.specialist == tour.specialist { expect distance > person.rest_days }
        if day.serves is not none and near.serves == day.serves { expect distance > gap }
      }
    }

    if day.serves is some(need) {
      expect board.needs[need].place == place and board.needs[need].service == person.service
      expect at > 0 and worlds.is_school_day(board, place, day.date)
      expect worlds.allows_work(board, day.flights)
    }

    // No other way to the same place has a lower price, with the weather in it.
    to = worlds.end_of(board, place, day.flights)
    goal = worlds.goal_after(board, tour, day.date)
    works = day.serves is not none
    expect worlds.lowest_price(board, day.date, place, to, goal, works, delay_dollars)
      == worlds.price_of(board, day.date, day.flights, goal, delay_dollars)

    place = to
    expect (place == person.home) == (at == tour.days.size - 1)
    if place != person.home {
      expect day.bed is some(bed) and worlds.vacancies(board, others, place, day.date).has(bed)
      expect not worlds.touches_free_date(board, place, day.date)
    }
  }
}

// Expects that no specialist could give the school even one more day, on a tour of its own.
fn check_no_room(plan: Plan, need: NeedId, gap: Int) {
  owed = plan.board.needs[need]
  around = plan.tours.flat_map(tour => tour.days).filter(day => day.serves == need)
  no_service = around.map(day => Span { first: day.date - gap, last: day.date + gap })
  for id: SpecialistId, specialist in plan.board.specialists {
    if specialist.service != owed.service { continue }
    rest = specialist.rest_days
    busy = plan.tours
      .filter(tour => tour.specialist == id)
      .flat_map(tour => tour.days.map(day => Span {
        first: day.date - rest,
        last: day.date + rest,
      }))

    errand = Errand { specialist, schools: [owed.place], others: plan.tours, busy, no_service }
    expect errand.cheapest(plan.board) is none
  }
}

test "a plan keeps the rules, and is short only where no tour can be added" (seed: u32, gap: Gap) {
  board = worlds.random_board(seed, longest_tour: 6)
  plan = plan_for(board, gap, effort: each(0, 3))
  for at, tour in plan.tours {
    check_tour(board, tour, plan.tours[..at] + plan.tours[at + 1..], gap)
  }

  for id: NeedId, need in board.needs {
    served = plan.tours.flat_map(tour => tour.days).count(day => day.serves == id)
    expect served <= need.days and plan.days_short(id) == need.days - served
    if served < need.days { check_no_room(plan, id, gap) }
  }
}

type Gap = Int where 0 <= it <= 6

// Three schools share two specialists for three weeks, which is seldom enough. Each is owed each
// service by this `chance`.
fn crowded_board(edit rng: Rng, chance: F64) -> Board {
  var sample = Sample {
    places: "H,Hub\nA,Ayr\nB,Bay\nC,Cove",
    calendars: "*,term,2027-09-06,2027-09-24",
    flights: "",
    beds: "",
    specialists: "Ann,speech,H,6,{rng.below(9)},10\nBo,{if rng.chance(0.7) { "reading" } else { "speech" }},H,5,{rng.below(9)},10",
    owed: "",
  }

  for code in ["A", "B", "C"] {
    shut = sept(4 + rng.below(20))
    sample.calendars.add("\n{code},closed,{date_text(shut)},{date_text(shut + rng.below(12))}")
    for leg in ["Out{code},H,{code},*,09:00,10:00", "Back{code},{code},H,*,17:00,18:00"] {
      days = rng.sample(dates.Weekday.all, rng.between(1, 7)).map(day => day.name).join(" ")
      sample.flights.add("{leg.replace("*", days)},{100 * rng.below(9)},SEPT,\n")
    }

    sample.beds.add("{code},Inn,1,50,SEPT\n")
    for service in ["speech", "reading"] {
      days = if rng.chance(chance) { rng.between(1, 10) } else { 0 }
      sample.owed.add("{code},{service},{days},{min(days, rng.between(1, 3))}\n")
    }
  }

  sample.board()
}

fn some_board(edit rng: Rng) -> Board {
  if rng.chance(0.7) {
    crowded_board(edit rng, if rng.chance(0.5) { 0.9 } else { 0.3 })
  } else {
    worlds.random_board(u32(rng.below(1_000_000)), longest_tour: 6)
  }
}

fn needs_served(tours: [Tour]) -> Set<NeedId> {
  Set.of(tours.flat_map(tour => tour.days.filter_map(day => day.serves)))
}

test "no school gets nothing for want of tours that the others could do without" (
  seed: u32,
  gap: Gap,
) {
  var rng = random.new(seed)
  board = some_board(edit rng)
  plan = plan_for(board, gap, effort: rng.below(4))
  served = needs_served(plan.tours)
  expect served.size >= needs_served(plan_for(board, gap, effort: 0).tours).size

  var tours = copy plan.tours
  rng.shuffle(edit tours)
  for at in reverse 0..tours.size {
    if needs_served(tours[..at] + tours[at + 1..]) == served { _ = tours.remove(at) }
  }

  for need: NeedId, _ in board.needs {
    if not served.has(need) { check_no_room(Plan(board, tours, gap), need, gap) }
  }
}

// Expects that on no dates could the tour at `at` give a school one more day, and the rest theirs.
fn check_no_longer_stay(plan: Plan, at: Int, need: NeedId) {
  tour = plan.tours[at]
  others = plan.tours[..at] + plan.tours[at + 1..]
  specialist = plan.board.specialists[tour.specialist]
  var needs = tour.days.filter_map(day => day.serves)
  needs.insert(needs.find(need) else panic("the tour serves it"), need)
  errand = Errand {
    specialist,
    schools: needs.map(each_need => plan.board.needs[each_need].place),
    others,
    busy: others.filter(other => other.specialist == tour.specialist).map(other => Span {
      first: other.first_day() - specialist.rest_days,
      last: other.last_day() + specialist.rest_days,
    }),
    date_prices: needs.map(each_need => {
      given = others.flat_map(other => other.days).filter(day => day.serves == each_need)
      clear = List
        .filled_by(30, day => sept(day))
        .filter(date => given.all(day => (day.date - date).abs() > plan.gap))
      Map.of(clear, date => (date, 0))
    }),
  }

  expect errand.cheapest(plan.board) is none
}

// Returns how many plans it tried, each with one tour of a school that's short on other dates.
fn check_no_move_helps(seed: u32, gap: Gap) -> Int {
  var rng = random.new(seed), tried = 0
  board = some_board(edit rng)
  plan = plan_for(board, 2 * gap, effort: rng.below(3))
  for at, tour in plan.tours {
    short = needs_served([tour]).filter(need => plan.days_short(need) > 0)
    for need in short { check_no_longer_stay(plan, at, need) }
    for shift in -21..=21 {
      var tours = copy plan.tours
      for edit day in tours[at].days { day.date += shift }
      moved = Plan(board, tours, 2 * gap) catch _ { continue }
      for need in short { check_no_room(moved, need, 2 * gap) }
      tried += Int(shift != 0 and short.size > 0)
    }
  }

  tried
}

test "no school is short for want of moving one of its tours" (seed: u32, gap: Gap) {
  _ = check_no_move_helps(seed, gap)
}

test "those boards often have such a tour that could move, so the test isn't idle" {
  expect List.filled_by(200, seed => u32(seed)).count(seed => check_no_move_helps(seed, 5) > 0)
    >= 20
}

// Returns the most schools that can each have a week of their own, of those on which they're open.
fn most_served(open_weeks: [List<Int>], taken: [Int]) -> Int {
  weeks = open_weeks.first() else return 0
  var most = most_served(open_weeks[1..], taken)
  for week in weeks {
    if not taken.has(week) {
      most = max(most, 1 + most_served(open_weeks[1..], taken + [week]))
    }
  }

  most
}

// Each tour takes one of four weeks, and serves one school. History has served the first few.
test "where a tour takes a week, as many schools get one as possibly could" (seed: u32) {
  var rng = random.new(seed), open_weeks = List<List<Int>>(), history = ""
  var sample = Sample {
    places: "H,Hub",
    calendars: "H,term,SEPT",
    flights: "",
    beds: "",
    specialists: "Ann,speech,H,6,0,10",
    owed: "",
  }

  served_already = rng.below(3)
  for at in 0..served_already + rng.between(2, 5) {
    weeks = rng.sample([0, 1, 2, 3], rng.between(1, 3))
    for week in weeks {
      sample.calendars.add(
        "\nS{at},term,{date_text(sept(6 + 7 * week))},{date_text(sept(10 + 7 * week))}"
      )
    }

    sample.places.add("\nS{at},School {at}")
    sample.flights.add("Out{at},H,S{at},Sun,09:00,10:00,{100 * rng.below(9)},YEAR,\n")
    sample.flights.add("Back{at},S{at},H,Fri,17:00,18:00,100,YEAR,\n")
    sample.beds.add("S{at},Inn,1,50,YEAR\n")
    sample.owed.add("S{at},speech,{rng.between(3, 15)},{rng.between(1, 3)}\n")
    if at < served_already {
      history.add("1,Ann,@01,service,S{at},,speech,\n")
    } else {
      open_weeks.push(weeks)
    }
  }

  board = sample.board()
  plan = replan(board, saved_tours(board, history), sept(2), gap: 0, effort: rng.below(4))
  expect needs_served(plan.tours).count(need => Int(need) >= served_already)
    == most_served(open_weeks, [])
}

// Ayr has a long term with breaks in it, and a flight and a bed on every date. So only the calendar
// stands between a visit and the middle of its part of the year.
fn roomy_board(edit rng: Rng, days: Int, visit_count: Int) -> Board {
  var calendars = "A,term,2027-09-06,{date_text(sept(210 + rng.below(90)))}"
  for kind in ["closed", "closed", "closed", "keep-free"] {
    first = sept(rng.below(280))
    calendars.add("\nA,{kind},{date_text(first)},{date_text(first + rng.below(14))}")
  }

  Sample {
    calendars,
    flights: "1,H,A,daily,10:00,11:00,100,YEAR,\n2,A,H,daily,17:00,18:00,100,YEAR,",
    beds: "A,Inn,1,50,YEAR",
    owed: "A,speech,{days},{visit_count}",
  }.board()
}

// Divides Ayr's open dates into `count` equal parts.
fn parts_of_the_year(board: Board, count: Int) -> List<List<Day>> {
  ayr = board.needs[0].place
  open = List.filled_by(330, at => sept(at)).filter(day => {
    worlds.is_school_day(board, ayr, day) and not worlds.is_kept_free(board, ayr, day)
  })

  List.filled_by(count, at => copy open[open.size * at / count..open.size * (at + 1) / count])
}

test "where there's room, each visit is in its own part of the year, and a single day is in the middle" (
  seed: u32,
) {
  var rng = random.new(seed)
  count = 2 + rng.below(4)
  days = count + each(0, 1) * (1 + rng.below(2 * count))
  board = roomy_board(edit rng, days, count)
  parts = parts_of_the_year(board, count)
  ayr = board.needs[0].place
  tours = plan_for(board, gap: 0, effort: rng.below(3)).tours
  expect tours.size == count
  for at, tour in tours {
    part = parts[at]
    served = tour.days.filter(day => day.serves is not none).map(day => day.date)
    expect served.all(day => part.has(day))
    expect days / count <= served.size <= days.ceil_div(count)
    if days == count {
      possible = part.filter(day => not worlds.touches_free_date(board, ayr, day - 1))
      expect possible.all(day => off_middle(part, served[0]) <= off_middle(part, day))
    }
  }
}

test "where there's room, a visit that's deleted from a plan is made again in its own part of the year" (
  seed: u32,
) {
  var rng = random.new(seed)
  count = 2 + rng.below(4)
  board = roomy_board(edit rng, count * (1 + rng.below(3)), count)
  parts = parts_of_the_year(board, count)

  // The tours before `first` are history. That one is deleted, and so are some of those after it.
  tours = plan_for(board, gap: 0, effort: 0).tours
  first = rng.below(count)
  from = if first == 0 { sept(1) } else { tours[first - 1].last_day() }
  left = tours[..first] + tours[first + 1..].filter(_ => rng.chance(0.5))
  saved = left.map(tour => SavedTour.of(board, tour))
  plan = replan(board, saved, from, gap: 0, effort: rng.below(3))

  expect plan.is_complete() and plan.footprints().size == count
  for at, tour in plan.footprints() { expect tour.service.all(day => parts[at].has(day.date)) }
}

fn off_middle(part: [Day], day: Day) -> Int { (2 * day - part[0] - part[part.size - 1]).abs() }

// A plane calls at Ayr every Monday morning, so a stay of one week gives it four days. The other
// schools have flights every day, and are each owed nine days in three visits.
fn weekly_board(days: Int, visit_count: Int, other_schools: Int, longest_tour: Int = 12) -> Board {
  var sample = Sample {
    calendars: "*,term,2027-08-23,2027-12-17\n*,term,2028-01-03,2028-06-02",
    flights: "1,H,A,Mon,10:00,11:00,100,YEAR,\n1,A,H,Mon,11:30,12:30,100,YEAR,",
    beds: "A,Inn,1,50,YEAR",
    specialists: "Ann,speech,H,{longest_tour},3,100",
    owed: "A,speech,{days},{visit_count}",
  }

  for at in 0..other_schools {
    sample.places.add("\nS{at},School {at}")
    sample.flights.add("\nOut{at},H,S{at},daily,10:00,11:00,100,YEAR,")
    sample.flights.add("\nBack{at},S{at},H,daily,17:00,18:00,100,YEAR,")
    sample.beds.add("\nS{at},Inn,1,50,YEAR")
    sample.owed.add("\nS{at},speech,9,3")
  }

  sample.board()
}

test "a school whose visits are too long for a tour still gets all its days" {
  expect plan_for(weekly_board(30, 3, other_schools: 0), gap: 21, effort: 5).is_complete()
}

test "a school whose visits are too long for a tour doesn't bear the whole shortage" {
  plan = plan_for(weekly_board(15, 3, other_schools: 12), gap: 21, effort: 1)
  expect plan.days_short(NeedId.at(plan.board.needs, 0)) <= 4
}

test "a school gets its days in even visits, and in no more than it's owed or needs" (seed: u32) {
  var rng = random.new(seed)
  days = rng.between(4, 32)
  visit_count = rng.between(1, 4)
  longest_tour = rng.between(8, 21)
  plan = plan_for(weekly_board(days, visit_count, 0, longest_tour), gap: 21, effort: rng.below(2))

  // A stay is a whole number of weeks, and its first Monday goes on getting there.
  longest_stay = 5 * ((longest_tour - 1) / 7) - 1
  lengths = plan.tours.map(tour => tour.days.count(day => day.serves is not none))
  expect lengths.sum() == days
  expect lengths.size == max(visit_count, days.ceil_div(longest_stay))
  expect lengths.all(length => days / lengths.size <= length <= days.ceil_div(lengths.size))
}

test "however its visits are divided, a school's share is within a visit of the others'" {
  days = each(8, 15, 22)
  plan = plan_for(weekly_board(days, each(1, 2, 4), other_schools: 12), gap: 21, effort: 0)
  short = List.filled_by(13, at => plan.days_short(NeedId.at(plan.board.needs, at)))
  expect short[1..].any(other => (short[0] - 4) * 9 <= other * days)
}
