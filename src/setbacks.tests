import random { Rng }
import ./board { SpecialistId }
import ./planner { Settings }
import ./worlds
import ./samples { Sample, outline, timetable_of, tour_to_ayr }

const out_and_back = "1,H,A,daily,10:00,11:00,100,SEPT,\n2,A,H,daily,17:00,18:00,100,SEPT,"

// Describes the recovery from each flight of Ann's tour from Monday the 6th to Wednesday the 8th.
fn recoveries(sample: Sample, is_bo_next: Bool = false) -> List<Text> {
  board = Sample { ..sample, owed: "A,speech,9,1" }.board()
  var tours: List<Tour> = [tour_to_ayr(board, 6, 8)]
  if is_bo_next { tours.push(tour_to_ayr(board, 8, 9, specialist: 1)) }
  outlook_for(Plan(board, tours, gap: 0), timetable_of(board)).setbacks[0].map(setback => {
    recovery = setback.recovery else return "no way home"
    harm = recovery.harm
    counts = "stranded {harm.stranded_nights}, lost {harm.days_lost}, late {harm.days_late}"
    "{outline(board, recovery.days)}; {counts}, ${harm.cents / 100}"
  })
}

test "with a daily flight, a cancellation costs a day" {
  expect recoveries(Sample {})
    == ["6 7:1 8*:2; stranded 0, lost 1, late 0, $100", "8 9:2; stranded 0, lost 0, late 1, $160"]
}

test "a later flight that day costs only its fare" {
  expect recoveries(Sample { flights: "{out_and_back}\n3,H,A,daily,15:00,16:00,120,SEPT," })[0]
    == "6:3 7* 8*:2; stranded 0, lost 0, late 0, $120"
}

test "with a weekly flight, the tour is off, or the specialist is a week late" {
  weekly = "1,H,A,Mon,10:00,11:00,100,SEPT,\n2,A,H,Wed,17:00,18:00,100,SEPT,"
  expect recoveries(Sample { flights: weekly }) == [
    "6 7 8; stranded 0, lost 2, late 0, $0",
    "8 9 10 11 12 13 14 15:2; stranded 0, lost 0, late 7, $520",
  ]
}

test "after the last flight of the timetable, there's no way home" {
  flights = "1,H,A,Mon,10:00,11:00,100,SEPT,\n2,A,H,Wed,17:00,18:00,100,2027-09-08,2027-09-08,"
  expect recoveries(Sample { flights })[1] == "no way home"
}

test "a way home is looked for until 60 days after the last date that a tour could end" {
  // School ends on October 1st, and Ann's longest tour is 10 days.
  days_after = each(60, 61)
  date = dates.date_text(samples.sept(31 + 10 + days_after))
  flights = """
    1,H,A,Mon,10:00,11:00,100,SEPT,
    2,A,H,Wed,17:00,18:00,100,2027-09-08,2027-09-08,
    3,A,H,daily,17:00,18:00,100,{date},{date},
    """

  expect (recoveries(Sample { flights })[1] == "no way home") == (days_after == 61)
}

test "a night is stranded if the next guest has the bed, or the date is kept free" {
  stranded = "8 9:2; stranded 1, lost 0, late 1, $110"
  both = Sample { specialists: "Ann,speech,H,10,2,10\nBo,speech,H,10,2,10" }
  expect recoveries(both, is_bo_next: true)[1] == stranded
  expect recoveries(Sample { calendars: "A,term,SEPT\nA,keep-free,2027-09-09,2027-09-09" })[1]
    == stranded
}

test "a specialist with no bed flies on to one, even if that's the slower way home" {
  sample = Sample {
    flights: "{out_and_back}\n3,A,B,Wed,18:00,19:00,30,SEPT,\n4,B,H,Fri,09:00,10:00,40,SEPT,",
    beds: "A,Inn,1,50,2027-09-06,2027-09-07\nB,Lodge,1,60,SEPT",
  }

  expect recoveries(sample)[1] == "8:3 9 10:4; stranded 0, lost 0, late 2, $210"
}

test "a recovery leaves time to change planes across midnight" {
  // In the first, it's the canceled flight that's late at night, and in the second a new one.
  (flights, recovery) = each(
    ("2,A,H,Wed,23:50,23:59,100,SEPT,\n3,A,H,daily,00:05,01:00,100,SEPT,", "8 9 10:3;"),
    (
      "2,A,H,Wed,17:00,18:00,100,SEPT,\n3,A,B,Wed,23:00,23:55,1,SEPT,\n4,B,H,daily,00:05,01:00,1,SEPT,",
      "8:3 9 10:4;",
    ),
  )
  found = recoveries(Sample { flights: "1,H,A,daily,10:00,11:00,100,SEPT,\n{flights}" })
  expect found[1].starts_with(recovery)
}

// The model: stranded nights, days lost, days late and cents, which matter in that order.
type Score = (Int, Int, Int, Int)

// `others` has one entry for each other specialist, with all the nights that they have a bed for.
type Case { board: Board, tour: Tour, others: List<Tour>, setback: Setback }
type Walk { place: PlaceId, has_flown: Bool = false, score: Score = (0, 0, 0, 0) }

// Returns where a day's flights leave the specialist, or none if they aren't allowed.
fn Case.take_day(self, walk: Walk, date: Day, chain: [FlightId]) -> Walk? {
  board = @board
  person = board.specialists[@tour.specialist]
  canceled = board.flights[@setback.flight]
  planned = @tour.days.first_where(day => day.date == date)
  var (stranded, lost, late, cents) = walk.score

  if date == @setback.date {
    if not worlds.is_left_after(board, canceled, chain) { return none }
  } else if planned?.serves is some(need) {
    if board.needs[need].place != walk.place or not worlds.allows_work(board, chain) { lost += 1 }
  }

  for id in chain {
    if not (planned?.flights.has(id) else false) { cents += board.flights[id].fare.units }
  }

  place = worlds.end_of(board, walk.place, chain)
  has_flown = walk.has_flown or place != walk.place
  if place != person.home {
    if date >= @tour.days[@tour.days.size - 1].date {
      late += 1
      cents += person.allowance.units
    }

    rate =
      worlds.vacancies(board, @others, place, date).map(id => board.lodgings[id].rate.units).min()
    if rate is some(price) and not worlds.touches_free_date(board, place, date) {
      if planned?.to != place { cents += price }
    } else {
      if has_flown { return none }
      stranded += 1
    }
  }

  Walk { place, has_flown, score: (stranded, lost, late, cents) }
}

// Tries every chain of flights on every day until the timetable ends.
fn Case.least_harm(self) -> Score? {
  var walks: List<Walk> = [Walk { place: @board.flights[@setback.flight].from }]
  for date in @setback.date..=samples.sept(30) {
    all = walks.flat_map(walk => {
      worlds.chains(@board, walk.place, date).filter_map(chain => @take_day(walk, date, chain))
    })

    walks = all.sorted_by(walk => (walk.place, walk.has_flown, walk.score))
    walks.dedup_by(walk => (walk.place, walk.has_flown))
  }

  home = @board.specialists[@tour.specialist].home
  walks.filter(walk => walk.place == home).map(walk => walk.score).min()
}

// A specialist keeps the tour's own bed if it's in that place, and otherwise gets the cheapest
// that's free. There's no bed only at home, or where none can be had.
fn Case.check_bed(self, day: TourDay) {
  free = worlds.vacancies(@board, @others, day.to, day.date)
  is_home = day.to == @board.specialists[@tour.specialist].home
  if is_home or free.is_empty() or worlds.touches_free_date(@board, day.to, day.date) {
    expect day.bed is none
  } else if @tour.days.first_where(own => own.date == day.date and own.to == day.to) is some(own) {
    expect day.bed == own.bed
  } else {
    expect day.bed is some(bed)
      and free.has(bed)
      and free.all(other => @board.lodgings[other].rate >= @board.lodgings[bed].rate)
  }
}

fn Case.check(self) {
  recovery = @setback.recovery else {
    expect @least_harm() is none
    return
  }

  harm = recovery.harm
  score = (harm.stranded_nights, harm.days_lost, harm.days_late, harm.cents)
  expect @least_harm() == score

  // The days that it lists can be flown, have beds, get home, and do the harm that it says.
  var walk = Walk { place: @board.flights[@setback.flight].from }
  for at, day in recovery.days {
    expect day.date == @setback.date + at
    expect worlds.chains(@board, walk.place, day.date).has(day.flights)
    expect day.from == walk.place
    walk = @take_day(walk, day.date, day.flights) else panic("the recovery breaks a rule")
    expect day.to == walk.place
    @check_bed(day)
  }

  expect walk.score == score and walk.place == @board.specialists[@tour.specialist].home
}

// Returns the nights that a specialist holds when the tour at `at` recovers: those of their tours,
// and of their own recovery if they were on the same leg and had a lower number.
fn nights_held(outlook: Outlook, who: SpecialistId, at: Int, canceled: Setback) -> Tour? {
  var days = List<TourDay>()
  for trip, tour in outlook.plan.tours {
    if tour.specialist != who { continue }
    days.extend(tour.days)
    if tour.number > outlook.plan.tours[at].number { continue }
    for setback in outlook.setbacks[trip] {
      if (setback.date, setback.flight) != (canceled.date, canceled.flight) { continue }
      days.extend(setback.recovery?.days else [])
    }
  }

  days.sort_by(day => (day.date, day.bed.map(bed => Int(bed)) else -1))
  days.dedup_by(day => (day.date, day.bed))
  if days.is_empty() { none } else { Tour { specialist: who, days } }
}

// The tours are given their numbers in any order, as they may be in a saved plan.
fn check_recoveries(board: Board, edit rng: Rng) {
  timetable = timetable_of(board)
  settings = Settings { gap: 2, delay_cost: 500, effort: 0 }
  var tours = copy planner.plan_year(board, timetable, settings).tours
  rng.shuffle(edit tours)
  for at, edit tour in tours { tour.number = at }
  plan = Plan(board, tours.sorted_by(tour => tour.first_day()), gap: 2)

  outlook = outlook_for(plan, timetable)
  for at, setbacks in outlook.setbacks {
    tour = plan.tours[at]
    expect setbacks.map(setback => setback.flight) == tour.days.flat_map(day => day.flights)
    for setback in setbacks {
      others = List
        .filled_by(board.specialists.size, who => SpecialistId.at(board.specialists, who))
        .filter(who => who != tour.specialist)
        .filter_map(who => nights_held(outlook, who, at, setback))
      Case { board, tour, others, setback }.check()
    }
  }
}

test "each recovery can be made, and none does less harm" (seed: u32) {
  var rng = random.new(seed)
  check_recoveries(worlds.random_board(seed, longest_tour: 7), edit rng)
}

// Three specialists are owed the same days in Ayr, and so tend to share their flights by way of
// Bay.
test "those who lose one flight take turns at the beds that are left" (seed: u32) {
  var rng = random.new(seed), flights = "", beds = "A,Hall,3,40,SEPT"
  for leg in [
    "1,H,B,*,09:00,10:00", "2,B,A,*,11:00,12:00", "3,A,B,*,16:00,17:00", "4,B,H,*,18:00,19:00",
  ] {
    days = rng.sample(dates.Weekday.all, rng.between(2, 7)).map(day => day.name).join(" ")
    flights.add("{leg.replace("*", days)},100,SEPT,\n")
  }

  for name in ["Lodge", "Cot"] {
    beds.add("\nB,{name},{rng.below(3)},{20 * rng.below(5)},SEPT")
  }

  sample = Sample {
    calendars: "*,term,2027-09-06,2027-09-24",
    flights,
    beds,
    specialists: "Ann,speech,H,9,0,10\nBo,reading,H,9,0,10\nCy,hearing,H,9,0,10",
    owed: "A,speech,3,3\nA,reading,3,3\nA,hearing,2,2",
  }

  check_recoveries(sample.board(), edit rng)
}
