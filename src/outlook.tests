// The checks guard every recovery, so each is shown recoveries that it has to refuse.
import ./board { NeedId, PlaceId }
import ./samples { Sample, history_before, outline, sept, timetable_of, tour_to_ayr }
import ./setbacks { outlook_for }

const flights = """
  1,H,A,daily,10:00,11:00,100,SEPT,
  2,A,H,daily,17:00,18:00,100,SEPT,
  """

const usual = Sample { flights, owed: "A,speech,9,1" }

// Ann's tour is from Monday the 6th to Wednesday the 8th, and Bo's from the 8th to the 9th.
fn plan_on(sample: Sample) -> Plan {
  board = sample.board()
  var tours: List<Tour> = [tour_to_ayr(board, 6, 8)]
  if board.specialists.size > 1 { tours.push(tour_to_ayr(board, 8, 9, specialist: 1)) }
  Plan(board, tours, gap: 0)
}

fn setbacks_on(sample: Sample) -> List<List<Setback>> {
  plan = plan_on(sample)
  outlook_for(plan, timetable_of(plan.board)).setbacks
}

fn flaw(sample: Sample, setbacks: [List<Setback>]) -> Flaw? {
  plan = plan_on(sample)
  _ = Outlook(plan, setbacks) catch found { return found }
  none
}

// Judges the recoveries that were found on one board against another.
fn flaw_on(sample: Sample, found_on: Sample = usual) -> Flaw? {
  flaw(sample, setbacks_on(found_on))
}

// Changes the recovery from Ann's flight out, which is 0, or her flight back, which is 1.
fn flaw_after(flight: Int, change: fn(edit Recovery, Board)) -> Flaw? {
  var setbacks = setbacks_on(usual)
  edit recovery = setbacks[0][flight].recovery else panic("the flights are daily")
  change(edit recovery, usual.board())
  flaw(usual, setbacks)
}

test "the recoveries that these tests change are sound" {
  board = usual.board()
  expect setbacks_on(usual)[0].map(setback => outline(board, setback.recovery?.days else []))
    == ["6 7:1 8*:2", "8 9:2"]
  expect flaw_on(usual) is none
}

test "each flight of each tour is listed once" {
  [out, back] = setbacks_on(usual)[0] else panic("the tour has two flights")
  expect flaw(usual, []) == :flights_not_listed
  listed: List<Setback> = each(
    [out],
    [out, out],
    [out, back, back],
    [out, Setback { ..back, date: sept(9) }],
    [out, Setback { ..back, flight: out.flight }],
  )
  expect flaw(usual, [listed]) == :flights_not_listed
}

test "a recovery is one unbroken trip from the gate to home" {
  at = each(0..3)
  expect flaw_after(0, (edit recovery, _) => { _ = recovery.days.remove(at) }) == :not_a_way_home
  expect flaw_after(0, (edit recovery, _) => recovery.days.truncate(at)) == :not_a_way_home
  expect flaw_after(0, (edit recovery, board) => {
    recovery.days[at].from = PlaceId.at(board.places, 2)
  }) == :not_a_way_home
}

test "its flights have to run" {
  expect flaw_on(Sample { ..usual, flights: "{flights}2027-09-09" }) == :flight_does_not_run
  expect flaw_after(1, (edit recovery, _) => recovery.days[1].flights.clear())
    == :flight_does_not_run
}

fn with_later_flight(number: Str, departs: Str) -> Sample {
  by_way_of_bay = "{number},H,B,daily,{departs},11:00,50,SEPT,\n4,B,A,daily,11:30,12:00,50,SEPT,"
  Sample { ..usual, flights: "{flights}\n{by_way_of_bay}" }
}

test "it can't use the canceled plane, or one that leaves too soon" {
  found_on = with_later_flight("3", "10:30")
  expect flaw_on(with_later_flight("3", "10:29"), found_on) == :flight_cannot_be_caught
  expect flaw_on(with_later_flight("1", "10:30"), found_on) == :flight_cannot_be_caught
}

fn with_late_flight(departs: Str) -> Sample {
  back = "2,A,H,daily,{departs},23:59,100,SEPT,\n3,A,H,daily,00:00,01:00,1,SEPT,"
  Sample { ..usual, flights: "1,H,A,daily,10:00,11:00,100,SEPT,\n{back}" }
}

test "it can't use a plane that leaves too soon after midnight" {
  expect flaw_on(with_late_flight("23:31"), with_late_flight("23:30")) == :flight_cannot_be_caught
}

const with_bo = Sample { ..usual, specialists: "Ann,speech,H,10,2,10\nBo,speech,H,10,2,10" }

test "a bed has to be there, open, free and welcome" {
  expect flaw_after(1, (edit recovery, board) => {
    recovery.days[0].bed = LodgingId.at(board.lodgings, 1)
  }) == :no_bed

  expect flaw_on(Sample { ..usual, beds: "A,Inn,1,50,2027-09-01,2027-09-07" }) == :no_bed
  expect flaw_on(with_bo, found_on: Sample { ..with_bo, beds: "A,Inn,2,50,SEPT" }) == :no_bed
  expect flaw_on(Sample { ..usual, calendars: "A,term,SEPT\nA,keep-free,2027-09-09,2027-09-09" })
    == :no_bed
}

test "nobody is stranded beside a free bed, or is given one at home" {
  expect flaw_on(Sample { ..with_bo, beds: "A,Inn,2,50,SEPT" }, found_on: with_bo) == :no_bed
  expect flaw_after(0, (edit recovery, _) => { recovery.days[0].bed = recovery.days[1].bed })
    == :no_bed
}

// Ann and Bo are both to fly home on the 8th, and Ayr has this many beds left from that night on.
fn sharing_a_flight(beds_left: Int, numbers: (Int, Int)) -> Plan {
  board = Sample {
    ..with_bo,
    beds: "A,Inn,2,50,2027-09-01,2027-09-07\nA,Inn,{beds_left},50,2027-09-08,2027-09-30",
  }.board()

  var bo = Tour { ..tour_to_ayr(board, 6, 8, specialist: 1), number: numbers.1 }
  for edit day in bo.days { day.serves = none }
  Plan(board, [Tour { ..tour_to_ayr(board, 6, 8), number: numbers.0 }, bo], gap: 0)
}

test "the last bed goes to one of those who lose a flight, and to the lower tour number" {
  plan = sharing_a_flight(1, (1, 2))
  timetable = timetable_of(plan.board)
  both_have_it = outlook_for(sharing_a_flight(2, (1, 2)), timetable).setbacks
  expect Outlook(plan, both_have_it) fails :too_many_guests
  bo_has_it = outlook_for(sharing_a_flight(1, (2, 1)), timetable).setbacks
  expect Outlook(plan, bo_has_it) fails :no_bed
}

test "a recovery leaves history its bed" {
  board = with_bo.board()
  history = history_before(board, 6, "1,Bo,@01,flight,H,A,1,5\n1,Bo,@08,night,A,,Inn,5")
  plan = Plan(board, [tour_to_ayr(board, 6, 8)], gap: 0, history: history)
  expect outlook_for(plan, timetable_of(board)).setbacks[0][1].recovery?.harm.stranded_nights == 1
  expect Outlook(plan, setbacks_on(usual)) fails :no_bed
}

test "nobody is flown to a night with no bed" {
  sample = Sample {
    ..usual,
    flights: "{flights}\n3,A,B,Wed,18:00,19:00,30,SEPT,\n4,B,H,Fri,09:00,10:00,40,SEPT,",
    beds: "A,Inn,1,50,2027-09-06,2027-09-07\nB,Lodge,1,0,SEPT",
  }

  var setbacks = setbacks_on(sample)
  edit recovery = setbacks[0][1].recovery else panic("there's a way home through Bay")
  for edit day in recovery.days { day.bed = none }
  expect flaw(Sample { ..sample, beds: "A,Inn,1,50,2027-09-06,2027-09-07" }, setbacks) == :no_bed
}

test "service is given only where and when it was booked" {
  // These are the day of the cancellation, a day that begins at home, and one after the tour.
  (flight, at) = each((1, 0), (0, 1), (1, 1))
  expect flaw_after(flight, (edit recovery, board) => {
    recovery.days[at].serves = NeedId.at(board.needs, 0)
  }) == :service_does_not_count
}

test "each figure has to be what the days add up to" {
  expect flaw_after(each(0, 1), (edit recovery, _) => {
    edit harm = recovery.harm
    change = each(-1, 1)
    match each(0..5) {
      0 => harm.stranded_nights += change
      1 => harm.days_lost += change
      2 => harm.days_late += change
      3 => harm.cents += change
      else => harm.nights_away += change
    }
  }) == :harm_misstated
}
