// How a replanning makes up lost days on the spare days of kept tours.
import server/scenarios { CommandResult, read_file, run_command, write_file }
import ./commands { with_sample }
import ./samples { Sample, kimmirut, plan_file }

// The plane only comes on Mondays and leaves on Fridays, so a short visit has days to spare.
const weekly = Sample {
  ..kimmirut,
  flights: """
    N1,YFB,YLC,Mon,09:00,09:45,310,YEAR,
    N2,YLC,YFB,Fri,10:10,10:55,310,YEAR,
    """,
  beds: "YLC,Hotel,1,295,YEAR",
}

// Returns the rows of a tour on those planes, with service on the `worked` days of the month.
fn week(tour: Int, month: Str, monday: Int, worked: [Int]) -> Text {
  start = "{tour},Leah,{month}-"
  var rows = "{start}{monday.zero_pad(2)},flight,Iqaluit,Kimmirut,N1,310.00\n"
  for day in monday..monday + 4 {
    if worked.has(day) {
      rows.add("{start}{day.zero_pad(2)},service,Kimmirut,,speech,\n")
    }

    rows.add("{start}{day.zero_pad(2)},night,Kimmirut,,Hotel,295.00\n")
  }

  friday = "{start}{(monday + 4).zero_pad(2)}"
  "{rows}{friday},flight,Kimmirut,Iqaluit,N2,310.00\n{friday},allowance,,,,825.00\n"
}

test "history gains nothing, and its shortage names --from once school is over" with scenarios {
  (from, reason) = each(
    (
      "2027-10-06",
      "no room was found around the flights, the beds, the calendar, the other tours and the --gap between visits",
    ),
    ("2027-10-08", "it has no school day left after --from"),
  )
  printed = """
    CHANGES
    None.

    TOURS
    Tour  Specialist  Leaves          Returns              Cost  Days of service
       1  Leah        Mon 2027-10-04  Fri 2027-10-08  $2,625.00  Kimmirut 1

    SERVICE BOOKED
    Community  Service    Days  Visits  Visits begin
    Kimmirut   speech   1 of 2  1 of 1  2027-10-05

    SHORT
    Kimmirut is short 1 day of speech: {reason}.

    COSTS
    Specialist  Tours  Days away    Fares       Beds  Allowance      Total
    Leah            1          5  $620.00  $1,180.00    $825.00  $2,625.00
    All             1          5  $620.00  $1,180.00    $825.00  $2,625.00

    """

  with_sample(weekly, () => {
    write_file("plan.csv", plan_file(week(1, "2027-10", 4, worked: [5])))
    expect run_command("in --keep plan.csv --from {from} --summary")
      == CommandResult { exit_code: 1, stdout: printed }
  })
}

const two_weeks = "*,term,2027-10-04,2027-10-08\n*,term,2027-11-08,2027-11-12"

test "a lost day is made up while waiting for a plane, and is then ordinary service"
    with scenarios {
  change = "Tour 2 gains a day: speech in Kimmirut on 2027-11-11."
  tables = """
    TOURS
    Tour  Specialist  Leaves          Returns              Cost  Days of service
       1  Leah        Mon 2027-10-04  Fri 2027-10-08  $2,625.00  Kimmirut 1
       2  Leah        Mon 2027-11-08  Fri 2027-11-12  $2,625.00  Kimmirut 3

    SERVICE BOOKED
    Community  Service    Days  Visits  Visits begin
    Kimmirut   speech   4 of 4  2 of 2  2027-10-05 2027-11-09

    COSTS
    Specialist  Tours  Days away      Fares       Beds  Allowance      Total
    Leah            2         10  $1,240.00  $2,360.00  $1,650.00  $5,250.00
    All             2         10  $1,240.00  $2,360.00  $1,650.00  $5,250.00

    IF ONE FLIGHT IS CANCELED
    Tour  Flights  Chance of any  Worst to lose     What it would do
       2        2            10%  N1 on 2027-11-08  3 days of service lost
    Extra costs are before any refund for flights and beds that go unused.

    """

  details = """
    TOUR 2: Leah, speech, 5 days
    Mon 2027-11-08  N1 Iqaluit 09:00 to Kimmirut 09:45  Night: Hotel, Kimmirut
    Tue 2027-11-09  Service in Kimmirut                 Night: Hotel, Kimmirut
    Wed 2027-11-10  Service in Kimmirut                 Night: Hotel, Kimmirut
    Thu 2027-11-11  Service in Kimmirut                 Night: Hotel, Kimmirut
    Fri 2027-11-12  N2 Kimmirut 10:10 to Iqaluit 10:55  Home
    Cost: $2,625.00 (fares $620.00, beds $1,180.00, allowance $825.00)
    If a flight is canceled:
      Mon 2027-11-08  N1 Iqaluit 09:00 to Kimmirut 09:45 (5% chance)
          Effect: 3 days of service lost
          Tue 2027-11-09  Miss service in Kimmirut
          Wed 2027-11-10  Miss service in Kimmirut
          Thu 2027-11-11  Miss service in Kimmirut
          Fri 2027-11-12  Skip N2 Kimmirut 10:10 to Iqaluit 10:55
          The rest of the tour is off
      Fri 2027-11-12  N2 Kimmirut 10:10 to Iqaluit 10:55 (5% chance)
          Effect: home 7 days late, $3,530.00 more
          Fri 2027-11-12  Night: Hotel, Kimmirut
          Sat 2027-11-13  Night: Hotel, Kimmirut
          Sun 2027-11-14  Night: Hotel, Kimmirut
          Mon 2027-11-15  Night: Hotel, Kimmirut
          Tue 2027-11-16  Night: Hotel, Kimmirut
          Wed 2027-11-17  Night: Hotel, Kimmirut
          Thu 2027-11-18  Night: Hotel, Kimmirut
          Fri 2027-11-19  Take N2 Kimmirut 10:10 to Iqaluit 10:55

    """

  history = week(1, "2027-10", 4, worked: [5])
  with_sample(Sample { ..weekly, calendars: two_weeks, owed: "YLC,speech,4,2" }, () => {
    write_file("plan.csv", plan_file(history + week(2, "2027-11", 8, worked: [9, 10])))
    expect run_command("in --keep plan.csv --from 2027-10-18 --save plan.csv")
      == CommandResult { stdout: "CHANGES\n{change}\n\n{tables}\n{details}" }
    saved = history + week(2, "2027-11", 8, worked: [9, 10, 11])
    expect read_file("plan.csv") == plan_file(saved.trim())
    expect run_command("in --keep plan.csv --from 2027-10-18 --summary")
      == CommandResult { stdout: "CHANGES\nNone.\n\n{tables}" }
  })
}

test "the earliest spare day is taken, whatever its tour's number" with scenarios {
  sample = Sample {
    ..weekly,
    calendars: "{two_weeks}\n*,term,2027-12-13,2027-12-17",
    owed: "YLC,speech,5,3",
  }

  rows = week(1, "2027-10", 4, worked: [5])
    + week(2, "2027-12", 13, worked: [14, 15])
    + week(3, "2027-11", 8, worked: [10])

  printed = """
    CHANGES
    Tour 3 gains a day: speech in Kimmirut on 2027-11-09.

    TOURS
    Tour  Specialist  Leaves          Returns              Cost  Days of service
       1  Leah        Mon 2027-10-04  Fri 2027-10-08  $2,625.00  Kimmirut 1
       3  Leah        Mon 2027-11-08  Fri 2027-11-12  $2,625.00  Kimmirut 2
       2  Leah        Mon 2027-12-13  Fri 2027-12-17  $2,625.00  Kimmirut 2

    SERVICE BOOKED
    Community  Service    Days  Visits  Visits begin
    Kimmirut   speech   5 of 5  3 of 3  2027-10-05 2027-11-09 2027-12-14

    COSTS
    Specialist  Tours  Days away      Fares       Beds  Allowance      Total
    Leah            3         15  $1,860.00  $3,540.00  $2,475.00  $7,875.00
    All             3         15  $1,860.00  $3,540.00  $2,475.00  $7,875.00

    IF ONE FLIGHT IS CANCELED
    Tour  Flights  Chance of any  Worst to lose     What it would do
       3        2            10%  N1 on 2027-11-08  2 days of service lost
       2        2            10%  N1 on 2027-12-13  2 days of service lost
    Extra costs are before any refund for flights and beds that go unused.

    """

  with_sample(sample, () => {
    write_file("plan.csv", plan_file(rows))
    expect run_command("in --keep plan.csv --from 2027-10-18 --summary")
      == CommandResult { stdout: printed }
  })
}

test "a tour loses one day and gains another, and a new tour makes up the rest" with scenarios {
  sample = Sample {
    ..weekly,
    calendars: "{two_weeks}\nYLC,closed,2027-11-09,2027-11-09\n*,term,2027-12-14,2027-12-14",
    owed: "YLC,speech,4,2",
  }

  rows = week(1, "2027-10", 4, worked: [5]) + week(2, "2027-11", 8, worked: [9, 10])

  printed = """
    CHANGES
    Tour 2 loses a day: Kimmirut has no school on 2027-11-09.
    Tour 2 gains a day: speech in Kimmirut on 2027-11-11.
    Tour 3 is new.

    TOURS
    Tour  Specialist  Leaves          Returns              Cost  Days of service
       1  Leah        Mon 2027-10-04  Fri 2027-10-08  $2,625.00  Kimmirut 1
       2  Leah        Mon 2027-11-08  Fri 2027-11-12  $2,625.00  Kimmirut 2
       3  Leah        Mon 2027-12-13  Fri 2027-12-17  $2,625.00  Kimmirut 1

    SERVICE BOOKED
    Community  Service    Days  Visits  Visits begin
    Kimmirut   speech   4 of 4  3 of 2  2027-10-05 2027-11-10 2027-12-14

    COSTS
    Specialist  Tours  Days away      Fares       Beds  Allowance      Total
    Leah            3         15  $1,860.00  $3,540.00  $2,475.00  $7,875.00
    All             3         15  $1,860.00  $3,540.00  $2,475.00  $7,875.00

    IF ONE FLIGHT IS CANCELED
    Tour  Flights  Chance of any  Worst to lose     What it would do
       2        2            10%  N1 on 2027-11-08  2 days of service lost
       3        2            10%  N1 on 2027-12-13  1 day of service lost
    Extra costs are before any refund for flights and beds that go unused.

    """

  with_sample(sample, () => {
    write_file("plan.csv", plan_file(rows))
    expect run_command("in --keep plan.csv --from 2027-10-18 --summary")
      == CommandResult { stdout: printed }
  })
}

test "a stopover becomes a visit" with scenarios {
  sample = Sample {
    ..weekly,
    places: "{weekly.places}\nYTE,Kinngait",
    calendars: "*,term,2027-11-08,2027-11-12",
    flights: """
      N1,YFB,YLC,Mon,09:00,09:45,310,YEAR,
      N3,YLC,YTE,Wed,10:00,11:00,310,YEAR,
      N2,YTE,YFB,Fri,16:00,17:00,310,YEAR,
      """,
    beds: "{weekly.beds}\nYTE,Hotel,1,295,YEAR",
    owed: "YLC,speech,1,1\nYTE,speech,2,1",
  }

  rows = """
    1,Leah,2027-11-08,flight,Iqaluit,Kimmirut,N1,310.00
    1,Leah,2027-11-08,night,Kimmirut,,Hotel,295.00
    1,Leah,2027-11-09,service,Kimmirut,,speech,
    1,Leah,2027-11-09,night,Kimmirut,,Hotel,295.00
    1,Leah,2027-11-10,flight,Kimmirut,Kinngait,N3,310.00
    1,Leah,2027-11-10,night,Kinngait,,Hotel,295.00
    1,Leah,2027-11-11,night,Kinngait,,Hotel,295.00
    1,Leah,2027-11-12,flight,Kinngait,Iqaluit,N2,310.00
    1,Leah,2027-11-12,allowance,,,,825.00
    """

  printed = """
    CHANGES
    Tour 1 gains a day: speech in Kinngait on 2027-11-11.
    Tour 1 gains a day: speech in Kinngait on 2027-11-12.

    TOURS
    Tour  Specialist  Leaves          Returns              Cost  Days of service
       1  Leah        Mon 2027-11-08  Fri 2027-11-12  $2,935.00  Kimmirut 1, Kinngait 2

    SERVICE BOOKED
    Community  Service    Days  Visits  Visits begin
    Kimmirut   speech   1 of 1  1 of 1  2027-11-09
    Kinngait   speech   2 of 2  1 of 1  2027-11-11

    COSTS
    Specialist  Tours  Days away    Fares       Beds  Allowance      Total
    Leah            1          5  $930.00  $1,180.00    $825.00  $2,935.00
    All             1          5  $930.00  $1,180.00    $825.00  $2,935.00

    IF ONE FLIGHT IS CANCELED
    Tour  Flights  Chance of any  Worst to lose     What it would do
       1        3            14%  N1 on 2027-11-08  3 days of service lost
    Extra costs are before any refund for flights and beds that go unused.

    """

  with_sample(sample, () => {
    write_file("plan.csv", plan_file(rows))
    expect run_command("in --keep plan.csv --from 2027-10-18 --summary")
      == CommandResult { stdout: printed }
  })
}

test "a spare day within --gap of history stays spare, and the next one is gained" with scenarios {
  sample = Sample {
    ..kimmirut,
    calendars: """
      *,term,2027-10-04,2027-10-08
      *,term,2027-10-25,2027-10-29
      """,
    flights: """
      N1,YFB,YLC,Mon,09:00,10:00,300,YEAR,
      N2,YLC,YFB,Fri,10:30,11:30,300,YEAR,
      """,
    owed: "YLC,speech,4,2",
  }

  rows = """
    1,Leah,2027-10-04,flight,Iqaluit,Kimmirut,N1,300.00
    1,Leah,2027-10-04,night,Kimmirut,,Hotel,300.00
    1,Leah,2027-10-05,service,Kimmirut,,speech,
    1,Leah,2027-10-05,night,Kimmirut,,Hotel,300.00
    1,Leah,2027-10-06,night,Kimmirut,,Hotel,300.00
    1,Leah,2027-10-07,night,Kimmirut,,Hotel,300.00
    1,Leah,2027-10-08,flight,Kimmirut,Iqaluit,N2,300.00
    1,Leah,2027-10-08,allowance,,,,825.00
    2,Leah,2027-10-25,flight,Iqaluit,Kimmirut,N1,300.00
    2,Leah,2027-10-25,night,Kimmirut,,Hotel,300.00
    2,Leah,2027-10-26,night,Kimmirut,,Hotel,300.00
    2,Leah,2027-10-27,night,Kimmirut,,Hotel,300.00
    2,Leah,2027-10-28,service,Kimmirut,,speech,
    2,Leah,2027-10-28,night,Kimmirut,,Hotel,300.00
    2,Leah,2027-10-29,flight,Kimmirut,Iqaluit,N2,300.00
    2,Leah,2027-10-29,allowance,,,,825.00
    """

  printed = """
    CHANGES
    Tour 2 gains a day: speech in Kimmirut on 2027-10-27.

    TOURS
    Tour  Specialist  Leaves          Returns              Cost  Days of service
       1  Leah        Mon 2027-10-04  Fri 2027-10-08  $2,625.00  Kimmirut 1
       2  Leah        Mon 2027-10-25  Fri 2027-10-29  $2,625.00  Kimmirut 2

    SERVICE BOOKED
    Community  Service    Days  Visits  Visits begin
    Kimmirut   speech   3 of 4  2 of 2  2027-10-05 2027-10-27

    SHORT
    Kimmirut is short 1 day of speech: no room was found around the flights, the beds, the calendar, the other tours and the --gap between visits.

    COSTS
    Specialist  Tours  Days away      Fares       Beds  Allowance      Total
    Leah            2         10  $1,200.00  $2,400.00  $1,650.00  $5,250.00
    All             2         10  $1,200.00  $2,400.00  $1,650.00  $5,250.00

    IF ONE FLIGHT IS CANCELED
    Tour  Flights  Chance of any  Worst to lose     What it would do
       2        2            10%  N1 on 2027-10-25  2 days of service lost
    Extra costs are before any refund for flights and beds that go unused.

    """

  with_sample(sample, () => {
    write_file("plan.csv", plan_file(rows))
    expect run_command("in --keep plan.csv --from 2027-10-18 --summary")
      == CommandResult { exit_code: 1, stdout: printed }
  })
}

test "a second stay at a school gains nothing, though the stopover before it does" with scenarios {
  sample = Sample {
    ..kimmirut,
    places: """
      YFB,Iqaluit
      YLC,Kimmirut
      YTE,Kinngait
      """,
    calendars: "*,term,2027-10-05,2027-10-07",
    flights: """
      N1,YFB,YLC,daily,09:00,10:00,300,YEAR,
      N2,YLC,YFB,daily,17:00,18:00,300,YEAR,
      N3,YLC,YTE,daily,16:00,16:45,200,YEAR,
      N4,YTE,YLC,daily,17:15,18:00,200,YEAR,
      """,
    beds: """
      YLC,Hotel,1,300,YEAR
      YTE,Inn,1,250,YEAR
      """,
    owed: """
      YLC,speech,2,1
      YTE,speech,1,1
      """,
  }

  rows = """
    1,Leah,2027-10-04,flight,Iqaluit,Kimmirut,N1,300.00
    1,Leah,2027-10-04,night,Kimmirut,,Hotel,300.00
    1,Leah,2027-10-05,service,Kimmirut,,speech,
    1,Leah,2027-10-05,flight,Kimmirut,Kinngait,N3,200.00
    1,Leah,2027-10-05,night,Kinngait,,Inn,250.00
    1,Leah,2027-10-06,flight,Kinngait,Kimmirut,N4,200.00
    1,Leah,2027-10-06,night,Kimmirut,,Hotel,300.00
    1,Leah,2027-10-07,flight,Kimmirut,Iqaluit,N2,300.00
    1,Leah,2027-10-07,allowance,,,,660.00
    """

  printed = """
    CHANGES
    Tour 1 gains a day: speech in Kinngait on 2027-10-06.

    TOURS
    Tour  Specialist  Leaves          Returns              Cost  Days of service
       1  Leah        Mon 2027-10-04  Thu 2027-10-07  $2,510.00  Kimmirut 1, Kinngait 1

    SERVICE BOOKED
    Community  Service    Days  Visits  Visits begin
    Kimmirut   speech   1 of 2  1 of 1  2027-10-05
    Kinngait   speech   1 of 1  1 of 1  2027-10-06

    SHORT
    Kimmirut is short 1 day of speech: no room was found around the flights, the beds, the calendar, the other tours and the --gap between visits.

    COSTS
    Specialist  Tours  Days away      Fares     Beds  Allowance      Total
    Leah            1          4  $1,000.00  $850.00    $660.00  $2,510.00
    All             1          4  $1,000.00  $850.00    $660.00  $2,510.00

    IF ONE FLIGHT IS CANCELED
    Tour  Flights  Chance of any  Worst to lose     What it would do
       1        4            19%  N1 on 2027-10-04  1 day of service lost, $300.00 more
    Extra costs are before any refund for flights and beds that go unused.

    """

  with_sample(sample, () => {
    write_file("plan.csv", plan_file(rows))
    expect run_command("in --keep plan.csv --from 2027-10-01 --summary")
      == CommandResult { exit_code: 1, stdout: printed }
  })
}
