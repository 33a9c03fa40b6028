// What the command does with --from, with history and with the later tours of a saved plan.
import server/scenarios { CommandResult, read_file, run_command, write_file }
import ./commands { with_sample }
import ./samples { Sample, kimmirut, plan_file }

test "with --from, a tour may leave on that date and no sooner" with scenarios {
  (from, leaves) = each(("0001-01-01", "Sun 2027-09-05"), ("2027-09-13", "Mon 2027-09-13"))
  with_sample(Sample {}, () => {
    printed = run_command("in --summary --from {from}").stdout
    expect printed.starts_with("TOURS\n") and printed.contains("   1  Ann         {leaves}  ")
  })
}

test "with --from, visits are spread over the rest of the year" with scenarios {
  with_sample(Sample { calendars: "A,term,2027-09-06,2027-09-24", owed: "A,speech,2,2" }, () => {
    printed = run_command("in --gap 0 --from 2027-09-12").stdout
    expect printed.contains("2 of 2  2027-09-15 2027-09-22\n")
  })
}

test "--from has to be a date, and one after the school year leaves it all short" with scenarios {
  with_sample(Sample {}, () => {
    expect run_command("in --from 2027-09-31").exit_code == 2
    result = run_command("in --from 9999-12-31")
    expect result.exit_code == 1 and result.stdout.starts_with("TOURS\nNone.\n")
  })
}

// Kimmirut is owed two visits, and its school is open on three Tuesdays, four weeks apart.
const three_tuesdays = Sample {
  ..kimmirut,
  calendars: """
    *,term,2027-09-07,2027-09-07
    *,term,2027-10-05,2027-10-05
    *,term,2027-11-02,2027-11-02
    """,
  flights: """
    N1,YFB,YLC,daily,09:00,09:45,310,YEAR,
    N2,YLC,YFB,daily,17:00,17:45,310,YEAR,
    """,
  beds: "YLC,Hotel,1,295,YEAR",
  owed: "YLC,speech,2,2",
}

test "a plan that's saved and kept doesn't change" with scenarios {
  first = """
    TOURS
    Tour  Specialist  Leaves          Returns              Cost  Days of service
       1  Leah        Mon 2027-10-04  Tue 2027-10-05  $1,245.00  Kimmirut 1
       2  Leah        Mon 2027-11-01  Tue 2027-11-02  $1,245.00  Kimmirut 1

    SERVICE BOOKED
    Community  Service    Days  Visits  Visits begin
    Kimmirut   speech   2 of 2  2 of 2  2027-10-05 2027-11-02

    COSTS
    Specialist  Tours  Days away      Fares     Beds  Allowance      Total
    Leah            2          4  $1,240.00  $590.00    $660.00  $2,490.00
    All             2          4  $1,240.00  $590.00    $660.00  $2,490.00

    IF ONE FLIGHT IS CANCELED
    Tour  Flights  Chance of any  Worst to lose     What it would do
       1        2            10%  N1 on 2027-10-04  1 day of service lost
       2        2            10%  N1 on 2027-11-01  1 day of service lost
    Extra costs are before any refund for flights and beds that go unused.

    """

  second = """
    CHANGES
    None.

    TOURS
    Tour  Specialist  Leaves          Returns              Cost  Days of service
       1  Leah        Mon 2027-10-04  Tue 2027-10-05  $1,245.00  Kimmirut 1
       2  Leah        Mon 2027-11-01  Tue 2027-11-02  $1,245.00  Kimmirut 1

    SERVICE BOOKED
    Community  Service    Days  Visits  Visits begin
    Kimmirut   speech   2 of 2  2 of 2  2027-10-05 2027-11-02

    COSTS
    Specialist  Tours  Days away      Fares     Beds  Allowance      Total
    Leah            2          4  $1,240.00  $590.00    $660.00  $2,490.00
    All             2          4  $1,240.00  $590.00    $660.00  $2,490.00

    IF ONE FLIGHT IS CANCELED
    Tour  Flights  Chance of any  Worst to lose     What it would do
       2        2            10%  N1 on 2027-11-01  1 day of service lost
    Extra costs are before any refund for flights and beds that go unused.

    TOUR 2: Leah, speech, 2 days
    Mon 2027-11-01  N1 Iqaluit 09:00 to Kimmirut 09:45  Night: Hotel, Kimmirut
    Tue 2027-11-02  Service in Kimmirut
                    N2 Kimmirut 17:00 to Iqaluit 17:45  Home
    Cost: $1,245.00 (fares $620.00, beds $295.00, allowance $330.00)
    If a flight is canceled:
      Mon 2027-11-01  N1 Iqaluit 09:00 to Kimmirut 09:45 (5% chance)
          Effect: 1 day of service lost
          Tue 2027-11-02  Miss service in Kimmirut
          Tue 2027-11-02  Skip N2 Kimmirut 17:00 to Iqaluit 17:45
          The rest of the tour is off
      Tue 2027-11-02  N2 Kimmirut 17:00 to Iqaluit 17:45 (5% chance)
          Effect: home 1 day late, $770.00 more
          Tue 2027-11-02  Night: Hotel, Kimmirut
          Wed 2027-11-03  Take N2 Kimmirut 17:00 to Iqaluit 17:45

    """

  with_sample(three_tuesdays, () => {
    expect run_command("in --from 2027-10-04 --save plan.csv --summary")
      == CommandResult { stdout: first }
    saved = read_file("plan.csv")
    expect run_command("in --keep plan.csv --from 2027-10-11 --save plan.csv")
      == CommandResult { stdout: second }
    expect read_file("plan.csv") == saved
  })
}

test "history is taken as it's written, and a new tour makes up its lost day" with scenarios {
  sample = Sample {
    ..three_tuesdays,
    calendars: """
      *,term,2027-10-05,2027-10-06
      *,term,2027-10-19,2027-10-19
      *,term,2027-11-02,2027-11-02
      """,
    beds: """
      YLC,Hotel,1,195,2027-08-01,2027-10-24
      YLC,Hotel,1,295,2027-10-25,2028-07-31
      """,
    owed: "YLC,speech,2,1",
  }

  rows = """
    1,Leah,2027-10-05,night,Kimmirut,,Teacher's house,50.00
    1,Leah,2027-10-06,service,Kimmirut,,speech,
    1,Leah,2027-10-06,flight,Kimmirut,Iqaluit,N2,280.00
    1,Leah,2027-10-06,allowance,,,,300.00
    1,Leah,2027-10-05,flight,YFB,YLC,Charter,900
    """

  printed = """
    CHANGES
    Tour 2 is new.

    TOURS
    Tour  Specialist  Leaves          Returns              Cost  Days of service
       1  Leah        Tue 2027-10-05  Wed 2027-10-06  $1,530.00  Kimmirut 1
       2  Leah        Mon 2027-11-01  Tue 2027-11-02  $1,245.00  Kimmirut 1

    SERVICE BOOKED
    Community  Service    Days  Visits  Visits begin
    Kimmirut   speech   2 of 2  2 of 1  2027-10-06 2027-11-02

    COSTS
    Specialist  Tours  Days away      Fares     Beds  Allowance      Total
    Leah            2          4  $1,800.00  $345.00    $630.00  $2,775.00
    All             2          4  $1,800.00  $345.00    $630.00  $2,775.00

    IF ONE FLIGHT IS CANCELED
    Tour  Flights  Chance of any  Worst to lose     What it would do
       2        2            10%  N1 on 2027-11-01  1 day of service lost
    Extra costs are before any refund for flights and beds that go unused.

    """

  with_sample(sample, () => {
    write_file("plan.csv", plan_file(rows))
    expect run_command("in --keep plan.csv --from 2027-10-11 --summary")
      == CommandResult { stdout: printed }
  })
}

test "a tour that touches a new keep-free date is dropped, and the next stays at today's prices"
    with scenarios {
  sample = Sample {
    ..three_tuesdays,
    calendars: """
      *,term,2027-10-05,2027-10-05
      *,term,2027-10-26,2027-10-26
      *,term,2027-11-30,2027-11-30
      YLC,keep-free,2027-10-05,2027-10-05
      """,
    flights: """
      N1,YFB,YLC,daily,09:00,09:45,330,YEAR,
      N2,YLC,YFB,daily,17:00,17:45,330,YEAR,
      N3,YFB,YLC,daily,08:00,08:45,200,YEAR,
      """,
  }

  rows = """
    3,Leah,2027-10-04,flight,Iqaluit,Kimmirut,N1,310.00
    3,Leah,2027-10-04,night,Kimmirut,,Hotel,295.00
    3,Leah,2027-10-05,service,Kimmirut,,speech,
    3,Leah,2027-10-05,flight,Kimmirut,Iqaluit,N2,310.00
    3,Leah,2027-10-05,allowance,,,,330.00
    7,Leah,2027-11-29,flight,Iqaluit,Kimmirut,N1,310.00
    7,Leah,2027-11-29,night,Kimmirut,,Hotel,295.00
    7,Leah,2027-11-30,service,Kimmirut,,speech,
    7,Leah,2027-11-30,flight,Kimmirut,Iqaluit,N2,310.00
    7,Leah,2027-11-30,allowance,,,,330.00
    """

  printed = """
    CHANGES
    Tour 3 is dropped: Kimmirut keeps 2027-10-05 free.
    Tour 8 is new.

    TOURS
    Tour  Specialist  Leaves          Returns              Cost  Days of service
       8  Leah        Mon 2027-10-25  Tue 2027-10-26  $1,155.00  Kimmirut 1
       7  Leah        Mon 2027-11-29  Tue 2027-11-30  $1,285.00  Kimmirut 1

    SERVICE BOOKED
    Community  Service    Days  Visits  Visits begin
    Kimmirut   speech   2 of 2  2 of 2  2027-10-26 2027-11-30

    COSTS
    Specialist  Tours  Days away      Fares     Beds  Allowance      Total
    Leah            2          4  $1,190.00  $590.00    $660.00  $2,440.00
    All             2          4  $1,190.00  $590.00    $660.00  $2,440.00

    IF ONE FLIGHT IS CANCELED
    Tour  Flights  Chance of any  Worst to lose     What it would do
       8        2            10%  N2 on 2027-10-26  home 1 day late, $790.00 more
       7        2            10%  N1 on 2027-11-29  1 day of service lost
    Extra costs are before any refund for flights and beds that go unused.

    """

  with_sample(sample, () => {
    write_file("plan.csv", plan_file(rows))
    expect run_command("in --keep plan.csv --from 2027-10-04 --summary")
      == CommandResult { stdout: printed }
  })
}

test "a tour loses a day on which the school is now closed" with scenarios {
  sample = Sample {
    ..three_tuesdays,
    calendars: """
      *,term,2027-10-05,2027-10-06
      YLC,closed,2027-10-06,2027-10-06
      """,
    owed: "YLC,speech,2,1",
  }

  rows = """
    1,Leah,2027-10-04,flight,Iqaluit,Kimmirut,N1,310.00
    1,Leah,2027-10-04,night,Kimmirut,,Hotel,295.00
    1,Leah,2027-10-05,service,Kimmirut,,speech,
    1,Leah,2027-10-05,night,Kimmirut,,Hotel,295.00
    1,Leah,2027-10-06,service,Kimmirut,,speech,
    1,Leah,2027-10-06,flight,Kimmirut,Iqaluit,N2,310.00
    1,Leah,2027-10-06,allowance,,,,495.00
    """

  printed = """
    CHANGES
    Tour 1 loses a day: Kimmirut has no school on 2027-10-06.

    TOURS
    Tour  Specialist  Leaves          Returns              Cost  Days of service
       1  Leah        Mon 2027-10-04  Wed 2027-10-06  $1,705.00  Kimmirut 1

    SERVICE BOOKED
    Community  Service    Days  Visits  Visits begin
    Kimmirut   speech   1 of 2  1 of 1  2027-10-05

    SHORT
    Kimmirut is short 1 day of speech: its calendar leaves 1 school day.

    COSTS
    Specialist  Tours  Days away    Fares     Beds  Allowance      Total
    Leah            1          3  $620.00  $590.00    $495.00  $1,705.00
    All             1          3  $620.00  $590.00    $495.00  $1,705.00

    IF ONE FLIGHT IS CANCELED
    Tour  Flights  Chance of any  Worst to lose     What it would do
       1        2            10%  N1 on 2027-10-04  1 day of service lost
    Extra costs are before any refund for flights and beds that go unused.

    """

  with_sample(sample, () => {
    write_file("plan.csv", plan_file(rows))
    expect run_command("in --keep plan.csv --from 2027-10-01 --summary")
      == CommandResult { exit_code: 1, stdout: printed }
  })
}

test "a tour that's under way keeps its bed, unless its flight home is gone" with scenarios {
  sample = Sample {
    ..three_tuesdays,
    calendars: "*,term,2027-10-05,2027-10-05",
    beds: """
      YLC,Hotel,1,295,YEAR
      YLC,Lodge,1,400,YEAR
      """,
    specialists: """
      Leah,speech,YFB,10,4,165
      Marc,reading,YFB,10,4,165
      """,
    owed: """
      YLC,speech,1,1
      YLC,reading,1,1
      """,
  }

  rows = """
    1,Marc,2027-10-03,flight,Iqaluit,Kimmirut,N1,310.00
    1,Marc,2027-10-03,night,Kimmirut,,Hotel,295.00
    1,Marc,2027-10-04,night,Kimmirut,,Hotel,295.00
    1,Marc,2027-10-05,service,Kimmirut,,reading,
    1,Marc,2027-10-05,night,Kimmirut,,Hotel,295.00
    1,Marc,2027-10-06,flight,Kimmirut,Iqaluit,N2,310.00
    1,Marc,2027-10-06,allowance,,,,660.00
    """

  printed = """
    CHANGES
    Tour 2 is new.

    TOURS
    Tour  Specialist  Leaves          Returns              Cost  Days of service
       1  Marc        Sun 2027-10-03  Wed 2027-10-06  $2,165.00  Kimmirut 1
       2  Leah        Mon 2027-10-04  Tue 2027-10-05  $1,350.00  Kimmirut 1

    SERVICE BOOKED
    Community  Service    Days  Visits  Visits begin
    Kimmirut   speech   1 of 1  1 of 1  2027-10-05
    Kimmirut   reading  1 of 1  1 of 1  2027-10-05

    COSTS
    Specialist  Tours  Days away      Fares       Beds  Allowance      Total
    Leah            1          2    $620.00    $400.00    $330.00  $1,350.00
    Marc            1          4    $620.00    $885.00    $660.00  $2,165.00
    All             2          6  $1,240.00  $1,285.00    $990.00  $3,515.00

    IF ONE FLIGHT IS CANCELED
    Tour  Flights  Chance of any  Worst to lose     What it would do
       2        2            10%  N1 on 2027-10-04  1 day of service lost
    Extra costs are before any refund for flights and beds that go unused.

    TOUR 2: Leah, speech, 2 days
    Mon 2027-10-04  N1 Iqaluit 09:00 to Kimmirut 09:45  Night: Lodge, Kimmirut
    Tue 2027-10-05  Service in Kimmirut
                    N2 Kimmirut 17:00 to Iqaluit 17:45  Home
    Cost: $1,350.00 (fares $620.00, beds $400.00, allowance $330.00)
    If a flight is canceled:
      Mon 2027-10-04  N1 Iqaluit 09:00 to Kimmirut 09:45 (5% chance)
          Effect: 1 day of service lost
          Tue 2027-10-05  Miss service in Kimmirut
          Tue 2027-10-05  Skip N2 Kimmirut 17:00 to Iqaluit 17:45
          The rest of the tour is off
      Tue 2027-10-05  N2 Kimmirut 17:00 to Iqaluit 17:45 (5% chance)
          Effect: home 1 day late, $875.00 more
          Tue 2027-10-05  Night: Lodge, Kimmirut
          Wed 2027-10-06  Take N2 Kimmirut 17:00 to Iqaluit 17:45

    """

  with_sample(sample, () => {
    write_file("plan.csv", plan_file(rows))
    expect run_command("in --keep plan.csv --from 2027-10-04") == CommandResult { stdout: printed }
  })

  with_sample(Sample { ..sample, flights: "{sample.flights}2027-10-06" }, () => {
    write_file("plan.csv", plan_file(rows))
    expect run_command("in --keep plan.csv --from 2027-10-04") == CommandResult {
      exit_code: 2,
      stderr: "circuits: plan.csv, line 7: N2 doesn't fly from Kimmirut to Iqaluit on 2027-10-06. This tour has left already, so change its rows to what will happen instead\n",
    }
  })
}

test "history with no service isn't a visit, but its rest counts" with scenarios {
  sample = Sample {
    ..three_tuesdays,
    calendars: """
      *,term,2027-10-05,2027-10-05
      *,term,2027-10-13,2027-10-14
      """,
    beds: """
      YLC,Hotel,1,195,2027-08-01,2027-10-12
      YLC,Hotel,1,295,2027-10-13,2028-07-31
      """,
    owed: "YLC,speech,1,1",
  }

  rows = """
    1,Leah,2027-10-04,flight,Iqaluit,Kimmirut,N1,310.00
    1,Leah,2027-10-04,night,Kimmirut,,Hotel,195.00
    1,Leah,2027-10-05,night,Kimmirut,,Hotel,195.00
    1,Leah,2027-10-06,night,Kimmirut,,Hotel,195.00
    1,Leah,2027-10-07,night,Kimmirut,,Hotel,195.00
    1,Leah,2027-10-08,flight,Kimmirut,Iqaluit,N2,310.00
    1,Leah,2027-10-08,allowance,,,,825.00
    """

  printed = """
    CHANGES
    Tour 2 is new.

    TOURS
    Tour  Specialist  Leaves          Returns              Cost  Days of service
       1  Leah        Mon 2027-10-04  Fri 2027-10-08  $2,225.00  none
       2  Leah        Wed 2027-10-13  Thu 2027-10-14  $1,245.00  Kimmirut 1

    SERVICE BOOKED
    Community  Service    Days  Visits  Visits begin
    Kimmirut   speech   1 of 1  1 of 1  2027-10-14

    COSTS
    Specialist  Tours  Days away      Fares       Beds  Allowance      Total
    Leah            2          7  $1,240.00  $1,075.00  $1,155.00  $3,470.00
    All             2          7  $1,240.00  $1,075.00  $1,155.00  $3,470.00

    IF ONE FLIGHT IS CANCELED
    Tour  Flights  Chance of any  Worst to lose     What it would do
       2        2            10%  N1 on 2027-10-13  1 day of service lost
    Extra costs are before any refund for flights and beds that go unused.

    """

  with_sample(sample, () => {
    write_file("plan.csv", plan_file(rows))
    expect run_command("in --keep plan.csv --from 2027-10-09 --summary")
      == CommandResult { stdout: printed }
  })
}

test "later tours are dropped for want of rest after history, or of --gap" with scenarios {
  sample = Sample {
    ..kimmirut,
    calendars: """
      *,term,2027-10-05,2027-10-05
      *,term,2027-10-07,2027-10-07
      *,term,2027-10-19,2027-10-19
      *,term,2027-11-02,2027-11-02
      """,
    owed: "YLC,speech,2,2",
  }

  rows = """
    1,Leah,2027-10-04,flight,Iqaluit,Kimmirut,N1,300.00
    1,Leah,2027-10-04,night,Kimmirut,,Hotel,300.00
    1,Leah,2027-10-05,service,Kimmirut,,speech,
    1,Leah,2027-10-05,flight,Kimmirut,Iqaluit,N2,300.00
    1,Leah,2027-10-05,allowance,,,,330.00
    2,Leah,2027-10-06,flight,Iqaluit,Kimmirut,N1,300.00
    2,Leah,2027-10-06,night,Kimmirut,,Hotel,300.00
    2,Leah,2027-10-07,service,Kimmirut,,speech,
    2,Leah,2027-10-07,flight,Kimmirut,Iqaluit,N2,300.00
    2,Leah,2027-10-07,allowance,,,,330.00
    3,Leah,2027-10-18,flight,Iqaluit,Kimmirut,N1,300.00
    3,Leah,2027-10-18,night,Kimmirut,,Hotel,300.00
    3,Leah,2027-10-19,service,Kimmirut,,speech,
    3,Leah,2027-10-19,flight,Kimmirut,Iqaluit,N2,300.00
    3,Leah,2027-10-19,allowance,,,,330.00
    """

  printed = """
    CHANGES
    Tour 2 is dropped: Leah isn't home and rested from tour 1 by 2027-10-06.
    Tour 3 is dropped: its visit to Kimmirut from 2027-10-19 is within --gap of tour 1's.
    Tour 4 is new.

    TOURS
    Tour  Specialist  Leaves          Returns              Cost  Days of service
       1  Leah        Mon 2027-10-04  Tue 2027-10-05  $1,230.00  Kimmirut 1
       4  Leah        Mon 2027-11-01  Tue 2027-11-02  $1,230.00  Kimmirut 1

    SERVICE BOOKED
    Community  Service    Days  Visits  Visits begin
    Kimmirut   speech   2 of 2  2 of 2  2027-10-05 2027-11-02

    COSTS
    Specialist  Tours  Days away      Fares     Beds  Allowance      Total
    Leah            2          4  $1,200.00  $600.00    $660.00  $2,460.00
    All             2          4  $1,200.00  $600.00    $660.00  $2,460.00

    IF ONE FLIGHT IS CANCELED
    Tour  Flights  Chance of any  Worst to lose     What it would do
       4        2            10%  N1 on 2027-11-01  1 day of service lost
    Extra costs are before any refund for flights and beds that go unused.

    """

  with_sample(sample, () => {
    write_file("plan.csv", plan_file(rows))
    expect run_command("in --keep plan.csv --from 2027-10-06 --summary")
      == CommandResult { stdout: printed }
  })
}

test "history that lands after 23:30 takes a day's rest, though none is due" with scenarios {
  sample = Sample {
    ..kimmirut,
    places: """
      YFB,Iqaluit
      YLC,Kimmirut
      YTE,Kinngait
      """,
    calendars: """
      YLC,term,2027-10-05,2027-10-05
      YTE,term,2027-10-07,2027-10-08
      """,
    flights: """
      N1,YFB,YLC,daily,09:00,10:00,300,YEAR,
      N2,YLC,YFB,daily,22:45,23:45,300,YEAR,
      N3,YFB,YTE,daily,09:00,10:00,400,YEAR,
      N4,YTE,YFB,daily,17:00,18:00,400,YEAR,
      """,
    beds: """
      YLC,Hotel,1,300,YEAR
      YTE,Inn,1,150,2027-08-01,2027-10-06
      YTE,Inn,1,250,2027-10-07,2028-07-31
      """,
    specialists: "Leah,speech,YFB,10,0,165",
    owed: """
      YLC,speech,1,1
      YTE,speech,1,1
      """,
  }

  rows = """
    1,Leah,2027-10-04,flight,Iqaluit,Kimmirut,N1,300.00
    1,Leah,2027-10-04,night,Kimmirut,,Hotel,300.00
    1,Leah,2027-10-05,service,Kimmirut,,speech,
    1,Leah,2027-10-05,flight,Kimmirut,Iqaluit,N2,300.00
    1,Leah,2027-10-05,allowance,,,,330.00
    """

  printed = """
    CHANGES
    Tour 2 is new.

    TOURS
    Tour  Specialist  Leaves          Returns              Cost  Days of service
       1  Leah        Mon 2027-10-04  Tue 2027-10-05  $1,230.00  Kimmirut 1
       2  Leah        Thu 2027-10-07  Fri 2027-10-08  $1,380.00  Kinngait 1

    SERVICE BOOKED
    Community  Service    Days  Visits  Visits begin
    Kimmirut   speech   1 of 1  1 of 1  2027-10-05
    Kinngait   speech   1 of 1  1 of 1  2027-10-08

    COSTS
    Specialist  Tours  Days away      Fares     Beds  Allowance      Total
    Leah            2          4  $1,400.00  $550.00    $660.00  $2,610.00
    All             2          4  $1,400.00  $550.00    $660.00  $2,610.00

    IF ONE FLIGHT IS CANCELED
    Tour  Flights  Chance of any  Worst to lose     What it would do
       2        2            10%  N3 on 2027-10-07  1 day of service lost
    Extra costs are before any refund for flights and beds that go unused.

    """

  with_sample(sample, () => {
    write_file("plan.csv", plan_file(rows))
    expect run_command("in --keep plan.csv --from 2027-10-06 --summary")
      == CommandResult { stdout: printed }
  })
}
