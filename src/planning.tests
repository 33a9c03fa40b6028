// The owner's own cases of planning a year, run through the real main.
import server/scenarios { CommandResult, run_command, write_file }
import ./commands { with_sample }
import ./samples { Sample, kimmirut, plan_file }

// Leah and Marc both change planes in Pangnirtung on their way home.
const one_bed = Sample {
  places: """
    YFB,Iqaluit
    YXP,Pangnirtung
    YVM,Qikiqtarjuaq
    """,
  calendars: "*,term,2027-10-05,2027-10-05",
  flights: """
    N1,YFB,YVM,daily,09:00,10:30,600,YEAR,
    N2,YVM,YXP,daily,16:30,17:10,300,YEAR,
    N3,YXP,YFB,daily,18:00,19:00,400,YEAR,
    """,
  beds: """
    YVM,Hotel,2,300,YEAR
    YXP,Lodge,1,300,YEAR
    """,
  specialists: """
    Leah,speech,YFB,10,4,165
    Marc,reading,YFB,10,4,165
    """,
  owed: """
    YVM,speech,1,1
    YVM,reading,1,1
    """,
}

test "if two specialists lose one flight and there's one bed, the second is stranded"
    with scenarios {
  printed = """
    TOURS
    Tour  Specialist  Leaves          Returns              Cost  Days of service
       1  Leah        Mon 2027-10-04  Tue 2027-10-05  $1,930.00  Qikiqtarjuaq 1
       2  Marc        Mon 2027-10-04  Tue 2027-10-05  $1,930.00  Qikiqtarjuaq 1

    SERVICE BOOKED
    Community     Service    Days  Visits  Visits begin
    Qikiqtarjuaq  speech   1 of 1  1 of 1  2027-10-05
    Qikiqtarjuaq  reading  1 of 1  1 of 1  2027-10-05

    COSTS
    Specialist  Tours  Days away      Fares     Beds  Allowance      Total
    Leah            1          2  $1,300.00  $300.00    $330.00  $1,930.00
    Marc            1          2  $1,300.00  $300.00    $330.00  $1,930.00
    All             2          4  $2,600.00  $600.00    $660.00  $3,860.00

    IF ONE FLIGHT IS CANCELED
    Tour  Flights  Chance of any  Worst to lose     What it would do
       1        3            14%  N1 on 2027-10-04  1 day of service lost
       2        3            14%  N3 on 2027-10-05  1 night stranded, home 1 day late, $565.00 more
    Extra costs are before any refund for flights and beds that go unused.

    TOUR 1: Leah, speech, 2 days
    Mon 2027-10-04  N1 Iqaluit 09:00 to Qikiqtarjuaq 10:30      Night: Hotel, Qikiqtarjuaq
    Tue 2027-10-05  Service in Qikiqtarjuaq
                    N2 Qikiqtarjuaq 16:30 to Pangnirtung 17:10
                    N3 Pangnirtung 18:00 to Iqaluit 19:00       Home
    Cost: $1,930.00 (fares $1,300.00, beds $300.00, allowance $330.00)
    If a flight is canceled:
      Mon 2027-10-04  N1 Iqaluit 09:00 to Qikiqtarjuaq 10:30 (5% chance)
          Effect: 1 day of service lost
          Tue 2027-10-05  Miss service in Qikiqtarjuaq
          Tue 2027-10-05  Skip N2 Qikiqtarjuaq 16:30 to Pangnirtung 17:10
          Tue 2027-10-05  Skip N3 Pangnirtung 18:00 to Iqaluit 19:00
          The rest of the tour is off
      Tue 2027-10-05  N2 Qikiqtarjuaq 16:30 to Pangnirtung 17:10 (5% chance)
          Effect: home 1 day late, $1,165.00 more
          Tue 2027-10-05  Skip N3 Pangnirtung 18:00 to Iqaluit 19:00
          Tue 2027-10-05  Night: Hotel, Qikiqtarjuaq
          Wed 2027-10-06  Take N2 Qikiqtarjuaq 16:30 to Pangnirtung 17:10
          Wed 2027-10-06  Take N3 Pangnirtung 18:00 to Iqaluit 19:00
      Tue 2027-10-05  N3 Pangnirtung 18:00 to Iqaluit 19:00 (5% chance)
          Effect: home 1 day late, $865.00 more
          Tue 2027-10-05  Night: Lodge, Pangnirtung
          Wed 2027-10-06  Take N3 Pangnirtung 18:00 to Iqaluit 19:00

    TOUR 2: Marc, reading, 2 days
    Mon 2027-10-04  N1 Iqaluit 09:00 to Qikiqtarjuaq 10:30      Night: Hotel, Qikiqtarjuaq
    Tue 2027-10-05  Service in Qikiqtarjuaq
                    N2 Qikiqtarjuaq 16:30 to Pangnirtung 17:10
                    N3 Pangnirtung 18:00 to Iqaluit 19:00       Home
    Cost: $1,930.00 (fares $1,300.00, beds $300.00, allowance $330.00)
    If a flight is canceled:
      Mon 2027-10-04  N1 Iqaluit 09:00 to Qikiqtarjuaq 10:30 (5% chance)
          Effect: 1 day of service lost
          Tue 2027-10-05  Miss service in Qikiqtarjuaq
          Tue 2027-10-05  Skip N2 Qikiqtarjuaq 16:30 to Pangnirtung 17:10
          Tue 2027-10-05  Skip N3 Pangnirtung 18:00 to Iqaluit 19:00
          The rest of the tour is off
      Tue 2027-10-05  N2 Qikiqtarjuaq 16:30 to Pangnirtung 17:10 (5% chance)
          Effect: home 1 day late, $1,165.00 more
          Tue 2027-10-05  Skip N3 Pangnirtung 18:00 to Iqaluit 19:00
          Tue 2027-10-05  Night: Hotel, Qikiqtarjuaq
          Wed 2027-10-06  Take N2 Qikiqtarjuaq 16:30 to Pangnirtung 17:10
          Wed 2027-10-06  Take N3 Pangnirtung 18:00 to Iqaluit 19:00
      Tue 2027-10-05  N3 Pangnirtung 18:00 to Iqaluit 19:00 (5% chance)
          Effect: 1 night stranded, home 1 day late, $565.00 more
          Tue 2027-10-05  Stranded in Pangnirtung with no bed
          Wed 2027-10-06  Take N3 Pangnirtung 18:00 to Iqaluit 19:00

    """

  with_sample(one_bed, () => {
    expect run_command("in") == CommandResult { stdout: printed }
  })
}

test "the lower tour number gets the cheaper bed, even if it left later" with scenarios {
  rows = """
    7,Leah,2027-10-03,flight,Iqaluit,Qikiqtarjuaq,N1,600.00
    7,Leah,2027-10-03,night,Qikiqtarjuaq,,Hotel,300.00
    7,Leah,2027-10-04,night,Qikiqtarjuaq,,Hotel,300.00
    7,Leah,2027-10-05,service,Qikiqtarjuaq,,speech,
    7,Leah,2027-10-05,flight,Qikiqtarjuaq,Pangnirtung,N2,300.00
    7,Leah,2027-10-05,flight,Pangnirtung,Iqaluit,N3,400.00
    7,Leah,2027-10-05,allowance,,,,495.00
    3,Marc,2027-10-04,flight,Iqaluit,Qikiqtarjuaq,N1,600.00
    3,Marc,2027-10-04,night,Qikiqtarjuaq,,Hotel,300.00
    3,Marc,2027-10-05,service,Qikiqtarjuaq,,reading,
    3,Marc,2027-10-05,flight,Qikiqtarjuaq,Pangnirtung,N2,300.00
    3,Marc,2027-10-05,flight,Pangnirtung,Iqaluit,N3,400.00
    3,Marc,2027-10-05,allowance,,,,330.00
    """

  printed = """
    CHANGES
    None.

    TOURS
    Tour  Specialist  Leaves          Returns              Cost  Days of service
       7  Leah        Sun 2027-10-03  Tue 2027-10-05  $2,395.00  Qikiqtarjuaq 1
       3  Marc        Mon 2027-10-04  Tue 2027-10-05  $1,930.00  Qikiqtarjuaq 1

    SERVICE BOOKED
    Community     Service    Days  Visits  Visits begin
    Qikiqtarjuaq  speech   1 of 1  1 of 1  2027-10-05
    Qikiqtarjuaq  reading  1 of 1  1 of 1  2027-10-05

    COSTS
    Specialist  Tours  Days away      Fares     Beds  Allowance      Total
    Leah            1          3  $1,300.00  $600.00    $495.00  $2,395.00
    Marc            1          2  $1,300.00  $300.00    $330.00  $1,930.00
    All             2          5  $2,600.00  $900.00    $825.00  $4,325.00

    IF ONE FLIGHT IS CANCELED
    Tour  Flights  Chance of any  Worst to lose     What it would do
       7        3            14%  N2 on 2027-10-05  home 1 day late, $1,165.00 more
       3        3            14%  N1 on 2027-10-04  1 day of service lost
    Extra costs are before any refund for flights and beds that go unused.

    TOUR 7: Leah, speech, 3 days
    Sun 2027-10-03  N1 Iqaluit 09:00 to Qikiqtarjuaq 10:30      Night: Hotel, Qikiqtarjuaq
    Mon 2027-10-04  No school in Qikiqtarjuaq                   Night: Hotel, Qikiqtarjuaq
    Tue 2027-10-05  Service in Qikiqtarjuaq
                    N2 Qikiqtarjuaq 16:30 to Pangnirtung 17:10
                    N3 Pangnirtung 18:00 to Iqaluit 19:00       Home
    Cost: $2,395.00 (fares $1,300.00, beds $600.00, allowance $495.00)
    If a flight is canceled:
      Sun 2027-10-03  N1 Iqaluit 09:00 to Qikiqtarjuaq 10:30 (5% chance)
          Effect: no service lost, home on time, $600.00 more
          Mon 2027-10-04  Take N1 Iqaluit 09:00 to Qikiqtarjuaq 10:30
      Tue 2027-10-05  N2 Qikiqtarjuaq 16:30 to Pangnirtung 17:10 (5% chance)
          Effect: home 1 day late, $1,165.00 more
          Tue 2027-10-05  Skip N3 Pangnirtung 18:00 to Iqaluit 19:00
          Tue 2027-10-05  Night: Hotel, Qikiqtarjuaq
          Wed 2027-10-06  Take N2 Qikiqtarjuaq 16:30 to Pangnirtung 17:10
          Wed 2027-10-06  Take N3 Pangnirtung 18:00 to Iqaluit 19:00
      Tue 2027-10-05  N3 Pangnirtung 18:00 to Iqaluit 19:00 (5% chance)
          Effect: home 1 day late, $1,015.00 more
          Tue 2027-10-05  Night: Inn, Pangnirtung
          Wed 2027-10-06  Take N3 Pangnirtung 18:00 to Iqaluit 19:00

    TOUR 3: Marc, reading, 2 days
    Mon 2027-10-04  N1 Iqaluit 09:00 to Qikiqtarjuaq 10:30      Night: Hotel, Qikiqtarjuaq
    Tue 2027-10-05  Service in Qikiqtarjuaq
                    N2 Qikiqtarjuaq 16:30 to Pangnirtung 17:10
                    N3 Pangnirtung 18:00 to Iqaluit 19:00       Home
    Cost: $1,930.00 (fares $1,300.00, beds $300.00, allowance $330.00)
    If a flight is canceled:
      Mon 2027-10-04  N1 Iqaluit 09:00 to Qikiqtarjuaq 10:30 (5% chance)
          Effect: 1 day of service lost
          Tue 2027-10-05  Miss service in Qikiqtarjuaq
          Tue 2027-10-05  Skip N2 Qikiqtarjuaq 16:30 to Pangnirtung 17:10
          Tue 2027-10-05  Skip N3 Pangnirtung 18:00 to Iqaluit 19:00
          The rest of the tour is off
      Tue 2027-10-05  N2 Qikiqtarjuaq 16:30 to Pangnirtung 17:10 (5% chance)
          Effect: home 1 day late, $1,165.00 more
          Tue 2027-10-05  Skip N3 Pangnirtung 18:00 to Iqaluit 19:00
          Tue 2027-10-05  Night: Hotel, Qikiqtarjuaq
          Wed 2027-10-06  Take N2 Qikiqtarjuaq 16:30 to Pangnirtung 17:10
          Wed 2027-10-06  Take N3 Pangnirtung 18:00 to Iqaluit 19:00
      Tue 2027-10-05  N3 Pangnirtung 18:00 to Iqaluit 19:00 (5% chance)
          Effect: home 1 day late, $865.00 more
          Tue 2027-10-05  Night: Lodge, Pangnirtung
          Wed 2027-10-06  Take N3 Pangnirtung 18:00 to Iqaluit 19:00

    """

  with_sample(Sample { ..one_bed, beds: "{one_bed.beds}\nYXP,Inn,1,450,YEAR" }, () => {
    write_file("plan.csv", plan_file(rows))
    expect run_command("in --keep plan.csv --from 2027-10-01") == CommandResult { stdout: printed }
  })
}

test "a school that opens later than the rest isn't booked before it opens" with scenarios {
  sample = Sample { ..kimmirut, calendars: "{kimmirut.calendars}\nYLC,term,2027-10-07,2027-10-08" }
  printed = """
    TOURS
    Tour  Specialist  Leaves          Returns              Cost  Days of service
       1  Leah        Wed 2027-10-06  Fri 2027-10-08  $1,695.00  Kimmirut 2

    SERVICE BOOKED
    Community  Service    Days  Visits  Visits begin
    Kimmirut   speech   2 of 2  1 of 1  2027-10-07

    COSTS
    Specialist  Tours  Days away    Fares     Beds  Allowance      Total
    Leah            1          3  $600.00  $600.00    $495.00  $1,695.00
    All             1          3  $600.00  $600.00    $495.00  $1,695.00

    IF ONE FLIGHT IS CANCELED
    Tour  Flights  Chance of any  Worst to lose     What it would do
       1        2            10%  N1 on 2027-10-06  1 day of service lost, $300.00 more
    Extra costs are before any refund for flights and beds that go unused.

    """

  with_sample(sample, () => {
    expect run_command("in --summary") == CommandResult { stdout: printed }
  })
}

test "a school's own term leaves it the other terms and all the closures, and changes no other school"
    with scenarios {
  sample = Sample {
    places: """
      YFB,Iqaluit
      YLC,Kimmirut
      YTE,Kinngait
      """,
    calendars: """
      Kimmirut,term,2027-10-06,2027-10-08
      *,term,2027-10-04,2027-10-06
      *,term,2028-03-06,2028-03-08
      *,closed,2027-10-08,2027-10-08
      Kimmirut,closed,2028-03-08,2028-03-08
      """,
    flights: """
      N1,YFB,YLC,daily,09:00,10:00,300,YEAR,
      N2,YLC,YFB,daily,17:00,18:00,300,YEAR,
      N3,YFB,YTE,daily,09:00,10:00,400,YEAR,
      N4,YTE,YFB,daily,17:00,18:00,400,YEAR,
      """,
    beds: """
      YLC,Hotel,1,300,YEAR
      YTE,Inn,1,250,YEAR
      """,
    specialists: """
      Leah,speech,YFB,10,4,165
      Marc,reading,YFB,10,4,165
      """,
    owed: """
      YLC,speech,5,2
      YTE,reading,6,2
      """,
  }

  printed = """
    TOURS
    Tour  Specialist  Leaves          Returns              Cost  Days of service
       1  Marc        Sun 2027-10-03  Wed 2027-10-06  $2,210.00  Kinngait 3
       2  Leah        Tue 2027-10-05  Thu 2027-10-07  $1,695.00  Kimmirut 2
       3  Leah        Sun 2028-03-05  Tue 2028-03-07  $1,695.00  Kimmirut 2
       4  Marc        Sun 2028-03-05  Wed 2028-03-08  $2,210.00  Kinngait 3

    SERVICE BOOKED
    Community  Service    Days  Visits  Visits begin
    Kimmirut   speech   4 of 5  2 of 2  2027-10-06 2028-03-06
    Kinngait   reading  6 of 6  2 of 2  2027-10-04 2028-03-06

    SHORT
    Kimmirut is short 1 day of speech: its calendar leaves 4 school days.

    COSTS
    Specialist  Tours  Days away      Fares       Beds  Allowance      Total
    Leah            2          6  $1,200.00  $1,200.00    $990.00  $3,390.00
    Marc            2          8  $1,600.00  $1,500.00  $1,320.00  $4,420.00
    All             4         14  $2,800.00  $2,700.00  $2,310.00  $7,810.00

    IF ONE FLIGHT IS CANCELED
    Tour  Flights  Chance of any  Worst to lose     What it would do
       1        2            10%  N3 on 2027-10-03  1 day of service lost, $400.00 more
       2        2            10%  N1 on 2027-10-05  1 day of service lost, $300.00 more
       3        2            10%  N1 on 2028-03-05  1 day of service lost, $300.00 more
       4        2            10%  N3 on 2028-03-05  1 day of service lost, $400.00 more
    Extra costs are before any refund for flights and beds that go unused.

    """

  with_sample(sample, () => {
    expect run_command("in --summary") == CommandResult { exit_code: 1, stdout: printed }
  })
}

// Leah can make two tours, and only the second can go to Kimmirut.
const two_tours = Sample {
  places: """
    YFB,Iqaluit
    YLC,Kimmirut
    YTE,Kinngait
    """,
  calendars: """
    *,term,2027-10-04,2027-10-08
    *,term,2028-03-06,2028-03-10
    YLC,closed,2027-10-04,2027-10-08
    YLC,closed,2028-03-08,2028-03-10
    """,
  flights: """
    N1,YFB,YLC,Sun,09:00,10:00,300,YEAR,
    N2,YLC,YFB,Fri,17:00,18:00,300,YEAR,
    N3,YFB,YTE,Sun,09:00,10:00,300,YEAR,
    N4,YTE,YFB,Fri,17:00,18:00,300,YEAR,
    """,
  beds: """
    YLC,Hotel,1,300,YEAR
    YTE,Inn,1,300,YEAR
    """,
  specialists: "Leah,speech,YFB,10,4,165",
  owed: """
    YTE,speech,10,2
    YLC,speech,2,1
    """,
}

test "one school doesn't get both tours while another gets nothing" with scenarios {
  printed = """
    TOURS
    Tour  Specialist  Leaves          Returns              Cost  Days of service
       1  Leah        Sun 2027-10-03  Fri 2027-10-08  $3,090.00  Kinngait 5
       2  Leah        Sun 2028-03-05  Fri 2028-03-10  $3,090.00  Kimmirut 2

    SERVICE BOOKED
    Community  Service     Days  Visits  Visits begin
    Kinngait   speech   5 of 10  1 of 2  2027-10-04
    Kimmirut   speech    2 of 2  1 of 1  2028-03-06

    SHORT
    Kinngait is short 5 days of speech: no room was found around the flights, the beds, the calendar, the other tours and the --gap between visits.

    COSTS
    Specialist  Tours  Days away      Fares       Beds  Allowance      Total
    Leah            2         12  $1,200.00  $3,000.00  $1,980.00  $6,180.00
    All             2         12  $1,200.00  $3,000.00  $1,980.00  $6,180.00

    IF ONE FLIGHT IS CANCELED
    Tour  Flights  Chance of any  Worst to lose     What it would do
       1        2            10%  N3 on 2027-10-03  5 days of service lost
       2        2            10%  N1 on 2028-03-05  2 days of service lost
    Extra costs are before any refund for flights and beds that go unused.

    """

  with_sample(two_tours, () => {
    expect run_command("in --summary {each("", "--effort 0", "--effort 100")}")
      == CommandResult { exit_code: 1, stdout: printed }
  })
}

test "a school that has had a visit leaves the last tour to one that hasn't" with scenarios {
  with_sample(two_tours, () => {
    rows = List.filled_by(5, at => "1,Leah,2027-10-0{4 + at},service,Kinngait,,speech,")
    write_file("plan.csv", plan_file(rows.join("\n")))
    printed = run_command("in --summary --keep plan.csv --from 2028-01-01").stdout
    expect printed.contains("Kinngait   speech   5 of 10")
      and printed.contains("Kimmirut   speech    2 of 2")
  })
}

test "a visit leaves the middle of its part of the year, so that the other fits too"
    with scenarios {
  sample = Sample {
    ..kimmirut,
    calendars: "*,term,2027-10-04,2027-11-05",
    specialists: "Leah,speech,YFB,6,4,165",
    owed: "YLC,speech,10,2",
  }

  printed = """
    TOURS
    Tour  Specialist  Leaves          Returns              Cost  Days of service
       1  Leah        Sun 2027-10-03  Fri 2027-10-08  $3,090.00  Kimmirut 5
       2  Leah        Sun 2027-10-31  Fri 2027-11-05  $3,090.00  Kimmirut 5

    SERVICE BOOKED
    Community  Service      Days  Visits  Visits begin
    Kimmirut   speech   10 of 10  2 of 2  2027-10-04 2027-11-01

    COSTS
    Specialist  Tours  Days away      Fares       Beds  Allowance      Total
    Leah            2         12  $1,200.00  $3,000.00  $1,980.00  $6,180.00
    All             2         12  $1,200.00  $3,000.00  $1,980.00  $6,180.00

    IF ONE FLIGHT IS CANCELED
    Tour  Flights  Chance of any  Worst to lose     What it would do
       1        2            10%  N1 on 2027-10-03  1 day of service lost, $300.00 more
       2        2            10%  N1 on 2027-10-31  1 day of service lost, $300.00 more
    Extra costs are before any refund for flights and beds that go unused.

    """

  with_sample(sample, () => {
    expect run_command("in --summary {each("", "--effort 0")}") == CommandResult { stdout: printed }
  })
}
