// What the command says that one canceled flight would do.
import server/scenarios { CommandResult, run_command, write_file }
import ./commands { with_sample }
import ./samples { Sample, kimmirut, plan_file }

test "warns of a stranded night, and of running into the next tour" with scenarios {
  sample = Sample {
    calendars: "A,term,2027-09-06,2027-09-17\nA,keep-free,2027-09-07,2027-09-07",
    beds: "A,Inn,1,50,2027-09-05,2027-09-05\nA,Inn,1,50,2027-09-09,2027-09-09",
    owed: "A,speech,2,2",
  }

  with_sample(sample, () => {
    printed = run_command("in --gap 0").stdout
    expect printed.contains("Effect: 1 night stranded, home 1 day late, $110.00 more\n")
    expect printed.contains("Mon 2027-09-06  Stranded in Ayr over a date that it keeps free\n")
    expect printed.contains("Fri 2027-09-10  Stranded in Ayr with no bed\n")
    expect printed.count("Cuts short the rest before tour 2\n") == 1
  })
}

test "warns of a return that's too late for the next tour" with scenarios {
  sample = Sample {
    flights: "1,H,A,Sun,10:00,11:00,100,SEPT,\n2,A,H,Mon,17:00,18:00,100,SEPT,",
    calendars: "A,term,2027-09-06,2027-09-17",
    owed: "A,speech,2,2",
  }

  with_sample(sample, () => {
    expect run_command("in --gap 0").stdout.count("Not home before the day that tour 2 leaves") == 1
  })
}

test "warns of a return with no day's rest beside a flight near midnight" with scenarios {
  // If Tuesday's flight home is canceled, Ann lands on Wednesday, and leaves again on Thursday.
  (lands, leaves, warnings) =
    each(("23:55", "00:05", 1), ("23:31", "09:00", 1), ("18:00", "00:29", 1), ("23:30", "00:30", 0))
  sample = Sample {
    calendars: "A,term,2027-09-07,2027-09-07\nB,term,2027-09-10,2027-09-10",
    flights: """
      1,H,A,Mon,09:00,09:45,310,SEPT,
      2,A,H,Tue,17:00,17:45,310,SEPT,
      3,A,H,Wed,17:00,{lands},310,SEPT,
      4,H,B,Thu,{leaves},10:00,590,SEPT,
      5,B,H,Fri Sat,17:00,18:20,590,SEPT,
      """,
    specialists: "Ann,speech,H,2,0,165",
    owed: "A,speech,1,1\nB,speech,1,1",
  }

  with_sample(sample, () => {
    printed = run_command("in").stdout
    expect printed.contains("Wed 2027-09-08  Take 3 Ayr 17:00 to Hub {lands}\n")
    expect printed.count("      Cuts short the rest before tour 2\n") == warnings
  })
}

test "a specialist isn't stranded beside the bed that's held for their own next tour"
    with scenarios {
  sample = Sample {
    flights: "1,H,A,Sun,10:00,11:00,100,SEPT,\n2,A,H,Mon,17:00,18:00,100,SEPT,",
    calendars: "A,term,2027-09-06,2027-09-17",
    owed: "A,speech,2,2",
  }

  with_sample(sample, () => {
    printed = run_command("in --gap 0").stdout
    expect printed.contains("      Sun 2027-09-12  Night: Inn, Ayr\n")
    expect not printed.contains("stranded")
  })
}

test "a recovery says which of the planned flights not to board" with scenarios {
  // The tour goes from Ayr to Cove by way of home and Bay. Flights 3 and 6 are the board's own.
  sample = Sample {
    places: "H,Hub\nA,Ayr\nB,Bay\nC,Cove",
    calendars: "*,term,2027-09-06,2027-09-08",
    flights: """
      1,H,A,Sun,10:00,11:00,100,SEPT,
      2,A,H,Mon,16:00,17:00,100,SEPT,
      3,H,B,Mon,18:00,19:00,0,SEPT,
      4,B,C,Tue,10:00,11:00,0,SEPT,
      5,A,H,Mon,16:30,17:15,150,SEPT,
      6,H,C,Tue,10:00,11:00,0,SEPT,
      7,C,H,Wed,17:00,18:00,0,SEPT,
      """,
    beds: "A,Inn,1,50,SEPT\nB,Lodge,1,60,SEPT\nC,Cot,1,5,SEPT",
    owed: "A,speech,1,1\nC,speech,1,1",
  }

  with_sample(sample, () => {
    expect run_command("in").stdout.contains(
      [
        "Effect: no service lost, home on time, $150.00 more",
        "Mon 2027-09-06  Skip 3 Hub 18:00 to Bay 19:00",
        "Mon 2027-09-06  Take 5 Ayr 16:30 to Hub 17:15",
        "Tue 2027-09-07  Skip 4 Bay 10:00 to Cove 11:00",
        "Tue 2027-09-07  Take 6 Hub 10:00 to Cove 11:00",
      ].join("\n      ")
    )
  })
}

test "the timetable isn't blamed when the way home only lacks a bed" with scenarios {
  sample = Sample {
    flights: """
      1,H,A,daily,10:00,11:00,100,SEPT,
      2,A,H,daily,17:00,18:00,100,2027-09-07,2027-09-07,
      3,A,B,daily,18:00,19:00,100,SEPT,
      4,B,H,daily,09:00,10:00,100,SEPT,
      """,
    beds: "A,Inn,1,50,SEPT",
  }

  with_sample(sample, () => {
    expect run_command("in").stdout.contains("Effect: no way home with a bed at each stop\n")
  })
}

// Leah and Marc both change planes in Pangnirtung on their way home.
const one_bed = Sample {
  places: """
    YFB,Iqaluit
    YXP,Pangnirtung
    YVM,Qikiqtarjuaq
    """,
  calendars: "*,term,2027-10-05,2027-10-05",
  flights: """
    N1,YFB,YVM,daily,09:00,10:30,600,YEAR,
    N2,YVM,YXP,daily,16:30,17:10,300,YEAR,
    N3,YXP,YFB,daily,18:00,19:00,400,YEAR,
    """,
  beds: """
    YVM,Hotel,2,300,YEAR
    YXP,Lodge,1,300,YEAR
    """,
  specialists: """
    Leah,speech,YFB,10,4,165
    Marc,reading,YFB,10,4,165
    """,
  owed: """
    YVM,speech,1,1
    YVM,reading,1,1
    """,
}

test "if two specialists lose one flight and there's one bed, the second is stranded"
    with scenarios {
  printed = """
    TOURS
    Tour  Specialist  Leaves          Returns              Cost  Days of service
       1  Leah        Mon 2027-10-04  Tue 2027-10-05  $1,930.00  Qikiqtarjuaq 1
       2  Marc        Mon 2027-10-04  Tue 2027-10-05  $1,930.00  Qikiqtarjuaq 1

    SERVICE BOOKED
    Community     Service    Days  Visits  Visits begin
    Qikiqtarjuaq  speech   1 of 1  1 of 1  2027-10-05
    Qikiqtarjuaq  reading  1 of 1  1 of 1  2027-10-05

    COSTS
    Specialist  Tours  Days away      Fares     Beds  Allowance      Total
    Leah            1          2  $1,300.00  $300.00    $330.00  $1,930.00
    Marc            1          2  $1,300.00  $300.00    $330.00  $1,930.00
    All             2          4  $2,600.00  $600.00    $660.00  $3,860.00

    IF ONE FLIGHT IS CANCELED
    Tour  Flights  Chance of any  Worst to lose     What it would do
       1        3            14%  N1 on 2027-10-04  1 day of service lost
       2        3            14%  N3 on 2027-10-05  1 night stranded, home 1 day late, $565.00 more
    Extra costs are before any refund for flights and beds that go unused.

    TOUR 1: Leah, speech, 2 days
    Mon 2027-10-04  N1 Iqaluit 09:00 to Qikiqtarjuaq 10:30      Night: Hotel, Qikiqtarjuaq
    Tue 2027-10-05  Service in Qikiqtarjuaq
                    N2 Qikiqtarjuaq 16:30 to Pangnirtung 17:10
                    N3 Pangnirtung 18:00 to Iqaluit 19:00       Home
    Cost: $1,930.00 (fares $1,300.00, beds $300.00, allowance $330.00)
    If a flight is canceled:
      Mon 2027-10-04  N1 Iqaluit 09:00 to Qikiqtarjuaq 10:30 (5% chance)
          Effect: 1 day of service lost
          Tue 2027-10-05  Miss service in Qikiqtarjuaq
          Tue 2027-10-05  Skip N2 Qikiqtarjuaq 16:30 to Pangnirtung 17:10
          Tue 2027-10-05  Skip N3 Pangnirtung 18:00 to Iqaluit 19:00
          The rest of the tour is off
      Tue 2027-10-05  N2 Qikiqtarjuaq 16:30 to Pangnirtung 17:10 (5% chance)
          Effect: home 1 day late, $1,165.00 more
          Tue 2027-10-05  Skip N3 Pangnirtung 18:00 to Iqaluit 19:00
          Tue 2027-10-05  Night: Hotel, Qikiqtarjuaq
          Wed 2027-10-06  Take N2 Qikiqtarjuaq 16:30 to Pangnirtung 17:10
          Wed 2027-10-06  Take N3 Pangnirtung 18:00 to Iqaluit 19:00
      Tue 2027-10-05  N3 Pangnirtung 18:00 to Iqaluit 19:00 (5% chance)
          Effect: home 1 day late, $865.00 more
          Tue 2027-10-05  Night: Lodge, Pangnirtung
          Wed 2027-10-06  Take N3 Pangnirtung 18:00 to Iqaluit 19:00

    TOUR 2: Marc, reading, 2 days
    Mon 2027-10-04  N1 Iqaluit 09:00 to Qikiqtarjuaq 10:30      Night: Hotel, Qikiqtarjuaq
    Tue 2027-10-05  Service in Qikiqtarjuaq
                    N2 Qikiqtarjuaq 16:30 to Pangnirtung 17:10
                    N3 Pangnirtung 18:00 to Iqaluit 19:00       Home
    Cost: $1,930.00 (fares $1,300.00, beds $300.00, allowance $330.00)
    If a flight is canceled:
      Mon 2027-10-04  N1 Iqaluit 09:00 to Qikiqtarjuaq 10:30 (5% chance)
          Effect: 1 day of service lost
          Tue 2027-10-05  Miss service in Qikiqtarjuaq
          Tue 2027-10-05  Skip N2 Qikiqtarjuaq 16:30 to Pangnirtung 17:10
          Tue 2027-10-05  Skip N3 Pangnirtung 18:00 to Iqaluit 19:00
          The rest of the tour is off
      Tue 2027-10-05  N2 Qikiqtarjuaq 16:30 to Pangnirtung 17:10 (5% chance)
          Effect: home 1 day late, $1,165.00 more
          Tue 2027-10-05  Skip N3 Pangnirtung 18:00 to Iqaluit 19:00
          Tue 2027-10-05  Night: Hotel, Qikiqtarjuaq
          Wed 2027-10-06  Take N2 Qikiqtarjuaq 16:30 to Pangnirtung 17:10
          Wed 2027-10-06  Take N3 Pangnirtung 18:00 to Iqaluit 19:00
      Tue 2027-10-05  N3 Pangnirtung 18:00 to Iqaluit 19:00 (5% chance)
          Effect: 1 night stranded, home 1 day late, $565.00 more
          Tue 2027-10-05  Stranded in Pangnirtung with no bed
          Wed 2027-10-06  Take N3 Pangnirtung 18:00 to Iqaluit 19:00

    """

  with_sample(one_bed, () => {
    expect run_command("in") == CommandResult { stdout: printed }
  })
}

test "the lower tour number gets the cheaper bed, even if it left later" with scenarios {
  rows = """
    7,Leah,2027-10-03,flight,Iqaluit,Qikiqtarjuaq,N1,600.00
    7,Leah,2027-10-03,night,Qikiqtarjuaq,,Hotel,300.00
    7,Leah,2027-10-04,night,Qikiqtarjuaq,,Hotel,300.00
    7,Leah,2027-10-05,service,Qikiqtarjuaq,,speech,
    7,Leah,2027-10-05,flight,Qikiqtarjuaq,Pangnirtung,N2,300.00
    7,Leah,2027-10-05,flight,Pangnirtung,Iqaluit,N3,400.00
    7,Leah,2027-10-05,allowance,,,,495.00
    3,Marc,2027-10-04,flight,Iqaluit,Qikiqtarjuaq,N1,600.00
    3,Marc,2027-10-04,night,Qikiqtarjuaq,,Hotel,300.00
    3,Marc,2027-10-05,service,Qikiqtarjuaq,,reading,
    3,Marc,2027-10-05,flight,Qikiqtarjuaq,Pangnirtung,N2,300.00
    3,Marc,2027-10-05,flight,Pangnirtung,Iqaluit,N3,400.00
    3,Marc,2027-10-05,allowance,,,,330.00
    """

  printed = """
    CHANGES
    None.

    TOURS
    Tour  Specialist  Leaves          Returns              Cost  Days of service
       7  Leah        Sun 2027-10-03  Tue 2027-10-05  $2,395.00  Qikiqtarjuaq 1
       3  Marc        Mon 2027-10-04  Tue 2027-10-05  $1,930.00  Qikiqtarjuaq 1

    SERVICE BOOKED
    Community     Service    Days  Visits  Visits begin
    Qikiqtarjuaq  speech   1 of 1  1 of 1  2027-10-05
    Qikiqtarjuaq  reading  1 of 1  1 of 1  2027-10-05

    COSTS
    Specialist  Tours  Days away      Fares     Beds  Allowance      Total
    Leah            1          3  $1,300.00  $600.00    $495.00  $2,395.00
    Marc            1          2  $1,300.00  $300.00    $330.00  $1,930.00
    All             2          5  $2,600.00  $900.00    $825.00  $4,325.00

    IF ONE FLIGHT IS CANCELED
    Tour  Flights  Chance of any  Worst to lose     What it would do
       7        3            14%  N2 on 2027-10-05  home 1 day late, $1,165.00 more
       3        3            14%  N1 on 2027-10-04  1 day of service lost
    Extra costs are before any refund for flights and beds that go unused.

    TOUR 7: Leah, speech, 3 days
    Sun 2027-10-03  N1 Iqaluit 09:00 to Qikiqtarjuaq 10:30      Night: Hotel, Qikiqtarjuaq
    Mon 2027-10-04  No school in Qikiqtarjuaq                   Night: Hotel, Qikiqtarjuaq
    Tue 2027-10-05  Service in Qikiqtarjuaq
                    N2 Qikiqtarjuaq 16:30 to Pangnirtung 17:10
                    N3 Pangnirtung 18:00 to Iqaluit 19:00       Home
    Cost: $2,395.00 (fares $1,300.00, beds $600.00, allowance $495.00)
    If a flight is canceled:
      Sun 2027-10-03  N1 Iqaluit 09:00 to Qikiqtarjuaq 10:30 (5% chance)
          Effect: no service lost, home on time, $600.00 more
          Mon 2027-10-04  Take N1 Iqaluit 09:00 to Qikiqtarjuaq 10:30
      Tue 2027-10-05  N2 Qikiqtarjuaq 16:30 to Pangnirtung 17:10 (5% chance)
          Effect: home 1 day late, $1,165.00 more
          Tue 2027-10-05  Skip N3 Pangnirtung 18:00 to Iqaluit 19:00
          Tue 2027-10-05  Night: Hotel, Qikiqtarjuaq
          Wed 2027-10-06  Take N2 Qikiqtarjuaq 16:30 to Pangnirtung 17:10
          Wed 2027-10-06  Take N3 Pangnirtung 18:00 to Iqaluit 19:00
      Tue 2027-10-05  N3 Pangnirtung 18:00 to Iqaluit 19:00 (5% chance)
          Effect: home 1 day late, $1,015.00 more
          Tue 2027-10-05  Night: Inn, Pangnirtung
          Wed 2027-10-06  Take N3 Pangnirtung 18:00 to Iqaluit 19:00

    TOUR 3: Marc, reading, 2 days
    Mon 2027-10-04  N1 Iqaluit 09:00 to Qikiqtarjuaq 10:30      Night: Hotel, Qikiqtarjuaq
    Tue 2027-10-05  Service in Qikiqtarjuaq
                    N2 Qikiqtarjuaq 16:30 to Pangnirtung 17:10
                    N3 Pangnirtung 18:00 to Iqaluit 19:00       Home
    Cost: $1,930.00 (fares $1,300.00, beds $300.00, allowance $330.00)
    If a flight is canceled:
      Mon 2027-10-04  N1 Iqaluit 09:00 to Qikiqtarjuaq 10:30 (5% chance)
          Effect: 1 day of service lost
          Tue 2027-10-05  Miss service in Qikiqtarjuaq
          Tue 2027-10-05  Skip N2 Qikiqtarjuaq 16:30 to Pangnirtung 17:10
          Tue 2027-10-05  Skip N3 Pangnirtung 18:00 to Iqaluit 19:00
          The rest of the tour is off
      Tue 2027-10-05  N2 Qikiqtarjuaq 16:30 to Pangnirtung 17:10 (5% chance)
          Effect: home 1 day late, $1,165.00 more
          Tue 2027-10-05  Skip N3 Pangnirtung 18:00 to Iqaluit 19:00
          Tue 2027-10-05  Night: Hotel, Qikiqtarjuaq
          Wed 2027-10-06  Take N2 Qikiqtarjuaq 16:30 to Pangnirtung 17:10
          Wed 2027-10-06  Take N3 Pangnirtung 18:00 to Iqaluit 19:00
      Tue 2027-10-05  N3 Pangnirtung 18:00 to Iqaluit 19:00 (5% chance)
          Effect: home 1 day late, $865.00 more
          Tue 2027-10-05  Night: Lodge, Pangnirtung
          Wed 2027-10-06  Take N3 Pangnirtung 18:00 to Iqaluit 19:00

    """

  with_sample(Sample { ..one_bed, beds: "{one_bed.beds}\nYXP,Inn,1,450,YEAR" }, () => {
    write_file("plan.csv", plan_file(rows))
    expect run_command("in --keep plan.csv --from 2027-10-01") == CommandResult { stdout: printed }
  })
}

test "a tour that's under way is history, and takes no turn at the beds" with scenarios {
  rows = """
    1,Leah,2027-10-03,flight,Iqaluit,Qikiqtarjuaq,N1,600.00
    1,Leah,2027-10-03,night,Qikiqtarjuaq,,Hotel,300.00
    1,Leah,2027-10-04,night,Qikiqtarjuaq,,Hotel,300.00
    1,Leah,2027-10-05,service,Qikiqtarjuaq,,speech,
    1,Leah,2027-10-05,flight,Qikiqtarjuaq,Pangnirtung,N2,300.00
    1,Leah,2027-10-05,flight,Pangnirtung,Iqaluit,N3,400.00
    1,Leah,2027-10-05,allowance,,,,495.00
    """

  printed = """
    CHANGES
    Tour 2 is new.

    TOURS
    Tour  Specialist  Leaves          Returns              Cost  Days of service
       1  Leah        Sun 2027-10-03  Tue 2027-10-05  $2,395.00  Qikiqtarjuaq 1
       2  Marc        Mon 2027-10-04  Tue 2027-10-05  $1,930.00  Qikiqtarjuaq 1

    SERVICE BOOKED
    Community     Service    Days  Visits  Visits begin
    Qikiqtarjuaq  speech   1 of 1  1 of 1  2027-10-05
    Qikiqtarjuaq  reading  1 of 1  1 of 1  2027-10-05

    COSTS
    Specialist  Tours  Days away      Fares     Beds  Allowance      Total
    Leah            1          3  $1,300.00  $600.00    $495.00  $2,395.00
    Marc            1          2  $1,300.00  $300.00    $330.00  $1,930.00
    All             2          5  $2,600.00  $900.00    $825.00  $4,325.00

    IF ONE FLIGHT IS CANCELED
    Tour  Flights  Chance of any  Worst to lose     What it would do
       2        3            14%  N1 on 2027-10-04  1 day of service lost
    Extra costs are before any refund for flights and beds that go unused.

    TOUR 2: Marc, reading, 2 days
    Mon 2027-10-04  N1 Iqaluit 09:00 to Qikiqtarjuaq 10:30      Night: Hotel, Qikiqtarjuaq
    Tue 2027-10-05  Service in Qikiqtarjuaq
                    N2 Qikiqtarjuaq 16:30 to Pangnirtung 17:10
                    N3 Pangnirtung 18:00 to Iqaluit 19:00       Home
    Cost: $1,930.00 (fares $1,300.00, beds $300.00, allowance $330.00)
    If a flight is canceled:
      Mon 2027-10-04  N1 Iqaluit 09:00 to Qikiqtarjuaq 10:30 (5% chance)
          Effect: 1 day of service lost
          Tue 2027-10-05  Miss service in Qikiqtarjuaq
          Tue 2027-10-05  Skip N2 Qikiqtarjuaq 16:30 to Pangnirtung 17:10
          Tue 2027-10-05  Skip N3 Pangnirtung 18:00 to Iqaluit 19:00
          The rest of the tour is off
      Tue 2027-10-05  N2 Qikiqtarjuaq 16:30 to Pangnirtung 17:10 (5% chance)
          Effect: home 1 day late, $1,165.00 more
          Tue 2027-10-05  Skip N3 Pangnirtung 18:00 to Iqaluit 19:00
          Tue 2027-10-05  Night: Hotel, Qikiqtarjuaq
          Wed 2027-10-06  Take N2 Qikiqtarjuaq 16:30 to Pangnirtung 17:10
          Wed 2027-10-06  Take N3 Pangnirtung 18:00 to Iqaluit 19:00
      Tue 2027-10-05  N3 Pangnirtung 18:00 to Iqaluit 19:00 (5% chance)
          Effect: home 1 day late, $865.00 more
          Tue 2027-10-05  Night: Lodge, Pangnirtung
          Wed 2027-10-06  Take N3 Pangnirtung 18:00 to Iqaluit 19:00

    """

  with_sample(one_bed, () => {
    write_file("plan.csv", plan_file(rows))
    expect run_command("in --keep plan.csv --from 2027-10-04") == CommandResult { stdout: printed }
  })
}

test "a date that's kept free strands the nights on both sides of it" with scenarios {
  sample = Sample {
    ..kimmirut,
    calendars: """
      *,term,2027-10-05,2027-10-05
      YLC,keep-free,2027-10-06,2027-10-06
      """,
    flights: """
      N1,YFB,YLC,daily,09:00,10:00,300,YEAR,
      N2,YLC,YFB,Tue Fri,17:00,18:00,300,YEAR,
      """,
    owed: "YLC,speech,1,1",
  }

  printed = """
    TOURS
    Tour  Specialist  Leaves          Returns              Cost  Days of service
       1  Leah        Mon 2027-10-04  Tue 2027-10-05  $1,230.00  Kimmirut 1

    SERVICE BOOKED
    Community  Service    Days  Visits  Visits begin
    Kimmirut   speech   1 of 1  1 of 1  2027-10-05

    COSTS
    Specialist  Tours  Days away    Fares     Beds  Allowance      Total
    Leah            1          2  $600.00  $300.00    $330.00  $1,230.00
    All             1          2  $600.00  $300.00    $330.00  $1,230.00

    IF ONE FLIGHT IS CANCELED
    Tour  Flights  Chance of any  Worst to lose     What it would do
       1        2            10%  N2 on 2027-10-05  2 nights stranded, home 3 days late, $1,095.00 more
    Extra costs are before any refund for flights and beds that go unused.

    TOUR 1: Leah, speech, 2 days
    Mon 2027-10-04  N1 Iqaluit 09:00 to Kimmirut 10:00  Night: Hotel, Kimmirut
    Tue 2027-10-05  Service in Kimmirut
                    N2 Kimmirut 17:00 to Iqaluit 18:00  Home
    Cost: $1,230.00 (fares $600.00, beds $300.00, allowance $330.00)
    If a flight is canceled:
      Mon 2027-10-04  N1 Iqaluit 09:00 to Kimmirut 10:00 (5% chance)
          Effect: 1 day of service lost
          Tue 2027-10-05  Miss service in Kimmirut
          Tue 2027-10-05  Skip N2 Kimmirut 17:00 to Iqaluit 18:00
          The rest of the tour is off
      Tue 2027-10-05  N2 Kimmirut 17:00 to Iqaluit 18:00 (5% chance)
          Effect: 2 nights stranded, home 3 days late, $1,095.00 more
          Tue 2027-10-05  Stranded in Kimmirut over a date that it keeps free
          Wed 2027-10-06  Stranded in Kimmirut over a date that it keeps free
          Thu 2027-10-07  Night: Hotel, Kimmirut
          Fri 2027-10-08  Take N2 Kimmirut 17:00 to Iqaluit 18:00

    """

  with_sample(sample, () => {
    expect run_command("in") == CommandResult { stdout: printed }
  })
}
