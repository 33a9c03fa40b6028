// How the command shares out a shortage, makes room, and says why a school is short.
import random
import server/scenarios { CommandResult, run_command, write_file }
import ./commands { with_sample }
import ./offices
import ./samples { Sample, kimmirut, plan_file }
import ./summary_audit

test "says what's short and why, and exits with 1" with scenarios {
  (sample, reason) = each(
    (Sample { specialists: "" }, "no specialist gives that service"),
    (
      Sample { specialists: "Ann,speech,A,10,2,10" },
      "it's the specialist's home, and work at home isn't planned here",
    ),
    (Sample { calendars: "B,term,SEPT" }, "its calendar leaves 0 school days"),
    (Sample { beds: "A,Inn,0,50,SEPT" }, "it has no bed on a school night"),
    (Sample { flights: "" }, "no flight goes there"),
    (Sample { flights: "1,H,A,daily,10:00,11:00,100,SEPT," }, "no flight leaves there"),
    (
      Sample {
        specialists: "Ann,speech,H,10,2,10",
        calendars: "A,term,2027-11-01,2027-11-30",
        beds: "A,Inn,1,50,2027-11-01,2027-11-30",
      },
      "no room was found around the flights, the beds, the calendar, the other tours and the --gap between visits",
    ),
  )
  with_sample(sample, () => {
    result = run_command("in")
    expect result.exit_code == 1
    expect result.stdout.contains("\nSHORT\nAyr is short 2 days of speech: {reason}.\n")

    // Only the last reason gives way to a --from that's too late.
    expect run_command("in --from 2028-01-01").stdout.contains(reason)
      == not reason.starts_with("no room was found")
  })
}

test "a shortage names --from just when its own school isn't open after that date" with scenarios {
  // Ayr's last day is Friday the 17th, unless a row below takes it away.
  terms = "A,term,2027-09-06,2027-09-19\nB,term,SEPT"
  (row, from, reason) = each(
    ("", "0001-01-01", "no room was found"),
    ("", "2027-09-16", "no room was found"),
    ("", "2027-09-17", "it has no school day left after --from."),
    ("", "9999-12-31", "it has no school day left after --from."),
    ("A,closed,2027-09-17,2027-09-17", "2027-09-16", "it has no school day left after --from."),
    ("A,keep-free,2027-09-17,2027-09-17", "2027-09-16", "no room was found"),
  )
  with_sample(Sample { calendars: "{terms}\n{row}", specialists: "Ann,speech,H,2,2,10" }, () => {
    expect run_command("in --from {from}").stdout.contains(" of speech: {reason}")
  })
}

test "a school that's short only because of --gap is told of it" with scenarios {
  sample = Sample {
    calendars: "*,term,2027-09-07,2027-09-07\n*,term,2027-09-21,2027-09-21",
    beds: "A,Inn,1,50,2027-09-06,2027-09-06\nA,Inn,1,90,2027-09-20,2027-09-20",
    owed: "A,speech,2,2",
  }

  with_sample(sample, () => {
    expect run_command("in --gap 13").exit_code == 0
    expect run_command("in").stdout.contains(
      "\nAyr is short 1 day of speech: no room was found around the flights, the beds, the calendar, the other tours and the --gap between visits.\n"
    )
  })
}

// Returns how many of a random board's shortages go away with no gap between visits.
fn check_gap_is_blamed(seed: u32) -> Int {
  var rng = random.new(seed), cured = 0
  with_sample(offices.random_office(edit rng).sample(edit rng), () => {
    [with_gap, without] = [21, 0].map(gap => {
      summary_audit.section(run_command("in --summary --effort 0 --gap {gap}").stdout, "SHORT")
        else []
    }) else panic("two")

    for line in with_gap {
      (school, _) = line.cut_text(" is short ")
      service = line.cut(':').0.cut_text(" of ").1 else panic("{line} names no service")
      if without.any(other => other.starts_with(school) and other.contains(service)) { continue }
      expect line.contains("--gap")
      cured += 1
    }
  })

  cured
}

test "whenever a smaller --gap would end a shortage, its reason names --gap" with scenarios {
  expect List.filled_by(40, seed => check_gap_is_blamed(u32(seed))).sum() >= 10
}

// Leah can make two tours, and only the second can go to Kimmirut.
const two_tours = Sample {
  places: """
    YFB,Iqaluit
    YLC,Kimmirut
    YTE,Kinngait
    """,
  calendars: """
    *,term,2027-10-04,2027-10-08
    *,term,2028-03-06,2028-03-10
    YLC,closed,2027-10-04,2027-10-08
    YLC,closed,2028-03-08,2028-03-10
    """,
  flights: """
    N1,YFB,YLC,Sun,09:00,10:00,300,YEAR,
    N2,YLC,YFB,Fri,17:00,18:00,300,YEAR,
    N3,YFB,YTE,Sun,09:00,10:00,300,YEAR,
    N4,YTE,YFB,Fri,17:00,18:00,300,YEAR,
    """,
  beds: """
    YLC,Hotel,1,300,YEAR
    YTE,Inn,1,300,YEAR
    """,
  specialists: "Leah,speech,YFB,10,4,165",
  owed: """
    YTE,speech,10,2
    YLC,speech,2,1
    """,
}

test "one school doesn't get both tours while another gets nothing" with scenarios {
  printed = """
    TOURS
    Tour  Specialist  Leaves          Returns              Cost  Days of service
       1  Leah        Sun 2027-10-03  Fri 2027-10-08  $3,090.00  Kinngait 5
       2  Leah        Sun 2028-03-05  Fri 2028-03-10  $3,090.00  Kimmirut 2

    SERVICE BOOKED
    Community  Service     Days  Visits  Visits begin
    Kinngait   speech   5 of 10  1 of 2  2027-10-04
    Kimmirut   speech    2 of 2  1 of 1  2028-03-06

    SHORT
    Kinngait is short 5 days of speech: no room was found around the flights, the beds, the calendar, the other tours and the --gap between visits.

    COSTS
    Specialist  Tours  Days away      Fares       Beds  Allowance      Total
    Leah            2         12  $1,200.00  $3,000.00  $1,980.00  $6,180.00
    All             2         12  $1,200.00  $3,000.00  $1,980.00  $6,180.00

    IF ONE FLIGHT IS CANCELED
    Tour  Flights  Chance of any  Worst to lose     What it would do
       1        2            10%  N3 on 2027-10-03  5 days of service lost
       2        2            10%  N1 on 2028-03-05  2 days of service lost
    Extra costs are before any refund for flights and beds that go unused.

    """

  with_sample(two_tours, () => {
    expect run_command("in --summary {each("", "--effort 0", "--effort 100")}")
      == CommandResult { exit_code: 1, stdout: printed }
  })
}

test "a school that has had a visit leaves the last tour to one that hasn't" with scenarios {
  with_sample(two_tours, () => {
    rows = List.filled_by(5, at => "1,Leah,2027-10-0{4 + at},service,Kinngait,,speech,")
    write_file("plan.csv", plan_file(rows.join("\n")))
    printed = run_command("in --summary --keep plan.csv --from 2028-01-01").stdout
    expect printed.contains("Kinngait   speech   5 of 10")
      and printed.contains("Kimmirut   speech    2 of 2")
  })
}

test "a visit leaves the middle of its part of the year, so that the other fits too"
    with scenarios {
  sample = Sample {
    ..kimmirut,
    calendars: "*,term,2027-10-04,2027-11-05",
    specialists: "Leah,speech,YFB,6,4,165",
    owed: "YLC,speech,10,2",
  }

  printed = """
    TOURS
    Tour  Specialist  Leaves          Returns              Cost  Days of service
       1  Leah        Sun 2027-10-03  Fri 2027-10-08  $3,090.00  Kimmirut 5
       2  Leah        Sun 2027-10-31  Fri 2027-11-05  $3,090.00  Kimmirut 5

    SERVICE BOOKED
    Community  Service      Days  Visits  Visits begin
    Kimmirut   speech   10 of 10  2 of 2  2027-10-04 2027-11-01

    COSTS
    Specialist  Tours  Days away      Fares       Beds  Allowance      Total
    Leah            2         12  $1,200.00  $3,000.00  $1,980.00  $6,180.00
    All             2         12  $1,200.00  $3,000.00  $1,980.00  $6,180.00

    IF ONE FLIGHT IS CANCELED
    Tour  Flights  Chance of any  Worst to lose     What it would do
       1        2            10%  N1 on 2027-10-03  1 day of service lost, $300.00 more
       2        2            10%  N1 on 2027-10-31  1 day of service lost, $300.00 more
    Extra costs are before any refund for flights and beds that go unused.

    """

  with_sample(sample, () => {
    expect run_command("in --summary {each("", "--effort 0")}") == CommandResult { stdout: printed }
  })
}

test "a school with nothing joins the only tour, whose other visit is cut short" with scenarios {
  sample = Sample {
    ..kimmirut,
    places: """
      YFB,Iqaluit
      YLC,Kimmirut
      YTE,Kinngait
      """,
    flights: """
      N1,YFB,YLC,daily,09:00,10:00,300,YEAR,
      N2,YLC,YFB,daily,17:00,18:00,300,YEAR,
      N3,YLC,YTE,Wed,16:00,16:45,200,YEAR,
      N4,YTE,YFB,daily,17:00,18:00,400,YEAR,
      """,
    beds: """
      YLC,Hotel,1,300,YEAR
      YTE,Inn,1,250,YEAR
      """,
    specialists: "Leah,speech,YFB,6,4,165",
    owed: """
      YLC,speech,5,1
      YTE,speech,2,1
      """,
  }

  printed = """
    TOURS
    Tour  Specialist  Leaves          Returns              Cost  Days of service
       1  Leah        Sun 2027-10-03  Fri 2027-10-08  $3,290.00  Kimmirut 3, Kinngait 2

    SERVICE BOOKED
    Community  Service    Days  Visits  Visits begin
    Kimmirut   speech   3 of 5  1 of 1  2027-10-04
    Kinngait   speech   2 of 2  1 of 1  2027-10-07

    SHORT
    Kimmirut is short 2 days of speech: no room was found around the flights, the beds, the calendar, the other tours and the --gap between visits.

    COSTS
    Specialist  Tours  Days away    Fares       Beds  Allowance      Total
    Leah            1          6  $900.00  $1,400.00    $990.00  $3,290.00
    All             1          6  $900.00  $1,400.00    $990.00  $3,290.00

    IF ONE FLIGHT IS CANCELED
    Tour  Flights  Chance of any  Worst to lose     What it would do
       1        3            14%  N3 on 2027-10-06  2 days of service lost, $300.00 more
    Extra costs are before any refund for flights and beds that go unused.

    """

  with_sample(sample, () => {
    expect run_command("in --summary") == CommandResult { exit_code: 1, stdout: printed }
  })
}
