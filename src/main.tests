// These tests run the real main on a simulated machine.
import random
import server/scenarios {
  CommandResult, check_all_or_nothing, check_concurrent, read_file, run_command, start_command,
  write_file,
}
import ./audit
import ./commands { refusal, with_sample }
import ./offices
import ./recovery_audit
import ./samples { Sample }
import ./summary_audit

const summary = """
  TOURS
  Tour  Specialist  Leaves          Returns            Cost  Days of service
     1  Ann         Sun 2027-09-05  Tue 2027-09-07  $330.00  Ayr 2

  SERVICE BOOKED
  Community  Service    Days  Visits  Visits begin
  Ayr        speech   2 of 2  1 of 1  2027-09-06

  COSTS
  Specialist  Tours  Days away    Fares     Beds  Allowance    Total
  Ann             1          3  $200.00  $100.00     $30.00  $330.00
  All             1          3  $200.00  $100.00     $30.00  $330.00

  IF ONE FLIGHT IS CANCELED
  Tour  Flights  Chance of any  Worst to lose    What it would do
     1        2            10%  1 on 2027-09-05  1 day of service lost, $100.00 more
  Extra costs are before any refund for flights and beds that go unused.

  """

test "prints the tours, the service and the costs" with scenarios {
  with_sample(Sample {}, () => {
    expect run_command("in --summary") == CommandResult { stdout: summary }
  })
}

const itinerary = """
  TOUR 1: Ann, speech, 7 days
  Thu 2027-09-09  1 Hub 09:00 to Bay 10:00
                  1 Bay 10:10 to Ayr 11:00  Night: Inn, Ayr
  Fri 2027-09-10  Service in Ayr            Night: Inn, Ayr
  Sat 2027-09-11  No school in Ayr          Night: Inn, Ayr
  Sun 2027-09-12  No school in Ayr          Night: Inn, Ayr
  Mon 2027-09-13  Service in Ayr            Night: Inn, Ayr
  Tue 2027-09-14  Wait in Ayr               Night: Inn, Ayr
  Wed 2027-09-15  2 Ayr 09:00 to Hub 10:00  Home
  Cost: $1,670.50 (fares $1,300.50, beds $300.00, allowance $70.00)
  If a flight is canceled:
    Thu 2027-09-09  1 Hub 09:00 to Bay 10:00 (5% chance)
        Effect: 2 days of service lost
        Thu 2027-09-09  Skip 1 Bay 10:10 to Ayr 11:00
        Fri 2027-09-10  Miss service in Ayr
        Mon 2027-09-13  Miss service in Ayr
        Wed 2027-09-15  Skip 2 Ayr 09:00 to Hub 10:00
        The rest of the tour is off
    Thu 2027-09-09  1 Bay 10:10 to Ayr 11:00 (5% chance)
        Effect: 2 days of service lost, $160.00 more
        Thu 2027-09-09  Night: Lodge, Bay
        Fri 2027-09-10  Miss service in Ayr
        Fri 2027-09-10  Take 3 Bay 09:00 to Hub 10:00
        Mon 2027-09-13  Miss service in Ayr
        Wed 2027-09-15  Skip 2 Ayr 09:00 to Hub 10:00
    Wed 2027-09-15  2 Ayr 09:00 to Hub 10:00 (5% chance)
        Effect: no way home in the timetable

  """

const weekly_flights = """
  1,H,B,Thu,09:00,10:00,1000.50,SEPT,
  1,B,A,Thu,10:10,11:00,200,SEPT,
  2,A,H,Wed,09:00,10:00,100,2027-09-15,2027-09-15,
  3,B,H,Fri,09:00,10:00,100,SEPT,
  """

test "prints each tour day by day, and what losing each of its flights would do" with scenarios {
  with_sample(
    Sample { flights: weekly_flights, beds: "A,Inn,1,50,2027-09-09,2027-09-30\nB,Lodge,1,60,SEPT" },
    () => {
      expect run_command("in").stdout == "{run_command("in --summary").stdout}\n{itinerary}"
    },
  )
}

test "the weather moves a tour, unless delays cost nothing" with scenarios {
  with_sample(Sample { weather: "A,2027-09-01,2027-09-19,40" }, () => {
    expect run_command("in").stdout.contains("Mon 2027-09-20  Wed 2027-09-22")
    expect run_command("in --summary --delay-cost 0").stdout == summary.replace("10%", "64%")
  })
}

// A daily plane goes to Resolute, and a Tuesday morning one goes on to Grise Fiord.
const grise_fiord = Sample {
  places: "YFB,Iqaluit\nYRB,Resolute\nYGZ,Grise Fiord",
  calendars: "*,term,2027-09-08,2027-09-09",
  flights: """
    N1,YFB,YRB,daily,14:00,18:00,1500,SEPT,
    N2,YRB,YGZ,Tue,09:00,10:30,560,SEPT,
    N3,YGZ,YRB,Thu,16:10,17:40,560,SEPT,
    N4,YRB,YFB,daily,18:30,22:30,1500,SEPT,
    """,
  beds: "YRB,Hotel,2,350,SEPT\nYGZ,Lodge,1,340,SEPT",
  specialists: "Leah,speech,YFB,10,4,165",
  owed: "YGZ,speech,2,1",
}

test "keeps a day in hand before a weekly connection, if that costs less than the risk"
    with scenarios {
  // The extra day costs $515. A week's delay weighs $525, or $490 at $1,400 a day.
  (options, tour) = each(
    ("", "Sun 2027-09-05  Thu 2027-09-09  $6,325.00"),
    ("--delay-cost 100000", "Sun 2027-09-05  Thu 2027-09-09  $6,325.00"),
    ("--delay-cost 1400", "Mon 2027-09-06  Thu 2027-09-09  $5,810.00"),
  )
  with_sample(grise_fiord, () => {
    expect run_command("in --summary {options}").stdout.contains("{tour}  Grise Fiord 2\n")
  })
}

test "keeps a day in hand on the way home too" with scenarios {
  // The bed is $100 dearer in Resolute, and Leah could wait in Grise Fiord until Wednesday.
  sample = Sample {
    ..grise_fiord,
    calendars: "*,term,2027-09-06,2027-09-07",
    flights: """
      N1,YFB,YGZ,Sun,09:00,15:00,2000,SEPT,
      N3,YGZ,YRB,daily,16:10,17:40,560,SEPT,
      N4,YRB,YFB,Thu,09:00,13:00,1500,SEPT,
      """,
    beds: "YRB,Hotel,2,350,SEPT\nYGZ,Lodge,1,250,SEPT",
  }

  with_sample(sample, () => {
    printed = run_command("in").stdout
    expect printed.contains("Sun 2027-09-05  Thu 2027-09-09  $6,085.00  Grise Fiord 2\n")
    expect printed.contains("\nWed 2027-09-08  No school in Resolute ")
  })
}

test "unless told otherwise, visits have 21 days between them" with scenarios {
  // The beds allow service on the 7th, and again after 20 days or 21.
  (night, exit_code) = each(("2027-09-27", 1), ("2027-09-28", 0))
  beds = "A,Inn,1,50,2027-09-06,2027-09-06\nA,Inn,1,50,{night},{night}"
  with_sample(Sample { beds, owed: "A,speech,2,2" }, () => {
    expect run_command("in").exit_code == exit_code
  })
}

test "unless told otherwise, a day's delay is worth $1,500" with scenarios {
  // Flight 3 has flight 1 behind it, which saves a 10% chance of a day's delay.
  (fare, taken) = each(("249.99", "3 Hub 08:00"), ("250.01", "1 Hub 10:00"))
  flights = "{Sample {}.flights}\n3,H,A,daily,08:00,09:00,{fare},SEPT,"
  with_sample(Sample { flights, weather: "*,SEPT,10" }, () => {
    expect run_command("in").stdout.contains("\nSun 2027-09-05  {taken} to Ayr")
  })
}

test "refuses bad input with 2, and prints no plan" with scenarios {
  with_sample(Sample { calendars: "" }, () => {
    expect run_command("in") == refusal("calendars.csv has no terms")
    expect run_command("out") == refusal("out/places.csv: no such file or folder")
    expect run_command("in --gap -1").exit_code == 2
    expect run_command("in --delay-cost=-1")
      == refusal("--delay-cost must be 0 to 1000000 (see --help)")
    write_file("in/weather.csv", "place,first,last\n")
    expect run_command("in") == refusal("weather.csv, line 1: there's no column named percent")
  })
}

test "ditto marks don't swallow a date that's kept free" with scenarios {
  calendars = """
    place,kind,first,last,note
    *,term,2027-09-07,2027-09-07,
    H,keep-free,2027-09-20,2027-09-21,Camp
    B,keep-free,2027-09-07,2027-09-08,"
    A,keep-free,2027-09-07,2027-09-08,"

    """

  with_sample(Sample { owed: "A,speech,1,1" }, () => {
    write_file("in/calendars.csv", calendars)
    expect run_command("in --summary") == refusal(
      "calendars.csv, line 4: a quote isn't closed on this line, and no heading or cell may hold a line break. Look for a stray quotation mark"
    )
  })
}

test "a reader that goes away ends the tool with 141" with scenarios {
  with_sample(Sample {}, () => {
    process = start_command("in")
    process.close_output()
    expect process.wait_for_exit(1m) == 141
  })
}

const header = "tour,specialist,date,kind,place,to,name,cost"

const saved_plan = """
  {header}
  1,Ann,2027-09-05,flight,Hub,Ayr,1,100.00
  1,Ann,2027-09-05,night,Ayr,,Inn,50.00
  1,Ann,2027-09-06,service,Ayr,,speech,
  1,Ann,2027-09-06,night,Ayr,,Inn,50.00
  1,Ann,2027-09-07,service,Ayr,,speech,
  1,Ann,2027-09-07,flight,Ayr,Hub,2,100.00
  1,Ann,2027-09-07,allowance,,,,30.00

  """

test "--save writes the plan, and prints the same" with scenarios {
  with_sample(Sample {}, () => {
    expect run_command("in --summary --save plan.csv") == CommandResult { stdout: summary }
    expect read_file("plan.csv") == saved_plan
  })
}

test "a plan that's short is saved too" with scenarios {
  with_sample(Sample { flights: "" }, () => {
    expect run_command("in --save plan.csv").exit_code == 1
    expect read_file("plan.csv") == "{header}\n"
  })
}

test "a plan that can't be saved isn't printed, and exits with 3" with scenarios {
  with_sample(Sample {}, () => {
    expect run_command("in --save out/plan.csv") == CommandResult {
      exit_code: 3,
      stderr: "circuits: the plan couldn't be saved: out/plan.csv: no such file or folder\n",
    }

    result = run_command("in --save in")
    expect result.exit_code == 3 and result.stdout == "" and not result.stderr.contains("delete")
  })
}

test "without --keep, a file that exists is left as it was, whatever it holds" with scenarios {
  (file, text) = each<(Text, Text)>(
    ("plan.csv", saved_plan),
    ("plan.csv", ""),
    ("in/owed.csv", Sample {}.files().owed),
  )
  with_sample(Sample {}, () => {
    write_file(file, text)
    expect run_command("in --save {file} {each("", "--from 2027-09-20")}")
      == refusal("{file} already exists. Add --keep to replan from it, or delete the file first")
    expect read_file(file) == text
  })
}

test "of two runs that save to one new file, one is refused" with scenarios {
  with_sample(Sample {}, () => {
    options = "in --summary --effort 0 --save plan.csv"
    check_concurrent(options, "{options} --from 2027-09-20")
  })
}

test "a plan is saved whole or not at all" with scenarios {
  with_sample(Sample {}, () => {
    check_all_or_nothing("in --summary --effort 0 --save plan.csv")
  })
}

test "with --from, a tour may leave on that date and no sooner" with scenarios {
  (from, leaves) = each(("0001-01-01", "Sun 2027-09-05"), ("2027-09-13", "Mon 2027-09-13"))
  with_sample(Sample {}, () => {
    printed = run_command("in --summary --from {from}").stdout
    expect printed.starts_with("TOURS\n") and printed.contains("   1  Ann         {leaves}  ")
  })
}

test "with --from, visits are spread over the rest of the year" with scenarios {
  with_sample(Sample { calendars: "A,term,2027-09-06,2027-09-24", owed: "A,speech,2,2" }, () => {
    printed = run_command("in --gap 0 --from 2027-09-12").stdout
    expect printed.contains("2 of 2  2027-09-15 2027-09-22\n")
  })
}

test "--from has to be a date, and one after the school year leaves it all short" with scenarios {
  with_sample(Sample {}, () => {
    expect run_command("in --from 2027-09-31").exit_code == 2
    result = run_command("in --from 9999-12-31")
    expect result.exit_code == 1 and result.stdout.starts_with("TOURS\nNone.\n")
  })
}

test "--keep needs --from, and a file that can be read" with scenarios {
  with_sample(Sample {}, () => {
    expect run_command("in --keep plan.csv --from 2027-09-01")
      == refusal("plan.csv: no such file or folder")
    write_file("plan.csv", saved_plan)
    result = run_command("in --keep plan.csv")
    expect result.exit_code == 2 and result.stderr.contains("--keep needs --from")
  })
}

test "a plan that's refused isn't saved over" with scenarios {
  with_sample(Sample { owed: "A,speech,1,1" }, () => {
    write_file("plan.csv", saved_plan)
    expect run_command("in --keep plan.csv --from 2027-09-20 --save plan.csv")
      == refusal("plan.csv, line 6: Ayr is owed only 1 day of speech")
    expect read_file("plan.csv") == saved_plan
  })
}

test "a plan is saved over the one that it keeps whole or not at all" with scenarios {
  with_sample(Sample { owed: "A,speech,3,2" }, () => {
    write_file("plan.csv", saved_plan)
    check_all_or_nothing(
      "in --summary --effort 0 --keep plan.csv --from 2027-09-06 --save plan.csv"
    )
  })
}

// Plans a random board with random options, holds all that's printed against its files, and returns
// it.
fn audit_random_board(seed: u32) -> Text {
  var rng = random.new(seed), printed = ""
  office = offices.random_office(edit rng)
  gap = rng.below(12)
  options = "--gap {gap} --delay-cost {rng.below(3000)} --effort {rng.below(2)}"
  with_sample(office.sample(edit rng), () => {
    result = run_command("in {options}")
    printed = result.stdout
    expect result.stderr == ""
    trips = audit.read_trips(office, printed, gap)
    summary_audit.check_summary(office, trips, printed, result.exit_code)
    recovery_audit.check_recoveries(office, trips, printed)
  })

  printed
}

test "what's printed agrees with the files" (seed: u32) with scenarios {
  _ = audit_random_board(seed)
}

test "the random boards print every kind of line, so the audit isn't idle" with scenarios {
  printed = List.filled_by(200, seed => audit_random_board(u32(seed)))
  for words in [
    "TOUR 5:",
    "Wait in",
    "No school in",
    "Night: Co-op, upstairs",
    "\nSHORT\n",
    " 2 of 2  2028-",
    "  Take ",
    "  Skip ",
    "  Miss service",
    "with no bed",
    "that it keeps free",
    "no way home in the timetable",
    "no way home with a bed",
    "days late",
    "home on time",
    "The rest of the tour is off",
    "Not home before",
    "Cuts short the rest",
  ] {
    expect (words, printed.count(text => text.contains(words)) >= 3) == (words, true)
  }
}
