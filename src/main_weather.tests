// How the weather and --delay-cost steer the command's tours.
import server/scenarios { run_command }
import ./commands { usual_summary, with_sample }
import ./samples { Sample }

test "the weather moves a tour, unless delays cost nothing" with scenarios {
  with_sample(Sample { weather: "A,2027-09-01,2027-09-19,40" }, () => {
    expect run_command("in").stdout.contains("Mon 2027-09-20  Wed 2027-09-22")
    expect run_command("in --summary --delay-cost 0").stdout == usual_summary.replace("10%", "64%")
  })
}

// A daily plane goes to Resolute, and a Tuesday morning one goes on to Grise Fiord.
const grise_fiord = Sample {
  places: "YFB,Iqaluit\nYRB,Resolute\nYGZ,Grise Fiord",
  calendars: "*,term,2027-09-08,2027-09-09",
  flights: """
    N1,YFB,YRB,daily,14:00,18:00,1500,SEPT,
    N2,YRB,YGZ,Tue,09:00,10:30,560,SEPT,
    N3,YGZ,YRB,Thu,16:10,17:40,560,SEPT,
    N4,YRB,YFB,daily,18:30,22:30,1500,SEPT,
    """,
  beds: "YRB,Hotel,2,350,SEPT\nYGZ,Lodge,1,340,SEPT",
  specialists: "Leah,speech,YFB,10,4,165",
  owed: "YGZ,speech,2,1",
}

test "keeps a day in hand before a weekly connection, if that costs less than the risk"
    with scenarios {
  // The extra day costs $515. A week's delay weighs $525, or $490 at $1,400 a day.
  (options, tour) = each(
    ("", "Sun 2027-09-05  Thu 2027-09-09  $6,325.00"),
    ("--delay-cost 100000", "Sun 2027-09-05  Thu 2027-09-09  $6,325.00"),
    ("--delay-cost 1400", "Mon 2027-09-06  Thu 2027-09-09  $5,810.00"),
  )
  with_sample(grise_fiord, () => {
    expect run_command("in --summary {options}").stdout.contains("{tour}  Grise Fiord 2\n")
  })
}

test "keeps a day in hand on the way home too" with scenarios {
  // The bed is $100 dearer in Resolute, and Leah could wait in Grise Fiord until Wednesday.
  sample = Sample {
    ..grise_fiord,
    calendars: "*,term,2027-09-06,2027-09-07",
    flights: """
      N1,YFB,YGZ,Sun,09:00,15:00,2000,SEPT,
      N3,YGZ,YRB,daily,16:10,17:40,560,SEPT,
      N4,YRB,YFB,Thu,09:00,13:00,1500,SEPT,
      """,
    beds: "YRB,Hotel,2,350,SEPT\nYGZ,Lodge,1,250,SEPT",
  }

  with_sample(sample, () => {
    printed = run_command("in").stdout
    expect printed.contains("Sun 2027-09-05  Thu 2027-09-09  $6,085.00  Grise Fiord 2\n")
    expect printed.contains("\nWed 2027-09-08  No school in Resolute ")
  })
}

test "unless told otherwise, a day's delay is worth $1,500" with scenarios {
  // Flight 3 has flight 1 behind it, which saves a 10% chance of a day's delay.
  (fare, taken) = each(("249.99", "3 Hub 08:00"), ("250.01", "1 Hub 10:00"))
  flights = "{Sample {}.flights}\n3,H,A,daily,08:00,09:00,{fare},SEPT,"
  with_sample(Sample { flights, weather: "*,SEPT,10" }, () => {
    expect run_command("in").stdout.contains("\nSun 2027-09-05  {taken} to Ayr")
  })
}
