// These tests run the real main on a simulated machine.
import server/scenarios {
  CommandResult, check_all_or_nothing, check_concurrent, read_file, run_command, write_file,
}
import ./commands { refusal, usual_summary, with_sample }
import ./samples { Sample }

test "unless told otherwise, visits have 21 days between them" with scenarios {
  // The beds allow service on the 7th, and again after 20 days or 21.
  (night, exit_code) = each(("2027-09-27", 1), ("2027-09-28", 0))
  beds = "A,Inn,1,50,2027-09-06,2027-09-06\nA,Inn,1,50,{night},{night}"
  with_sample(Sample { beds, owed: "A,speech,2,2" }, () => {
    expect run_command("in").exit_code == exit_code
  })
}

test "refuses bad input with 2, and prints no plan" with scenarios {
  with_sample(Sample { calendars: "" }, () => {
    expect run_command("in") == refusal("calendars.csv has no terms")
    expect run_command("out") == refusal("out/places.csv: no such file or folder")
    expect run_command("in --gap -1").exit_code == 2
    expect run_command("in --delay-cost=-1")
      == refusal("--delay-cost must be 0 to 1000000 (see --help)")
    write_file("in/weather.csv", "place,first,last\n")
    expect run_command("in") == refusal("weather.csv, line 1: there's no column named percent")
  })
}

test "ditto marks don't swallow a date that's kept free" with scenarios {
  calendars = """
    place,kind,first,last,note
    *,term,2027-09-07,2027-09-07,
    H,keep-free,2027-09-20,2027-09-21,Camp
    B,keep-free,2027-09-07,2027-09-08,"
    A,keep-free,2027-09-07,2027-09-08,"

    """

  with_sample(Sample { owed: "A,speech,1,1" }, () => {
    write_file("in/calendars.csv", calendars)
    expect run_command("in --summary") == refusal(
      "calendars.csv, line 4: a quote isn't closed on this line, and no heading or cell may hold a line break. Look for a stray quotation mark"
    )
  })
}

const header = "tour,specialist,date,kind,place,to,name,cost"

const saved_plan = """
  {header}
  1,Ann,2027-09-05,flight,Hub,Ayr,1,100.00
  1,Ann,2027-09-05,night,Ayr,,Inn,50.00
  1,Ann,2027-09-06,service,Ayr,,speech,
  1,Ann,2027-09-06,night,Ayr,,Inn,50.00
  1,Ann,2027-09-07,service,Ayr,,speech,
  1,Ann,2027-09-07,flight,Ayr,Hub,2,100.00
  1,Ann,2027-09-07,allowance,,,,30.00

  """

test "--save writes the plan, and prints the same" with scenarios {
  with_sample(Sample {}, () => {
    expect run_command("in --summary --save plan.csv") == CommandResult { stdout: usual_summary }
    expect read_file("plan.csv") == saved_plan
  })
}

test "a plan that's short is saved too" with scenarios {
  with_sample(Sample { flights: "" }, () => {
    expect run_command("in --save plan.csv").exit_code == 1
    expect read_file("plan.csv") == "{header}\n"
  })
}

test "a plan that can't be saved isn't printed, and exits with 3" with scenarios {
  with_sample(Sample {}, () => {
    expect run_command("in --save out/plan.csv") == CommandResult {
      exit_code: 3,
      stderr: "circuits: the plan couldn't be saved: out/plan.csv: no such file or folder\n",
    }

    result = run_command("in --save in")
    expect result.exit_code == 3 and result.stdout == "" and not result.stderr.contains("delete")
  })
}

test "without --keep, a file that exists is left as it was, whatever it holds" with scenarios {
  (file, text) = each<(Text, Text)>(
    ("plan.csv", saved_plan),
    ("plan.csv", ""),
    ("in/owed.csv", Sample {}.files().owed),
  )
  with_sample(Sample {}, () => {
    write_file(file, text)
    expect run_command("in --save {file} {each("", "--from 2027-09-20")}")
      == refusal("{file} already exists. Add --keep to replan from it, or delete the file first")
    expect read_file(file) == text
  })
}

test "of two runs that save to one new file, one is refused" with scenarios {
  with_sample(Sample {}, () => {
    options = "in --summary --effort 0 --save plan.csv"
    check_concurrent(options, "{options} --from 2027-09-20")
  })
}

test "a plan is saved whole or not at all" with scenarios {
  with_sample(Sample {}, () => {
    check_all_or_nothing("in --summary --effort 0 --save plan.csv")
  })
}

test "with --from, a tour may leave on that date and no sooner" with scenarios {
  (from, leaves) = each(("0001-01-01", "Sun 2027-09-05"), ("2027-09-13", "Mon 2027-09-13"))
  with_sample(Sample {}, () => {
    printed = run_command("in --summary --from {from}").stdout
    expect printed.starts_with("TOURS\n") and printed.contains("   1  Ann         {leaves}  ")
  })
}

test "with --from, visits are spread over the rest of the year" with scenarios {
  with_sample(Sample { calendars: "A,term,2027-09-06,2027-09-24", owed: "A,speech,2,2" }, () => {
    printed = run_command("in --gap 0 --from 2027-09-12").stdout
    expect printed.contains("2 of 2  2027-09-15 2027-09-22\n")
  })
}

test "--from has to be a date, and one after the school year leaves it all short" with scenarios {
  with_sample(Sample {}, () => {
    expect run_command("in --from 2027-09-31").exit_code == 2
    result = run_command("in --from 9999-12-31")
    expect result.exit_code == 1 and result.stdout.starts_with("TOURS\nNone.\n")
  })
}

test "--keep needs --from, and a file that can be read" with scenarios {
  with_sample(Sample {}, () => {
    expect run_command("in --keep plan.csv --from 2027-09-01")
      == refusal("plan.csv: no such file or folder")
    write_file("plan.csv", saved_plan)
    result = run_command("in --keep plan.csv")
    expect result.exit_code == 2 and result.stderr.contains("--keep needs --from")
  })
}

test "a plan that's refused isn't saved over" with scenarios {
  with_sample(Sample { owed: "A,speech,1,1" }, () => {
    write_file("plan.csv", saved_plan)
    expect run_command("in --keep plan.csv --from 2027-09-20 --save plan.csv")
      == refusal("plan.csv, line 6: Ayr is owed only 1 day of speech")
    expect read_file("plan.csv") == saved_plan
  })
}

test "a plan is saved over the one that it keeps whole or not at all" with scenarios {
  with_sample(Sample { owed: "A,speech,3,2" }, () => {
    write_file("plan.csv", saved_plan)
    check_all_or_nothing(
      "in --summary --effort 0 --keep plan.csv --from 2027-09-06 --save plan.csv"
    )
  })
}
