// How the command saves a plan and reads it again, and when it refuses to.
import server/scenarios {
  CommandResult, check_all_or_nothing, check_concurrent, read_file, run_command, write_file,
}
import ./commands { refusal, usual_summary, with_sample }
import ./samples { Sample, kimmirut, plan_file }

const header = "tour,specialist,date,kind,place,to,name,cost"

const saved_plan = """
  {header}
  1,Ann,2027-09-05,flight,Hub,Ayr,1,100.00
  1,Ann,2027-09-05,night,Ayr,,Inn,50.00
  1,Ann,2027-09-06,service,Ayr,,speech,
  1,Ann,2027-09-06,night,Ayr,,Inn,50.00
  1,Ann,2027-09-07,service,Ayr,,speech,
  1,Ann,2027-09-07,flight,Ayr,Hub,2,100.00
  1,Ann,2027-09-07,allowance,,,,30.00

  """

test "--save writes the plan, and prints the same" with scenarios {
  with_sample(Sample {}, () => {
    expect run_command("in --summary --save plan.csv") == CommandResult { stdout: usual_summary }
    expect read_file("plan.csv") == saved_plan
  })
}

test "a plan that's short is saved too" with scenarios {
  with_sample(Sample { flights: "" }, () => {
    expect run_command("in --save plan.csv").exit_code == 1
    expect read_file("plan.csv") == "{header}\n"
  })
}

test "a plan that can't be saved isn't printed, and exits with 3" with scenarios {
  with_sample(Sample {}, () => {
    expect run_command("in --save out/plan.csv") == CommandResult {
      exit_code: 3,
      stderr: "circuits: the plan couldn't be saved: out/plan.csv: no such file or folder\n",
    }
  })
}

test "without --keep, a file that exists is left as it was, whatever it holds" with scenarios {
  (file, text) = each<(Text, Text)>(
    ("plan.csv", saved_plan),
    ("plan.csv", ""),
    ("in/owed.csv", Sample {}.files().owed),
  )
  with_sample(Sample {}, () => {
    write_file(file, text)
    expect run_command(
      "in --save {file} {each("", "--from 2027-09-20", "--from 2028-01-03 --summary")}"
    ) == refusal("{file} already exists. Add --keep to replan from it, or delete the file first")
    expect read_file(file) == text
  })
}

test "of two runs that save to one new file, one is refused" with scenarios {
  with_sample(Sample {}, () => {
    options = "in --summary --effort 0 --save plan.csv"
    check_concurrent(options, "{options} --from 2027-09-20")
  })
}

test "a plan is saved whole or not at all" with scenarios {
  with_sample(Sample {}, () => {
    check_all_or_nothing("in --summary --effort 0 --save plan.csv")
  })
}

test "--keep needs --from, and a file that can be read" with scenarios {
  with_sample(Sample {}, () => {
    expect run_command("in --keep plan.csv --from 2027-09-01")
      == refusal("plan.csv: no such file or folder")
    write_file("plan.csv", saved_plan)
    result = run_command("in --keep plan.csv")
    expect result.exit_code == 2 and result.stderr.contains("--keep needs --from")
  })
}

test "a plan that's refused isn't saved over" with scenarios {
  with_sample(Sample { owed: "A,speech,1,1" }, () => {
    write_file("plan.csv", saved_plan)
    expect run_command("in --keep plan.csv --from 2027-09-20 --save plan.csv")
      == refusal("plan.csv, line 6: Ayr is owed only 1 day of speech")
    expect read_file("plan.csv") == saved_plan
  })
}

test "a plan is saved over the one that it keeps whole or not at all" with scenarios {
  with_sample(Sample { owed: "A,speech,3,2" }, () => {
    write_file("plan.csv", saved_plan)
    check_all_or_nothing(
      "in --summary --effort 0 --keep plan.csv --from 2027-09-06 --save plan.csv"
    )
  })
}

test "with --keep, a plan is saved over the old one, and history costs what was paid"
    with scenarios {
  sample = Sample {
    ..kimmirut,
    calendars: "*,term,2027-10-05,2027-10-05\n*,term,2028-03-07,2028-03-07",
    owed: "YLC,speech,2,2",
  }

  rows = """
    1,Leah,2027-10-04,flight,Iqaluit,Kimmirut,N1,2400.00
    1,Leah,2027-10-04,night,Kimmirut,,Hotel,300.00
    1,Leah,2027-10-05,service,Kimmirut,,speech,
    1,Leah,2027-10-05,flight,Kimmirut,Iqaluit,N2,300.00
    1,Leah,2027-10-05,allowance,,,,330.00
    """

  printed = """
    CHANGES
    Tour 2 is new.

    TOURS
    Tour  Specialist  Leaves          Returns              Cost  Days of service
       1  Leah        Mon 2027-10-04  Tue 2027-10-05  $3,330.00  Kimmirut 1
       2  Leah        Mon 2028-03-06  Tue 2028-03-07  $1,230.00  Kimmirut 1

    SERVICE BOOKED
    Community  Service    Days  Visits  Visits begin
    Kimmirut   speech   2 of 2  2 of 2  2027-10-05 2028-03-07

    COSTS
    Specialist  Tours  Days away      Fares     Beds  Allowance      Total
    Leah            2          4  $3,300.00  $600.00    $660.00  $4,560.00
    All             2          4  $3,300.00  $600.00    $660.00  $4,560.00

    IF ONE FLIGHT IS CANCELED
    Tour  Flights  Chance of any  Worst to lose     What it would do
       2        2            10%  N1 on 2028-03-06  1 day of service lost
    Extra costs are before any refund for flights and beds that go unused.

    """

  with_sample(sample, () => {
    write_file("plan.csv", plan_file(rows))
    expect run_command("in --keep plan.csv --from 2028-01-03 --save plan.csv --summary")
      == CommandResult { stdout: printed }
    expect read_file("plan.csv") is some(saved) and saved.starts_with("{plan_file(rows)}2,Leah,")
  })
}

test "a folder can't be saved to, and isn't refused as a file that exists" with scenarios {
  sample = Sample { ..kimmirut, calendars: "*,term,2027-10-05,2027-10-05", owed: "YLC,speech,1,1" }
  with_sample(sample, () => {
    result = run_command("in --summary --save in")
    expect result.exit_code == 3 and result.stdout == ""
    expect result.stderr.contains("couldn't be saved") and not result.stderr.contains("delete")
  })
}
