// The command's options, and its refusal of bad input. The rest of what it does is tested by
// subject, in the files named main_*.tests.
import server/scenarios { run_command, write_file }
import ./commands { refusal, with_sample }
import ./samples { Sample }

test "unless told otherwise, visits have 21 days between them" with scenarios {
  // The beds allow service on the 7th, and again after 20 days or 21.
  (night, exit_code) = each(("2027-09-27", 1), ("2027-09-28", 0))
  beds = "A,Inn,1,50,2027-09-06,2027-09-06\nA,Inn,1,50,{night},{night}"
  with_sample(Sample { beds, owed: "A,speech,2,2" }, () => {
    expect run_command("in").exit_code == exit_code
  })
}

test "refuses bad input with 2, and prints no plan" with scenarios {
  with_sample(Sample { calendars: "" }, () => {
    expect run_command("in") == refusal("calendars.csv has no terms")
    expect run_command("out") == refusal("out/places.csv: no such file or folder")
    expect run_command("in --gap -1").exit_code == 2
    expect run_command("in --delay-cost=-1")
      == refusal("--delay-cost must be 0 to 1000000 (see --help)")
    write_file("in/weather.csv", "place,first,last\n")
    expect run_command("in") == refusal("weather.csv, line 1: there's no column named percent")
  })
}

test "ditto marks don't swallow a date that's kept free" with scenarios {
  calendars = """
    place,kind,first,last,note
    *,term,2027-09-07,2027-09-07,
    H,keep-free,2027-09-20,2027-09-21,Camp
    B,keep-free,2027-09-07,2027-09-08,"
    A,keep-free,2027-09-07,2027-09-08,"

    """

  with_sample(Sample { owed: "A,speech,1,1" }, () => {
    write_file("in/calendars.csv", calendars)
    expect run_command("in --summary") == refusal(
      "calendars.csv, line 4: a quote isn't closed on this line, and no heading or cell may hold a line break. Look for a stray quotation mark"
    )
  })
}
