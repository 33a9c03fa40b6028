// Plans a year on random boards, and holds all that's printed against their files.
import random
import server/scenarios { run_command }
import ./audit
import ./commands { with_sample }
import ./ledgers { lines_of }
import ./offices
import ./recovery_audit
import ./summary_audit

// Plans a random board with random options, holds all that's printed against its files, and returns
// it.
fn audit_random_board(seed: u32) -> Text {
  var rng = random.new(seed), printed = ""
  office = offices.random_office(edit rng)
  gap = rng.below(12)
  options = "--gap {gap} --delay-cost {rng.below(3000)} --effort {rng.below(2)}"
  with_sample(office.sample(edit rng), () => {
    result = run_command("in {options}")
    printed = result.stdout
    expect result.stderr == ""
    trips = audit.read_trips(office, printed, gap)
    expect every at, trip in trips { trip.number == at + 1 }
    lines = trips.flat_map(trip => lines_of(trip))
    summary_audit.check_summary(office, lines, printed, result.exit_code)
    recovery_audit.check_recoveries(office, trips, printed)
  })

  printed
}

test "what's printed agrees with the files" (seed: u32) with scenarios {
  _ = audit_random_board(seed)
}

test "the random boards print every kind of line, so the audit isn't idle" with scenarios {
  printed = List.filled_by(200, seed => audit_random_board(u32(seed)))
  for words in [
    "TOUR 5:",
    "Wait in",
    "No school in",
    "Night: Co-op, upstairs",
    "\nSHORT\n",
    " 2 of 2  2028-",
    "  Take ",
    "  Skip ",
    "  Miss service",
    "with no bed",
    "that it keeps free",
    "no way home in the timetable",
    "no way home with a bed",
    "days late",
    "home on time",
    "The rest of the tour is off",
    "Not home before",
    "Cuts short the rest",
  ] {
    expect (words, printed.count(text => text.contains(words)) >= 3) == (words, true)
  }
}
