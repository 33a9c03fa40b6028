// circuits FOLDER
//
// Reads a board's files, plans the year's tours, and prints the plan.
import cli
import io
import system
import time
import ./board { Board, DayCount, Price }
import ./input { Files }
import ./kept { Kept, keep }
import ./planner { Settings }
import ./report
import ./saved
import ./setbacks { outlook_for }
import ./sheets { Mistake }
import ./timetable { Timetable, season_of }

// Plans specialists' tours of fly-in schools. FOLDER holds places.csv, calendars.csv, flights.csv,
// beds.csv, specialists.csv, owed.csv and, if you have figures, weather.csv.
data Options {
  folder: cli.File,
  summary: Bool,             // leave out each tour's details
  gap: DayCount = 21,        // the fewest days between two visits to a school for the same service
  delay_cost: Price = 1500,  // what it's worth to save a specialist a day's delay
  effort: Effort = 5,        // how long to look for a better plan
  save: cli.File?,           // also write the plan as CSV, to a new file unless there's --keep
  from: time.Date?,          // no new tour leaves before this date
  // start from this saved plan, in which tours that left before --from are history
  keep: cli.File?,
} where keep is none or from is not none, "--keep needs --from"

type Effort = Int where 0 <= it <= 1_000_000

Options is cli.Cli {
  folder as "FOLDER",
  gap as "--gap DAYS",
  delay_cost as "--delay-cost DOLLARS",
  save as "--save FILE",
  from as "--from DATE",
  keep as "--keep FILE"
}

// Without --keep, saving never replaces a file. Of these calls, only `io.save` can.
claim before io.save(_, _, _) {
  any cli.read<Options>(_, _, _, _, _) returned options { options.keep is not none }
}

claim never uses files except [files.read, io.save, io.save_new]

const exit_short: u8 = 1
const exit_bad_input: u8 = 2
const exit_output_lost: u8 = 3

fn read_files(folder: Path) -> Files {
  Files {
    places: io.read_text("{folder}/places.csv"),
    calendars: io.read_text("{folder}/calendars.csv"),
    flights: io.read_text("{folder}/flights.csv"),
    beds: io.read_text("{folder}/beds.csv"),
    specialists: io.read_text("{folder}/specialists.csv"),
    owed: io.read_text("{folder}/owed.csv"),
    weather: read_if_there("{folder}/weather.csv"),
  }
}

fn read_if_there(file: Path) -> Text? {
  io.read_text(file) catch io.Error { reason: :missing, .. } { return none }
}

fn read_input(options: Options) -> (Board, Kept) {
  board = input.read_board(read_files(options.folder.path()))
  (some(file), some(from)) = (options.keep, options.from) else return (board, Kept {})
  tours = saved.read_tours(board, file.text(), io.read_text(file.path()))
  (board, keep(board, file.text(), tours, from.day_number(), options.gap))
}

fn complain(exit_code: u8, message: Str) -> u8 {
  io.report(exit_code, "circuits: {system.unquoted_line(message)}")
}

fn save(file: Path, text: Str, may_replace: Bool) {
  if may_replace { io.save(file, text) } else { io.save_new(file, text) }
}

// Nobody should be told to delete a folder. Saving reports that, or a name that can't be looked up.
fn is_taken(file: Path) -> Bool {
  (io.exists(file) and io.stat(file)?.kind != :folder) catch _ { false }
}

fn refuse_to_replace(file: cli.File) -> u8 {
  complain(
    exit_bad_input,
    "{file.text()} already exists. Add --keep to replan from it, or delete the file first",
  )
}

fn main() -> u8 {
  options = cli.read<Options>("circuits") catch e { return cli.report(e) }

  // Saving would refuse it too, but only after the wait for a plan.
  may_replace = options.keep is not none
  if not may_replace and options.save is some(file) and is_taken(file.path()) {
    return refuse_to_replace(file)
  }

  (board, kept) = read_input(options) catch e {
    return match e {
      io.Error(problem) => complain(exit_bad_input, problem.unquoted())
      Mistake(mistake) => complain(exit_bad_input, mistake.text())
    }
  }

  season = season_of(board) else return complain(exit_bad_input, "calendars.csv has no terms")
  timetable = Timetable(board, season)
  settings = Settings {
    gap: options.gap,
    delay_cost: options.delay_cost,
    effort: options.effort,
    from: options.from?.day_number(),
  }

  plan = planner.plan_year(board, timetable, settings, kept)
  outlook = outlook_for(plan, timetable)

  // This comes first, since a reader that goes away ends the program.
  if options.save is some(file) {
    save(file.path(), saved.file_text(board, plan.saved_tours()), may_replace) catch e {
      if e.reason is :exists and is_taken(file.path()) { return refuse_to_replace(file) }
      return complain(exit_output_lost, "the plan couldn't be saved: {e.unquoted()}")
    }
  }

  io.with_stdout(print => {
    if options.keep is not none { print(report.changes(kept, plan)) }
    print(report.summary(outlook))
    if not options.summary { print(report.details(outlook)) }
  }) catch e {
    return complain(exit_output_lost, "the plan is incomplete: {e.text()}")
  }

  if plan.is_complete() { 0 } else { exit_short }
}
