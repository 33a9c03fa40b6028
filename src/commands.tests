// Runs the real main on a simulated machine, for the tests of the whole command.
import server/scenarios { CommandResult }
import ./main
import ./samples { Sample }

// Runs a scene with the sample's files in the folder "in".
pub fn with_sample(sample: Sample, scene: fn()) {
  files = sample.files()
  var disk: List<(Str, [u8])> = [
    ("in/places.csv", files.places),
    ("in/calendars.csv", files.calendars),
    ("in/flights.csv", files.flights),
    ("in/beds.csv", files.beds),
    ("in/specialists.csv", files.specialists),
    ("in/owed.csv", files.owed),
  ]
  if not sample.weather.is_empty() and files.weather is some(text) {
    disk.push(("in/weather.csv", text))
  }

  scenarios.run(main.main, autostart: false, files: disk, scene)
}

// What a run gives when it refuses its input.
pub fn refusal(message: Str) -> CommandResult {
  CommandResult { exit_code: 2, stderr: "circuits: {message}\n" }
}

// What --summary prints for `Sample {}`.
pub const usual_summary = """
  TOURS
  Tour  Specialist  Leaves          Returns            Cost  Days of service
     1  Ann         Sun 2027-09-05  Tue 2027-09-07  $330.00  Ayr 2

  SERVICE BOOKED
  Community  Service    Days  Visits  Visits begin
  Ayr        speech   2 of 2  1 of 1  2027-09-06

  COSTS
  Specialist  Tours  Days away    Fares     Beds  Allowance    Total
  Ann             1          3  $200.00  $100.00     $30.00  $330.00
  All             1          3  $200.00  $100.00     $30.00  $330.00

  IF ONE FLIGHT IS CANCELED
  Tour  Flights  Chance of any  Worst to lose    What it would do
     1        2            10%  1 on 2027-09-05  1 day of service lost, $100.00 more
  Extra costs are before any refund for flights and beds that go unused.

  """
