// Runs the real main on a simulated machine, for the tests of the whole command.
import server/scenarios { CommandResult }
import ./main
import ./samples { Sample }

// Runs a scene with the sample's files in the folder "in".
pub fn with_sample(sample: Sample, scene: fn()) {
  files = sample.files()
  var disk: List<(Str, [u8])> = [
    ("in/places.csv", files.places),
    ("in/calendars.csv", files.calendars),
    ("in/flights.csv", files.flights),
    ("in/beds.csv", files.beds),
    ("in/specialists.csv", files.specialists),
    ("in/owed.csv", files.owed),
  ]
  if not sample.weather.is_empty() and files.weather is some(text) {
    disk.push(("in/weather.csv", text))
  }

  scenarios.run(main.main, autostart: false, files: disk, scene)
}

// What a run gives when it refuses its input.
pub fn refusal(message: Str) -> CommandResult {
  CommandResult { exit_code: 2, stderr: "circuits: {message}\n" }
}
