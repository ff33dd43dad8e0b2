// Runs the real main on a simulated machine, for the tests in commands/.
import server/scenarios { CommandResult, run_command, write_file }
import ./samples { small_file }

pub fn with_tool(scene: fn()) {
  scenarios.run(main, autostart: false, files: [("small.json", small_file)], scene)
}

pub fn printed(text: Str) -> CommandResult { CommandResult { stdout: "{text}\n" } }

pub fn refused(message: Str) -> CommandResult {
  CommandResult { exit_code: 1, stderr: "berth: {message}\n" }
}

// A forecast of hourly rows from 08:00, each written as "from_deg,wind_kt,gust_kt".
fn hourly(winds: [Str]) -> Text {
  var rows = "time,from_deg,wind_kt,gust_kt\n"
  for i, cells in winds { rows += "2027-01-09T{(8 + i).zero_pad(2)}:00:00Z,{cells}\n" }
  rows
}

pub const passing_gale = ["90,10,14", "90,20,", "90,30,42", "90,10,14"]

pub fn run_forecast(file: Str, winds: [Str], options: Str = "") -> CommandResult {
  write_file("berth.json", file)
  write_file("winds.csv", hourly(winds))
  run_command("forecast berth.json winds.csv {options}")
}

// Each command's name, and the arguments that follow its berth file.
pub fn each_command(one_wind: Str = "--from 90 --wind 40") -> (Str, Str) {
  write_file("gale.csv", hourly(passing_gale))
  each(
    ("check", ""),
    ("run", one_wind),
    ("limits", "--from 90"),
    ("compare", ""),
    ("forecast", "gale.csv"),
  )
}

test "a missing file or command exits with 2" with scenarios {
  with_tool(() => {
    expect run_command("check x")
      == CommandResult { exit_code: 2, stderr: "berth: \"x\": no such file or folder\n" }
    expect run_command("").exit_code == 2
  })
}
