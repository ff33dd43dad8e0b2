// These tests run the real main on a simulated machine.
import server/scenarios { CommandResult, run_command, write_file }
import ./samples { small_file }

fn with_tool(scene: fn()) {
  scenarios.run(main, autostart: false, files: [("small.json", small_file)], scene)
}

fn printed(text: Str) -> CommandResult { CommandResult { stdout: "{text}\n" } }

fn refused(message: Str) -> CommandResult {
  CommandResult { exit_code: 1, stderr: "berth: {message}\n" }
}

test "check counts the lines on each bollard" with scenarios {
  with_tool(() => {
    expect run_command("check small.json") == printed("""
      The file is in order. Lines on each bollard, by layout:

      Bollard  Places  sound  worn
      aft      1       1      1
      middle   2       2      2
      fore     1       1      1
      """)
  })
}

test "an overfull bollard is refused" with scenarios {
  with_tool(() => {
    write_file("full.json", small_file.replace(`"places": 2`, `"places": 1`))
    expect run_command("check full.json")
      == refused(`full.json: layouts.sound: bollard "middle" has 1 place, but gets 2 lines`)
  })
}

test "a missing file or command exits with 2" with scenarios {
  with_tool(() => {
    expect run_command("check x")
      == CommandResult { exit_code: 2, stderr: "berth: \"x\": no such file or folder\n" }
    expect run_command("").exit_code == 2
  })
}
