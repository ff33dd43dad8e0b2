// The check command.
import server/scenarios { run_command, write_file }
import /src/edits { changed }
import /src/main { printed, refused, with_tool }
import /src/samples { small_file }

test "check counts the lines on each bollard" with scenarios {
  with_tool(() => {
    expect run_command("check small.json") == printed("""
      The file is in order. Lines on each bollard, by layout:

      Bollard  Places  sound  worn
      aft      1       1      1
      middle   2       2      2
      fore     1       1      1
      """)
  })
}

test "an overfull bollard is refused" with scenarios {
  with_tool(() => {
    write_file("full.json", changed(small_file, "bollards.middle.places", "1"))
    expect run_command("check full.json")
      == refused(`full.json: layouts.sound: bollard "middle" has 1 place, but gets 2 lines`)
  })
}
