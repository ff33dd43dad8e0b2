// The compare command.
import json
import server/scenarios { run_command, write_file }
import /src/edits { changed, edited }
import /src/main { printed, with_tool }
import /src/samples { small_file, turned }

test "compare sets the layouts side by side" with scenarios {
  with_tool(() => {
    expect run_command("compare small.json") == printed("""
      Wind limits by layout, and in brackets the wind that first parts a line
      Mean winds up to 60 kt with a gust factor of 1.4, 2 seeds, 2 min each.

       From  sound       worn
         0°  41 kt       41 kt
        90°  25 kt (51)  22 kt (23)
       180°  40 kt       40 kt (42)
       270°  31 kt       31 kt
      Worst  25 kt (51)  22 kt (23)

      Highest limit in its worst direction: sound
      """)
  })
}

// With her bow to the south and the quay to port, the quay is still to the east.
test "a berth's mirror image has its limits, with north and south swapped" with scenarios {
  with_tool(() => {
    write_file("port.json", turned(small_file, 180, "port"))
    expect run_command("compare port.json").stdout.lines()[4..9] == [
      "   0°  40 kt       40 kt (42)",
      "  90°  25 kt (51)  22 kt (23)",
      " 180°  41 kt       41 kt",
      " 270°  31 kt       31 kt",
      "Worst  25 kt (51)  22 kt (23)",
    ]
  })
}

test "two layouts that are alike meet the same gusts, and tie" with scenarios {
  with_tool(() => {
    write_file("twins.json", changed(small_file, "layouts.worn.aft breast.rope", `"plain"`))
    expect run_command("compare twins.json").stdout.ends_with("""
      Worst  25 kt (51)  25 kt (51)

      Highest limit in its worst direction: sound or worn

      """)
  })
}

test "compare names the layouts that tie, and not one that lies between them" with scenarios {
  with_tool(() => {
    sound = json.parse(small_file).at("layouts").at("sound").decode<json.Tree>()
    file = edited(small_file, [
      :set("orientation.quay_side", `"port"`),
      :add("layouts.twin", sound.json()),
      :set("testing.top_speed_kt", "42"),
    ])
    write_file("berth.json", file)
    expect run_command("compare berth.json --seed 1 --gust-factor 1") == printed("""
      Wind limits by layout, and in brackets the wind that first parts a line
      Mean winds up to 42 kt with a gust factor of 1, 1 seed, 2 min each.

       From  sound   worn        twin
         0°  42+ kt  42+ kt      42+ kt
        90°  42+ kt  42+ kt      42+ kt
       180°  42+ kt  42+ kt      42+ kt
       270°  38 kt   34 kt (35)  38 kt
      Worst  38 kt   34 kt (35)  38 kt

      Highest limit in its worst direction: sound or twin
      """)
  })
}
