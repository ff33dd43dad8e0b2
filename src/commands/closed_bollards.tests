// --close-bollard, with any command.
import server/scenarios { CommandResult, run_command, write_file }
import /src/edits { changed, edited, renamed }
import /src/main { each_command, printed, refused, run_forecast, with_tool }
import /src/samples { rated_file, unrated_file }

// In place of the spare, this has north and edge, both 10 m from fore, and two that are further.
fn crowded_file() -> Text {
  edited(unrated_file(), [
    :remove("bollards.spare"),
    :add("bollards.inland", `{"x_m": 40, "setback_m": 30, "places": 2}`),
    :add("bollards.north", `{"x_m": 48, "setback_m": 18, "places": 2}`),
    :add("bollards.edge", `{"x_m": 34, "setback_m": 4, "places": 2}`),
    :add("bollards.south", `{"x_m": -55, "setback_m": 12, "places": 2}`),
  ])
}

test "check says which lines leave a closed bollard, and counts them where they go" with scenarios {
  with_tool(() => {
    write_file("berth.json", unrated_file())
    result = run_command("check berth.json --close-bollard fore")
    expect result == printed("""
      In layout soft, line "fore breast" moves from bollard "fore" to "spare".
      In layout mixed, line "fore breast" moves from bollard "fore" to "spare".
      In layout mixed, line "fore extra" moves from bollard "fore" to "spare".

      The file is in order. Lines on each bollard, by layout:

      Bollard  Places  soft  mixed
      aft      2       1     2
      middle   2       2     2
      fore     2       0     0
      spare    2       1     2
      """)
  })
}

test "run puts a moved line's load on its new bollard" with scenarios {
  with_tool(() => {
    write_file("berth.json", rated_file)
    result = run_command("run berth.json --layout soft --from 90 --wind 20 --close-bollard fore")
    expect result == printed("""
      In layout soft, line "fore breast" moves from bollard "fore" to "spare".

      Layout soft, wind from 90° at 20 kt gusting 20
      1 of 1 seed had a failure. The worst was seed 1.

         Time  Failure
      103.7 s  bollard "spare" is overloaded
      115.2 s  gangway "main" must close

      Gangway  Most along  Most across
      main         0.18 m       0.51 m

      Line         Peak load  Of breaking  Of working
      fore breast     111 kN          11%         22%
      fore spring     250 kN          25%         50%
      aft spring      205 kN          21%         41%
      aft breast       92 kN           9%         18%

      Bollard  Peak load  Of safe load
      aft          92 kN           31%
      middle      125 kN           62%
      spare       111 kN          111%

      Fender  Of full compression
      F1                       0%
      F2                       0%
      """)
  })
}

test "limits gives every layout's moves before the first layout's limits" with scenarios {
  with_tool(() => {
    write_file("berth.json", changed(rated_file, "testing.top_speed_kt", "26"))
    result = run_command("limits berth.json --from 90 --close-bollard fore")
    expect result == printed("""
      In layout soft, line "fore breast" moves from bollard "fore" to "spare".
      In layout mixed, line "fore breast" moves from bollard "fore" to "spare".
      In layout mixed, line "fore extra" moves from bollard "fore" to "spare".

      Wind limits of layout soft
      Mean winds up to 26 kt with a gust factor of 1, 1 seed, 2 min each.
      Working loads apply to lines and bollards.

      From  Limit  First failure                  First line to part
       90°  18 kt  bollard "spare" is overloaded  none

      From   Wind  Seed  What fails as the wind rises
       90°  19 kt     1  bollard "spare" is overloaded
            20 kt     1  gangway "main" must close

      Wind limits of layout mixed
      Mean winds up to 26 kt with a gust factor of 1, 1 seed, 2 min each.
      Working loads apply to lines and bollards.

      From  Limit  First failure                  First line to part
       90°  18 kt  bollard "spare" is overloaded  none

      From   Wind  Seed  What fails as the wind rises
       90°  19 kt     1  bollard "spare" is overloaded
      """)
  })
}

test "only the layout that's named has its moves listed" with scenarios {
  with_tool(() => {
    write_file("berth.json", crowded_file())
    result = run_command("check berth.json --layout mixed --close-bollard fore")
    expect result == printed("""
      In layout mixed, line "fore breast" moves from bollard "fore" to "north".
      In layout mixed, line "fore extra" moves from bollard "fore" to "north".

      The file is in order. Lines on each bollard, by layout:

      Bollard  Places  mixed
      aft      2       2
      middle   2       2
      fore     2       0
      inland   2       0
      north    2       2
      edge     2       0
      south    2       0
      """)
  })
}

test "compare closes several bollards, in any order and however often they're named"
    with scenarios {
  with_tool(() => {
    write_file("berth.json", crowded_file())
    names = each("north aft fore aft", "fore aft north")
    options = names.words().map(name => "--close-bollard {name}").join(" ")
    result = run_command("compare berth.json {options}")
    expect result == printed("""
      In layout soft, line "fore breast" moves from bollard "fore" to "edge".
      In layout soft, line "aft breast" moves from bollard "aft" to "south".
      In layout mixed, line "fore breast" moves from bollard "fore" to "edge".
      In layout mixed, line "aft breast" moves from bollard "aft" to "south".
      In layout mixed, line "fore extra" moves from bollard "fore" to "edge".
      In layout mixed, line "aft extra" moves from bollard "aft" to "south".

      Wind limits by layout, and in brackets the wind that first parts a line
      Mean winds up to 60 kt with a gust factor of 1, 1 seed, 2 min each.

       From  soft    mixed
         0°  60+ kt  60+ kt
        90°  14 kt   18 kt (43)
       180°  60+ kt  60+ kt
       270°  55 kt   55 kt
      Worst  14 kt   18 kt (43)

      Highest limit in its worst direction: mixed
      """)
  })
}

test "forecast follows the moved lines" with scenarios {
  with_tool(() => {
    winds = ["90,10,10", "90,14,14", "90,28,28", "90,12,12"]
    result = run_forecast(rated_file, winds, "--layout soft --close-bollard fore")
    expect result == printed("""
      In layout soft, line "fore breast" moves from bollard "fore" to "spare".

      Forecast for layout soft
      Working loads apply to lines and bollards.
      Close the gangways at 2027-01-09T09:00:00Z.
      They may reopen at 2027-01-09T11:00:00Z, if nothing is damaged.

      Time                  From  Wind              Gangways
      2027-01-09T08:00:00Z   90°  10 kt gusting 10  open
      2027-01-09T09:00:00Z   90°  14 kt gusting 14  CLOSED ahead of the next row's wind
      2027-01-09T10:00:00Z   90°  28 kt gusting 28  CLOSED: bollard "spare" is overloaded, then gangway "main" must close
      2027-01-09T11:00:00Z   90°  12 kt gusting 12  open
      """)
  })
}

test "closing a bollard that has no lines changes nothing" with scenarios {
  with_tool(() => {
    write_file("berth.json", unrated_file())
    result = run_command("check berth.json --close-bollard spare")
    expect result == printed("""
      The file is in order. Lines on each bollard, by layout:

      Bollard  Places  soft  mixed
      aft      2       1     2
      middle   2       2     2
      fore     2       1     2
      spare    2       0     0
      """)
  })
}

test "closing a bollard that isn't in the file is refused" with scenarios {
  with_tool(() => {
    write_file("berth.json", unrated_file())
    expect run_command("check berth.json --close-bollard fore --close-bollard B9")
      == refused(`berth.json: there's no bollard named "B9"`)
  })
}

test "--close-bollard does just what moving the lines by hand would" with scenarios {
  with_tool(() => {
    (name, rest) = each_command()
    write_file("berth.json", rated_file)
    write_file("by-hand.json", edited(rated_file, [
      :set("layouts.soft.fore spring.bollard", `"aft"`),
      :set("layouts.soft.aft spring.bollard", `"fore"`),
    ]))
    options = "{rest} --layout soft --working-load 30"
    by_hand = run_command("{name} by-hand.json {options}")
    expect by_hand.exit_code == 0
    expect run_command("{name} berth.json {options} --close-bollard middle") == CommandResult {
      stdout: "In layout soft, line \"fore spring\" moves from bollard \"middle\" to \"aft\".\n"
        + "In layout soft, line \"aft spring\" moves from bollard \"middle\" to \"fore\".\n\n"
        + by_hand.stdout,
    }
  })
}

test "a line with nowhere to go refuses only a command that covers its layout" with scenarios {
  with_tool(() => {
    (name, rest) = each_command()
    write_file("berth.json", rated_file)
    command = "{name} berth.json {rest} --close-bollard aft --close-bollard fore"
    expect run_command("{command} --layout soft").exit_code == 0
    expect run_command(command) == refused(
      `berth.json: layouts.mixed: line "fore extra" has nowhere to go from closed bollard "fore"`
    )
  })
}

test "closing a bollard mends no mistake in a file, and no moves are printed" with scenarios {
  with_tool(() => {
    write_file("full.json", changed(rated_file, "bollards.middle.places", "1"))
    expect run_command("check full.json --close-bollard middle")
      == refused(`full.json: layouts.soft: bollard "middle" has 1 place, but gets 2 lines`)

    winds = ["90,10,14", "90,20,", "90,42,30", "90,10,14"]
    expect run_forecast(rated_file, winds, "--close-bollard fore")
      == refused(`winds.csv: the row for "2027-01-09T10:00:00Z": gust_kt is below wind_kt`)
  })
}

test "a name can't break a move's sentence in two" with scenarios {
  with_tool(() => {
    write_file("berth.json", renamed(rated_file, "fore breast", `fore\nbreast`))
    lines = run_command("check berth.json --layout soft --close-bollard fore").stdout.lines()
    expect lines[0].ends_with(`breast" moves from bollard "fore" to "spare".`) and lines[1] == ""
  })
}
