// The limits command.
import server/scenarios { run_command, write_file }
import /src/edits { changed }
import /src/main { printed, with_tool }
import /src/samples { small_file, tightened, with_thin_fenders }

// By hand, the worn line's half of the wind's force reaches 200 kN at 35.1 knots.
test "limits gives the limit, and the failures beyond it" with scenarios {
  with_tool(() => {
    result = run_command("limits small.json --layout worn --from 90 --gust-factor 1")
    expect result == printed("""
      Wind limits of layout worn
      Mean winds up to 60 kt with a gust factor of 1, 2 seeds, 2 min each.

      From  Limit  First failure            First line to part
       90°  34 kt  line "aft breast" parts  "aft breast" at 35 kt

      From   Wind  Seed  What fails as the wind rises
       90°  35 kt     1  line "aft breast" parts
            35 kt     1  gangway "main" must close
            35 kt     1  gangway "main" falls
            35 kt     1  the ship swings out of her berth
      """)
  })
}

test "limits measures a door from where tight lines leave it" with scenarios {
  with_tool(() => {
    write_file("tight.json", tightened(450))
    expect run_command("limits tight.json --layout sound --gust-factor 1") == printed("""
      Wind limits of layout sound
      Mean winds up to 60 kt with a gust factor of 1, 2 seeds, 2 min each.

      From   Limit  First failure              First line to part
        0°  60+ kt  none                       none
       90°   57 kt  gangway "main" must close  none
      180°  60+ kt  none                       none
      270°  60+ kt  none                       none

      From   Wind  Seed  What fails as the wind rises
       90°  58 kt     1  gangway "main" must close
      """)
  })
}

test "run agrees with each limit that's printed" with scenarios {
  with_tool(() => {
    layout = each("sound", "worn")
    for row in run_command("limits small.json --layout {layout}").stdout.lines()[4..8] {
      words = row.words().list()
      limit_kt = words[1].to_int() else panic("the second column is a speed")
      for knots in 0..=limit_kt + 1 {
        one_wind = "--from {words[0].trim_suffix("°")} --wind {knots}"
        output = run_command("run small.json --layout {layout} {one_wind}").stdout
        expect output.contains("\n0 of 2 seeds had a failure") == (knots <= limit_kt)
      }
    }
  })
}

test "a direction in which nothing fails has an open-ended limit" with scenarios {
  with_tool(() => {
    write_file("light.json", changed(small_file, "testing.top_speed_kt", "10"))
    expect run_command("limits light.json --from 0").stdout
      .ends_with("  0°  10+ kt  none           none\n")
  })
}

test "limits finds no safe wind if her lines crush the fenders" with scenarios {
  with_tool(() => {
    write_file(
      "crushed.json",
      changed(with_thin_fenders(tightened(800)), "testing.top_speed_kt", "10"),
    )
    result = run_command("limits crushed.json --layout sound --from 90 --seed 1 --gust-factor 1")
    expect result == printed("""
      Wind limits of layout sound
      Mean winds up to 10 kt with a gust factor of 1, 1 seed, 2 min each.

      From         Limit  First failure            First line to part
       90°  no safe wind  fender "F1" bottoms out  none

      From  Wind  Seed  What fails as the wind rises
       90°  0 kt     1  fender "F1" bottoms out
            0 kt     1  fender "F2" bottoms out
      """)
  })
}
