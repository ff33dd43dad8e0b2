// These tests run the real main on a simulated machine.
import server/scenarios { CommandResult, run_command, write_file }
import ./edits { Edit, changed, edited, renamed }
import ./samples {
  north_quay_file, rated_file, small_file, tightened, turned, unrated_file, with_springs_at,
  with_thin_fenders,
}

fn with_tool(scene: fn()) {
  scenarios.run(main, autostart: false, files: [("small.json", small_file)], scene)
}

fn printed(text: Str) -> CommandResult { CommandResult { stdout: "{text}\n" } }

fn refused(message: Str) -> CommandResult {
  CommandResult { exit_code: 1, stderr: "berth: {message}\n" }
}

// A forecast of hourly rows from 08:00, each written as "from_deg,wind_kt,gust_kt".
fn hourly(winds: [Str]) -> Text {
  var rows = "time,from_deg,wind_kt,gust_kt\n"
  for i, cells in winds { rows += "2027-01-09T{(8 + i).zero_pad(2)}:00:00Z,{cells}\n" }
  rows
}

const passing_gale = ["90,10,14", "90,20,", "90,30,42", "90,10,14"]

fn run_forecast(file: Str, winds: [Str], options: Str = "") -> CommandResult {
  write_file("berth.json", file)
  write_file("winds.csv", hourly(winds))
  run_command("forecast berth.json winds.csv {options}")
}

// Each command's name, and the arguments that follow its berth file.
fn each_command(one_wind: Str = "--from 90 --wind 40") -> (Str, Str) {
  write_file("gale.csv", hourly(passing_gale))
  each(
    ("check", ""),
    ("run", one_wind),
    ("limits", "--from 90"),
    ("compare", ""),
    ("forecast", "gale.csv"),
  )
}

test "check counts the lines on each bollard" with scenarios {
  with_tool(() => {
    expect run_command("check small.json") == printed("""
      The file is in order. Lines on each bollard, by layout:

      Bollard  Places  sound  worn
      aft      1       1      1
      middle   2       2      2
      fore     1       1      1
      """)
  })
}

test "an overfull bollard is refused" with scenarios {
  with_tool(() => {
    write_file("full.json", changed(small_file, "bollards.middle.places", "1"))
    expect run_command("check full.json")
      == refused(`full.json: layouts.sound: bollard "middle" has 1 place, but gets 2 lines`)
  })
}

test "a missing file or command exits with 2" with scenarios {
  with_tool(() => {
    expect run_command("check x")
      == CommandResult { exit_code: 2, stderr: "berth: \"x\": no such file or folder\n" }
    expect run_command("").exit_code == 2
  })
}

// The wind's force is 292 kN, and she overshoots a little as it builds up.
test "run shows the loads in a wind that she rides out" with scenarios {
  with_tool(() => {
    expect run_command("run small.json --from 90 --wind 30 --gust-factor 1 --layout sound")
      == printed("""
        Layout sound, wind from 90° at 30 kt gusting 30
        0 of 2 seeds had a failure. The worst was seed 1.

        Gangway  Most along  Most across
        main         0.00 m       0.30 m

        Line         Peak load  Of breaking
        fore breast     148 kN          15%
        fore spring       0 kN           0%
        aft spring        0 kN           0%
        aft breast      148 kN          15%

        Fender  Of full compression
        F1                       0%
        F2                       0%
        """)
  })
}

test "run lists the failures in order, and the same each time" with scenarios {
  with_tool(() => {
    command = "run small.json --from 90 --wind 30 --layout worn --seed 1"
    output = run_command(command).stdout
    expect output == run_command(command).stdout
    expect output.starts_with("""
      Layout worn, wind from 90° at 30 kt gusting 42
      1 of 1 seed had a failure. The worst was seed 1.

         Time  Failure
      113.0 s  line "aft breast" parts
      116.2 s  gangway "main" must close
      127.4 s  gangway "main" falls
      153.4 s  the ship swings out of her berth
      """)
  })
}

test "run shows no movement in a calm, however far her lines haul her in" with scenarios {
  with_tool(() => {
    write_file("tight.json", tightened(800))
    expect run_command("run tight.json --layout sound --from 90 --wind 0") == printed("""
      Layout sound, wind from 90° at 0 kt gusting 0
      0 of 2 seeds had a failure. The worst was seed 1.

      Gangway  Most along  Most across
      main         0.00 m       0.00 m

      Line         Peak load  Of breaking
      fore breast     523 kN          52%
      fore spring     801 kN          80%
      aft spring      801 kN          80%
      aft breast      523 kN          52%

      Fender  Of full compression
      F1                      51%
      F2                      51%
      """)
  })
}

test "fenders that her lines crush in a calm fail, though no door moves" with scenarios {
  with_tool(() => {
    write_file("crushed.json", with_thin_fenders(tightened(800)))
    expect run_command("run crushed.json --layout sound --from 90 --wind 0") == printed("""
      Layout sound, wind from 90° at 0 kt gusting 0
      2 of 2 seeds had a failure. The worst was seed 1.

       Time  Failure
      0.0 s  fender "F1" bottoms out
      0.0 s  fender "F2" bottoms out

      Gangway  Most along  Most across
      main         0.00 m       0.00 m

      Line         Peak load  Of breaking
      fore breast     523 kN          52%
      fore spring     801 kN          80%
      aft spring      801 kN          80%
      aft breast      523 kN          52%

      Fender  Of full compression
      F1                     128%
      F2                     128%
      """)
  })
}

test "run refuses an unknown layout, or a wind that's out of range" with scenarios {
  with_tool(() => {
    expect run_command("run small.json --from 90 --wind 30 --layout new")
      == refused(`small.json has no layout named "new"`)
    expect run_command("run small.json --from 361 --wind 30").exit_code == 2
    expect run_command("run small.json --from 90 --wind 201").exit_code == 2
    expect run_command("run small.json --from 90 --wind 30 --gust-factor 0.9").exit_code == 2
  })
}

// By hand, the worn line's half of the wind's force reaches 200 kN at 35.1 knots.
test "limits gives the limit, and the failures beyond it" with scenarios {
  with_tool(() => {
    result = run_command("limits small.json --layout worn --from 90 --gust-factor 1")
    expect result == printed("""
      Wind limits of layout worn
      Mean winds up to 60 kt with a gust factor of 1, 2 seeds, 2 min each.

      From  Limit  First failure            First line to part
       90°  34 kt  line "aft breast" parts  "aft breast" at 35 kt

      From   Wind  Seed  What fails as the wind rises
       90°  35 kt     1  line "aft breast" parts
            35 kt     1  gangway "main" must close
            35 kt     1  gangway "main" falls
            35 kt     1  the ship swings out of her berth
      """)
  })
}

test "limits measures a door from where tight lines leave it" with scenarios {
  with_tool(() => {
    write_file("tight.json", tightened(450))
    expect run_command("limits tight.json --layout sound --gust-factor 1") == printed("""
      Wind limits of layout sound
      Mean winds up to 60 kt with a gust factor of 1, 2 seeds, 2 min each.

      From   Limit  First failure              First line to part
        0°  60+ kt  none                       none
       90°   57 kt  gangway "main" must close  none
      180°  60+ kt  none                       none
      270°  60+ kt  none                       none

      From   Wind  Seed  What fails as the wind rises
       90°  58 kt     1  gangway "main" must close
      """)
  })
}

test "run agrees with each limit that's printed" with scenarios {
  with_tool(() => {
    layout = each("sound", "worn")
    for row in run_command("limits small.json --layout {layout}").stdout.lines()[4..8] {
      words = row.words().list()
      limit_kt = words[1].to_int() else panic("the second column is a speed")
      for knots in 0..=limit_kt + 1 {
        one_wind = "--from {words[0].trim_suffix("°")} --wind {knots}"
        output = run_command("run small.json --layout {layout} {one_wind}").stdout
        expect output.contains("\n0 of 2 seeds had a failure") == (knots <= limit_kt)
      }
    }
  })
}

test "a direction in which nothing fails has an open-ended limit" with scenarios {
  with_tool(() => {
    write_file("light.json", changed(small_file, "testing.top_speed_kt", "10"))
    expect run_command("limits light.json --from 0").stdout
      .ends_with("  0°  10+ kt  none           none\n")
  })
}

test "compare sets the layouts side by side" with scenarios {
  with_tool(() => {
    expect run_command("compare small.json") == printed("""
      Wind limits by layout, and in brackets the wind that first parts a line
      Mean winds up to 60 kt with a gust factor of 1.4, 2 seeds, 2 min each.

       From  sound       worn
         0°  41 kt       41 kt
        90°  25 kt (51)  22 kt (23)
       180°  40 kt       40 kt (42)
       270°  31 kt       31 kt
      Worst  25 kt (51)  22 kt (23)

      Highest limit in its worst direction: sound
      """)
  })
}

// With her bow to the south and the quay to port, the quay is still to the east.
test "a berth's mirror image has its limits, with north and south swapped" with scenarios {
  with_tool(() => {
    write_file("port.json", turned(small_file, 180, "port"))
    expect run_command("compare port.json").stdout.lines()[4..9] == [
      "   0°  40 kt       40 kt (42)",
      "  90°  25 kt (51)  22 kt (23)",
      " 180°  41 kt       41 kt",
      " 270°  31 kt       31 kt",
      "Worst  25 kt (51)  22 kt (23)",
    ]
  })
}

test "a layout gets the same answer alone as beside another" with scenarios {
  with_tool(() => {
    command = each("limits small.json --from 60", "run small.json --from 120 --wind 35")
    alone = ["sound", "worn"].map(name => run_command("{command} --layout {name}").stdout)
    expect run_command(command) == CommandResult { stdout: alone.join("\n") }
  })
}

test "two layouts that are alike meet the same gusts, and tie" with scenarios {
  with_tool(() => {
    write_file("twins.json", changed(small_file, "layouts.worn.aft breast.rope", `"plain"`))
    expect run_command("compare twins.json").stdout.ends_with("""
      Worst  25 kt (51)  25 kt (51)

      Highest limit in its worst direction: sound or worn

      """)
  })
}

test "forecast says when to close and reopen the gangways" with scenarios {
  with_tool(() => {
    result = run_forecast(small_file, passing_gale, "--layout worn")
    expect result == printed("""
      Forecast for layout worn
      Close the gangways at 2027-01-09T09:00:00Z.
      They may reopen at 2027-01-09T11:00:00Z, if nothing is damaged.

      Time                  From  Wind              Gangways
      2027-01-09T08:00:00Z   90°  10 kt gusting 14  open
      2027-01-09T09:00:00Z   90°  20 kt gusting 28  CLOSED ahead of the next row's wind
      2027-01-09T10:00:00Z   90°  30 kt gusting 42  CLOSED: line "aft breast" parts, then gangway "main" falls, then the ship swings out of her berth
      2027-01-09T11:00:00Z   90°  10 kt gusting 14  open
      """)
  })
}

// With the file's seeds, lines part at 56 knots from the south, and by luck they hold at 57.
test "forecast names the line that parts, even if it holds at the row's own speed" with scenarios {
  with_tool(() => {
    write_file("quay.json", north_quay_file)
    lucky = run_command("run quay.json --layout standard --from 180 --wind 57")
    expect lucky.exit_code == 0 and not lucky.stdout.contains("parted")
    expect run_forecast(north_quay_file, ["180,57,"], "--layout standard").stdout.ends_with(
      `CLOSED: gangway "aft" must close, then line "aft breast 1" parts, `
        + "then gangway \"aft\" falls, then the ship swings out of her berth\n"
    )
  })
}

test "forecast warns of the first gangway to fall" with scenarios {
  with_tool(() => {
    result =
      run_forecast(north_quay_file, ["90,22,31", "90,30,42", "90,35,49"], "--layout standard")
    expect result == printed("""
      Forecast for layout standard
      Close the gangways at 2027-01-09T08:00:00Z.

      Time                  From  Wind              Gangways
      2027-01-09T08:00:00Z   90°  22 kt gusting 31  CLOSED: gangway "aft" must close
      2027-01-09T09:00:00Z   90°  30 kt gusting 42  CLOSED: gangway "aft" must close, then gangway "forward" falls
      2027-01-09T10:00:00Z   90°  35 kt gusting 49  CLOSED: gangway "aft" must close, then gangway "forward" falls, then line "aft breast 1" parts, then the ship swings out of her berth
      """)
  })
}

test "forecast closes them if the wind may turn before it drops, or rise before it turns"
    with scenarios {
  with_tool(() => {
    result =
      run_forecast(small_file, ["90,18,25", "180,34,47", "180,34,47", "90,18,25"], "--layout sound")
    expect result == printed("""
      Forecast for layout sound
      Close the gangways at 2027-01-09T08:00:00Z.
      They may reopen at 2027-01-09T09:00:00Z, if nothing is damaged.
      Close the gangways at 2027-01-09T10:00:00Z.
      They may reopen at 2027-01-09T11:00:00Z, if nothing is damaged.

      Time                  From  Wind              Gangways
      2027-01-09T08:00:00Z   90°  18 kt gusting 25  CLOSED while the wind turns through a worse direction
      2027-01-09T09:00:00Z  180°  34 kt gusting 47  open
      2027-01-09T10:00:00Z  180°  34 kt gusting 47  CLOSED while the wind turns through a worse direction
      2027-01-09T11:00:00Z   90°  18 kt gusting 25  open
      """)
  })
}

test "forecast tries a turn of under 15° too" with scenarios {
  with_tool(() => {
    result =
      run_forecast(small_file, ["46,28,39", "60,24,33", "180,23,32", "90,18,25"], "--layout sound")
    expect result == printed("""
      Forecast for layout sound
      Close the gangways at 2027-01-09T08:00:00Z.
      They may reopen at 2027-01-09T09:00:00Z, if nothing is damaged.

      Time                  From  Wind              Gangways
      2027-01-09T08:00:00Z   46°  28 kt gusting 39  CLOSED while the wind turns through a worse direction
      2027-01-09T09:00:00Z   60°  24 kt gusting 33  open
      2027-01-09T10:00:00Z  180°  23 kt gusting 32  open
      2027-01-09T11:00:00Z   90°  18 kt gusting 25  open
      """)
  })
}

// By luck, mixed's lines hold in every run up to 27 knots gusting 42.
test "forecast doesn't reopen them in a stronger wind than one that parts a line" with scenarios {
  with_tool(() => {
    result =
      run_forecast(north_quay_file, ["150,25,40", "150,27,42", "150,27,36"], "--layout mixed")
    expect result == printed("""
      Forecast for layout mixed
      Close the gangways at 2027-01-09T08:00:00Z.
      They may reopen at 2027-01-09T10:00:00Z, if nothing is damaged.

      Time                  From  Wind              Gangways
      2027-01-09T08:00:00Z  150°  25 kt gusting 40  CLOSED: line "aft breast 1" parts
      2027-01-09T09:00:00Z  150°  27 kt gusting 42  CLOSED since a gentler wind from this bearing fails
      2027-01-09T10:00:00Z  150°  27 kt gusting 36  open
      """)
  })
}

test "forecast counts a gentler wind that fails in a later row" with scenarios {
  with_tool(() => {
    result =
      run_forecast(north_quay_file, ["150,20,28", "150,27,42", "150,25,40"], "--layout mixed")
    expect result == printed("""
      Forecast for layout mixed
      Close the gangways at 2027-01-09T08:00:00Z.

      Time                  From  Wind              Gangways
      2027-01-09T08:00:00Z  150°  20 kt gusting 28  CLOSED ahead of the next row's wind
      2027-01-09T09:00:00Z  150°  27 kt gusting 42  CLOSED since a gentler wind from this bearing fails
      2027-01-09T10:00:00Z  150°  25 kt gusting 40  CLOSED: line "aft breast 1" parts
      """)
  })
}

// From 60°, each mean from 14 to 20 knots fails if it's gusting 29.
test "forecast closes them if the wind rises or drops through a speed that fails" with scenarios {
  set_time_limit(120s)
  with_tool(() => {
    winds = ["60,13,29", "60,21,29", "60,21,29", "60,13,29", "60,8,12", "60,18,25"]
    expect run_forecast(north_quay_file, winds, "--layout standard") == printed("""
      Forecast for layout standard
      Close the gangways at 2027-01-09T08:00:00Z.
      They may reopen at 2027-01-09T09:00:00Z, if nothing is damaged.
      Close the gangways at 2027-01-09T10:00:00Z.
      They may reopen at 2027-01-09T11:00:00Z, if nothing is damaged.

      Time                  From  Wind              Gangways
      2027-01-09T08:00:00Z   60°  13 kt gusting 29  CLOSED while the wind passes through a worse speed
      2027-01-09T09:00:00Z   60°  21 kt gusting 29  open
      2027-01-09T10:00:00Z   60°  21 kt gusting 29  CLOSED while the wind passes through a worse speed
      2027-01-09T11:00:00Z   60°  13 kt gusting 29  open
      2027-01-09T12:00:00Z   60°  8 kt gusting 12   open
      2027-01-09T13:00:00Z   60°  18 kt gusting 25  open
      """)
  })
}

test "forecast tries those speeds all through a turn, and gives the turn's reason first"
    with scenarios {
  set_time_limit(120s)
  with_tool(() => {
    winds = ["30,13,29", "60,21,28", "45,13,29", "75,21,28"]
    expect run_forecast(north_quay_file, winds, "--layout standard") == printed("""
      Forecast for layout standard
      Close the gangways at 2027-01-09T08:00:00Z.
      They may reopen at 2027-01-09T11:00:00Z, if nothing is damaged.

      Time                  From  Wind              Gangways
      2027-01-09T08:00:00Z   30°  13 kt gusting 29  CLOSED while the wind passes through a worse speed
      2027-01-09T09:00:00Z   60°  21 kt gusting 28  CLOSED while the wind passes through a worse speed
      2027-01-09T10:00:00Z   45°  13 kt gusting 29  CLOSED while the wind turns through a worse direction
      2027-01-09T11:00:00Z   75°  21 kt gusting 28  open
      """)
  })
}

test "forecast leaves them open in a breeze, and names a bad file" with scenarios {
  with_tool(() => {
    breeze = ["90,10,14", "90,20,", "90,5,7", "90,10,14"]
    expect run_forecast(small_file, breeze).stdout.count("may stay open") == 2

    expect run_forecast(small_file, ["90,10,14", "90,20,", "90,42,30", "90,10,14"])
      == refused(`winds.csv: the row for "2027-01-09T10:00:00Z": gust_kt is below wind_kt`)
  })
}

test "--seed and --gust-factor do just what they would in the file" with scenarios {
  with_tool(() => {
    write_file("set.json", edited(small_file, [
      :set("testing.seeds", "[7]"),
      :add("testing.gust_factor", "2"),
    ]))
    (name, rest) = each_command(one_wind: "--from 90 --wind 20")
    in_file = run_command("{name} set.json {rest}")
    expect in_file.exit_code == 0
    expect in_file == run_command("{name} small.json {rest} --seed 7 --gust-factor 2")
    if name == "forecast" { expect in_file.stdout.contains("20 kt gusting 40") }
  })
}

test "a second --seed adds to the first" with scenarios {
  with_tool(() => {
    write_file("quay.json", north_quay_file)
    result = run_command("limits quay.json --layout standard --from 60 --seed 1 --seed 3 --seed 3")
    expect result == printed("""
      Wind limits of layout standard
      Mean winds up to 80 kt with a gust factor of 1.4, 2 seeds, 10 min each.

      From  Limit  First failure                 First line to part
       60°  19 kt  gangway "forward" must close  "fore breast 1" at 31 kt

      From   Wind  Seed  What fails as the wind rises
       60°  20 kt     1  gangway "forward" must close
            23 kt     1  gangway "aft" must close
            28 kt     1  gangway "forward" falls
            28 kt     1  gangway "aft" falls
            31 kt     1  line "fore breast 1" parts
            31 kt     1  line "fore breast 2" parts
            31 kt     1  line "head 1" parts
            31 kt     1  line "head 2" parts
            31 kt     1  line "aft spring 1" parts
            31 kt     1  line "aft spring 2" parts
            31 kt     1  line "fore spring 1" parts
            31 kt     1  line "fore spring 2" parts
            31 kt     1  the ship swings out of her berth
      """)
  })
}

fn quickly_tested_quay(seeds: [Int]) -> Text {
  testing = "\{\"seeds\": {seeds}, \"minutes\": 3, \"directions\": 4, \"top_speed_kt\": 50}"
  edited(north_quay_file, [:add("testing", testing)])
}

test "a second --layout adds to the first, and they come in the file's order" with scenarios {
  with_tool(() => {
    write_file("quay.json", quickly_tested_quay([1, 2]))
    layouts = "--layout mixed --layout standard --layout mixed"
    expect run_command("compare quay.json {layouts} --close-bollard B2") == printed("""
      In layout standard, line "aft breast 1" moves from bollard "B2" to "storm aft".
      In layout standard, line "aft breast 2" moves from bollard "B2" to "storm aft".
      In layout mixed, line "aft breast 1" moves from bollard "B2" to "storm aft".
      In layout mixed, line "aft breast 2" moves from bollard "B2" to "storm aft".

      Wind limits by layout, and in brackets the wind that first parts a line
      Mean winds up to 50 kt with a gust factor of 1.4, 2 seeds, 3 min each.

       From  standard    mixed
         0°  36 kt       36 kt
        90°  21 kt (35)  30 kt (31)
       180°  36 kt       37 kt
       270°  49 kt       48 kt
      Worst  21 kt (35)  30 kt (31)

      Highest limit in its worst direction: mixed
      """)
  })
}

test "a name that isn't a layout is refused, even beside one that is" with scenarios {
  with_tool(() => {
    expect run_command("check small.json --layout spare --layout sound")
      == refused(`small.json has no layout named "spare"`)
    expect run_command("check small.json --layout b --layout worn --layout a --layout b")
      == refused(`small.json has no layout named "a" or "b"`)
  })
}

test "run shows each line's share of its working load, and each bollard's of its safe load"
    with scenarios {
  with_tool(() => {
    write_file("berth.json", with_springs_at(rated_file, 246))
    expect run_command("run berth.json --layout mixed --from 90 --wind 27") == printed("""
      Layout mixed, wind from 90° at 27 kt gusting 27
      0 of 1 seed had a failure. The worst was seed 1.

      Gangway  Most along  Most across
      main         0.00 m       0.08 m

      Line         Peak load  Of breaking  Of working
      fore breast      35 kN           4%          7%
      fore spring     246 kN          25%         49%
      aft spring      246 kN          25%         49%
      aft breast       45 kN           5%          9%
      fore extra       94 kN          23%         52%
      aft extra       121 kN          30%         67%

      Bollard  Peak load  Of safe load
      aft         166 kN           55%
      middle      108 kN           54%
      fore        129 kN           43%

      Fender  Of full compression
      F1                       0%
      F2                       0%
      """)
  })
}

test "--working-load finds a line that's overloaded at rest" with scenarios {
  with_tool(() => {
    file = changed(with_springs_at(unrated_file(), 212), "layouts.soft.aft spring.rope", `"stiff"`)
    write_file("berth.json", file)
    result = run_command("run berth.json --layout soft --from 90 --wind 0 --working-load 50")
    expect result == printed("""
      Layout soft, wind from 90° at 0 kt gusting 0
      1 of 1 seed had a failure. The worst was seed 1.

       Time  Failure
      0.0 s  line "aft spring" is overloaded

      Gangway  Most along  Most across
      main         0.00 m       0.00 m

      Line         Peak load  Of breaking  Of working
      fore breast       0 kN           0%          0%
      fore spring     212 kN          21%         42%
      aft spring      212 kN          53%        106%
      aft breast        0 kN           0%          0%

      Fender  Of full compression
      F1                       0%
      F2                       0%
      """)
    expect run_command("limits berth.json --layout soft --from 90 --working-load 50").stdout
      .contains(` 90°  no safe wind  line "aft spring" is overloaded`)
  })
}

test "run says that a line parted in both of its shares" with scenarios {
  with_tool(() => {
    output =
      run_command("run small.json --layout worn --from 90 --wind 40 --working-load 50").stdout
    expect output.contains("\naft breast      200 kN       parted      parted\n")
  })
}

test "--working-load does just what it would on every rope in the file" with scenarios {
  with_tool(() => {
    write_file("set.json", changed(rated_file, "ropes.*.working_load_pct", "60.5"))
    with_none = edited(rated_file, [:remove("ropes.*.working_load_pct")])
    write_file("other.json", each("{rated_file}", with_none))
    (name, rest) = each_command()
    in_file = run_command("{name} set.json {rest}")
    expect in_file.exit_code == 0
    expect in_file == run_command("{name} other.json {rest} --working-load 60.5")
  })
}

test "a working load that's out of range is a bad option" with scenarios {
  with_tool(() => {
    result = run_command("limits small.json --working-load {each("0", "100", "-5", "NaN")}")
    expect result.exit_code == 2 and result.stdout == ""
    expect result.stderr.contains("--working-load")
  })
}

test "a rope or a bollard that lacks its load is refused, even with --working-load" with scenarios {
  with_tool(() => {
    option = each("", "--working-load 50")
    write_file("a.json", edited(rated_file, [:remove("bollards.spare.safe_load_kn")]))
    expect run_command("check a.json {option}")
      == refused("a.json: bollards.spare: needs a safe_load_kn, as another bollard has one")

    write_file("b.json", edited(rated_file, [:remove("ropes.stiff.working_load_pct")]))
    expect run_command("check b.json {option}")
      == refused("b.json: ropes.stiff: needs a working_load_pct, as another rope has one")
  })
}

test "limits lists overloads among the failures, and still names the first line to part"
    with scenarios {
  with_tool(() => {
    file = edited(rated_file, [
      :set("ropes.stiff.working_load_pct", "46"),
      :set("gangways.main.closes_across_m", "0.3"),
      :set("gangways.main.falls_at_m", "2"),
      :set("testing.top_speed_kt", "52"),
    ])
    write_file("berth.json", file)
    expect run_command("limits berth.json --layout mixed --from 90") == printed("""
      Wind limits of layout mixed
      Mean winds up to 52 kt with a gust factor of 1, 1 seed, 2 min each.
      Working loads apply to lines and bollards.

      From  Limit  First failure                   First line to part
       90°  33 kt  line "aft extra" is overloaded  "aft extra" at 50 kt

      From   Wind  Seed  What fails as the wind rises
       90°  34 kt     1  line "aft extra" is overloaded
            37 kt     1  bollard "aft" is overloaded
            38 kt     1  line "fore extra" is overloaded
            42 kt     1  bollard "fore" is overloaded
            50 kt     1  line "aft extra" parts
            50 kt     1  gangway "main" must close
            50 kt     1  line "aft breast" is overloaded
            50 kt     1  line "fore extra" parts
            50 kt     1  line "fore breast" is overloaded
      """)
  })
}

test "limits counts bollards, though the ropes have no working loads" with scenarios {
  with_tool(() => {
    file = edited(rated_file, [
      :remove("ropes.*.working_load_pct"),
      :set("bollards.aft.safe_load_kn", "250"),
      :set("testing.top_speed_kt", "45"),
    ])
    write_file("berth.json", file)
    expect run_command("limits berth.json --layout soft --from 90") == printed("""
      Wind limits of layout soft
      Mean winds up to 45 kt with a gust factor of 1, 1 seed, 2 min each.
      Working loads apply to bollards.

      From  Limit  First failure                First line to part
       90°  33 kt  bollard "aft" is overloaded  none

      From   Wind  Seed  What fails as the wind rises
       90°  34 kt     1  bollard "aft" is overloaded
            37 kt     1  gangway "main" must close
            42 kt     1  bollard "fore" is overloaded
      """)
  })
}

test "compare ranks by overloads, and its brackets still mean parting" with scenarios {
  with_tool(() => {
    file =
      edited(rated_file, [:remove("bollards.*.safe_load_kn"), :set("testing.top_speed_kt", "52")])
    write_file("berth.json", file)
    expect run_command("compare berth.json --working-load 50") == printed("""
      Wind limits by layout, and in brackets the wind that first parts a line
      Mean winds up to 52 kt with a gust factor of 1, 1 seed, 2 min each.
      Working loads apply to lines.

       From  soft    mixed
         0°  52+ kt  52+ kt
        90°  36 kt   34 kt (50)
       180°  52+ kt  52+ kt
       270°  52+ kt  52+ kt
      Worst  36 kt   34 kt (50)

      Highest limit in its worst direction: soft
      """)
  })
}

test "forecast closes them for an overload, in a row or in a turn" with scenarios {
  with_tool(() => {
    file = changed(rated_file, "gangways.main.closes_across_m", "0.2")
    winds = [
      "180,20,20", "180,40,40", "0,40,40", "0,20,20", "90,20,20", "90,39,39", "90,58,58",
      "90,25,25",
    ]
    result = run_forecast(file, winds, "--layout mixed")
    expect result == printed("""
      Forecast for layout mixed
      Working loads apply to lines and bollards.
      Close the gangways at 2027-01-09T09:00:00Z.
      They may reopen at 2027-01-09T10:00:00Z, if nothing is damaged.
      Close the gangways at 2027-01-09T12:00:00Z.
      They may reopen at 2027-01-09T15:00:00Z, if nothing is damaged.

      Time                  From  Wind              Gangways
      2027-01-09T08:00:00Z  180°  20 kt gusting 20  open
      2027-01-09T09:00:00Z  180°  40 kt gusting 40  CLOSED while the wind turns through a worse direction
      2027-01-09T10:00:00Z    0°  40 kt gusting 40  open
      2027-01-09T11:00:00Z    0°  20 kt gusting 20  open
      2027-01-09T12:00:00Z   90°  20 kt gusting 20  CLOSED ahead of the next row's wind
      2027-01-09T13:00:00Z   90°  39 kt gusting 39  CLOSED: line "aft extra" is overloaded, then bollard "aft" is overloaded
      2027-01-09T14:00:00Z   90°  58 kt gusting 58  CLOSED: line "aft extra" is overloaded, then bollard "aft" is overloaded, then gangway "main" must close, then line "aft extra" parts, then gangway "main" falls, then the ship swings out of her berth
      2027-01-09T15:00:00Z   90°  25 kt gusting 25  open
      """)
  })
}

// From 60°, the first row's wind fails at 20 knots, and by luck 21 gusting 29 holds.
test "a working load that fails one row doesn't reopen the others" with scenarios {
  set_time_limit(120s)
  with_tool(() => {
    winds = ["170,35,49", "60,10,14", "60,21,29"]
    expect run_forecast(north_quay_file, winds, "--layout standard --working-load 45")
      == printed("""
        Forecast for layout standard
        Working loads apply to lines.
        Close the gangways at 2027-01-09T08:00:00Z.

        Time                  From  Wind              Gangways
        2027-01-09T08:00:00Z  170°  35 kt gusting 49  CLOSED: line "aft breast 1" is overloaded
        2027-01-09T09:00:00Z   60°  10 kt gusting 14  CLOSED ahead of the next row's wind
        2027-01-09T10:00:00Z   60°  21 kt gusting 29  CLOSED since a gentler wind from this bearing fails
        """)
  })
}

test "forecast says under each layout's heading that working loads apply" with scenarios {
  with_tool(() => {
    output = run_forecast(small_file, passing_gale, "--working-load 50").stdout
    for name in ["sound", "worn"] {
      expect output.contains("Forecast for layout {name}\nWorking loads apply to lines.\n")
    }
  })
}

// In place of the spare, this has north and edge, both 10 m from fore, and two that are further.
fn crowded_file() -> Text {
  edited(unrated_file(), [
    :remove("bollards.spare"),
    :add("bollards.inland", `{"x_m": 40, "setback_m": 30, "places": 2}`),
    :add("bollards.north", `{"x_m": 48, "setback_m": 18, "places": 2}`),
    :add("bollards.edge", `{"x_m": 34, "setback_m": 4, "places": 2}`),
    :add("bollards.south", `{"x_m": -55, "setback_m": 12, "places": 2}`),
  ])
}

test "check says which lines leave a closed bollard, and counts them where they go" with scenarios {
  with_tool(() => {
    write_file("berth.json", unrated_file())
    result = run_command("check berth.json --close-bollard fore")
    expect result == printed("""
      In layout soft, line "fore breast" moves from bollard "fore" to "spare".
      In layout mixed, line "fore breast" moves from bollard "fore" to "spare".
      In layout mixed, line "fore extra" moves from bollard "fore" to "spare".

      The file is in order. Lines on each bollard, by layout:

      Bollard  Places  soft  mixed
      aft      2       1     2
      middle   2       2     2
      fore     2       0     0
      spare    2       1     2
      """)
  })
}

test "run puts a moved line's load on its new bollard" with scenarios {
  with_tool(() => {
    write_file("berth.json", rated_file)
    result = run_command("run berth.json --layout soft --from 90 --wind 20 --close-bollard fore")
    expect result == printed("""
      In layout soft, line "fore breast" moves from bollard "fore" to "spare".

      Layout soft, wind from 90° at 20 kt gusting 20
      1 of 1 seed had a failure. The worst was seed 1.

         Time  Failure
      103.7 s  bollard "spare" is overloaded
      115.2 s  gangway "main" must close

      Gangway  Most along  Most across
      main         0.18 m       0.51 m

      Line         Peak load  Of breaking  Of working
      fore breast     111 kN          11%         22%
      fore spring     250 kN          25%         50%
      aft spring      205 kN          21%         41%
      aft breast       92 kN           9%         18%

      Bollard  Peak load  Of safe load
      aft          92 kN           31%
      middle      125 kN           62%
      spare       111 kN          111%

      Fender  Of full compression
      F1                       0%
      F2                       0%
      """)
  })
}

test "limits gives every layout's moves before the first layout's limits" with scenarios {
  with_tool(() => {
    write_file("berth.json", changed(rated_file, "testing.top_speed_kt", "26"))
    result = run_command("limits berth.json --from 90 --close-bollard fore")
    expect result == printed("""
      In layout soft, line "fore breast" moves from bollard "fore" to "spare".
      In layout mixed, line "fore breast" moves from bollard "fore" to "spare".
      In layout mixed, line "fore extra" moves from bollard "fore" to "spare".

      Wind limits of layout soft
      Mean winds up to 26 kt with a gust factor of 1, 1 seed, 2 min each.
      Working loads apply to lines and bollards.

      From  Limit  First failure                  First line to part
       90°  18 kt  bollard "spare" is overloaded  none

      From   Wind  Seed  What fails as the wind rises
       90°  19 kt     1  bollard "spare" is overloaded
            20 kt     1  gangway "main" must close

      Wind limits of layout mixed
      Mean winds up to 26 kt with a gust factor of 1, 1 seed, 2 min each.
      Working loads apply to lines and bollards.

      From  Limit  First failure                  First line to part
       90°  18 kt  bollard "spare" is overloaded  none

      From   Wind  Seed  What fails as the wind rises
       90°  19 kt     1  bollard "spare" is overloaded
      """)
  })
}

test "only the layout that's named has its moves listed" with scenarios {
  with_tool(() => {
    write_file("berth.json", crowded_file())
    result = run_command("check berth.json --layout mixed --close-bollard fore")
    expect result == printed("""
      In layout mixed, line "fore breast" moves from bollard "fore" to "north".
      In layout mixed, line "fore extra" moves from bollard "fore" to "north".

      The file is in order. Lines on each bollard, by layout:

      Bollard  Places  mixed
      aft      2       2
      middle   2       2
      fore     2       0
      inland   2       0
      north    2       2
      edge     2       0
      south    2       0
      """)
  })
}

test "compare closes several bollards, in any order and however often they're named"
    with scenarios {
  with_tool(() => {
    write_file("berth.json", crowded_file())
    names = each("north aft fore aft", "fore aft north")
    options = names.words().map(name => "--close-bollard {name}").join(" ")
    result = run_command("compare berth.json {options}")
    expect result == printed("""
      In layout soft, line "fore breast" moves from bollard "fore" to "edge".
      In layout soft, line "aft breast" moves from bollard "aft" to "south".
      In layout mixed, line "fore breast" moves from bollard "fore" to "edge".
      In layout mixed, line "aft breast" moves from bollard "aft" to "south".
      In layout mixed, line "fore extra" moves from bollard "fore" to "edge".
      In layout mixed, line "aft extra" moves from bollard "aft" to "south".

      Wind limits by layout, and in brackets the wind that first parts a line
      Mean winds up to 60 kt with a gust factor of 1, 1 seed, 2 min each.

       From  soft    mixed
         0°  60+ kt  60+ kt
        90°  14 kt   18 kt (43)
       180°  60+ kt  60+ kt
       270°  55 kt   55 kt
      Worst  14 kt   18 kt (43)

      Highest limit in its worst direction: mixed
      """)
  })
}

test "forecast follows the moved lines" with scenarios {
  with_tool(() => {
    winds = ["90,10,10", "90,14,14", "90,28,28", "90,12,12"]
    result = run_forecast(rated_file, winds, "--layout soft --close-bollard fore")
    expect result == printed("""
      In layout soft, line "fore breast" moves from bollard "fore" to "spare".

      Forecast for layout soft
      Working loads apply to lines and bollards.
      Close the gangways at 2027-01-09T09:00:00Z.
      They may reopen at 2027-01-09T11:00:00Z, if nothing is damaged.

      Time                  From  Wind              Gangways
      2027-01-09T08:00:00Z   90°  10 kt gusting 10  open
      2027-01-09T09:00:00Z   90°  14 kt gusting 14  CLOSED ahead of the next row's wind
      2027-01-09T10:00:00Z   90°  28 kt gusting 28  CLOSED: bollard "spare" is overloaded, then gangway "main" must close
      2027-01-09T11:00:00Z   90°  12 kt gusting 12  open
      """)
  })
}

test "closing a bollard that has no lines changes nothing" with scenarios {
  with_tool(() => {
    write_file("berth.json", unrated_file())
    result = run_command("check berth.json --close-bollard spare")
    expect result == printed("""
      The file is in order. Lines on each bollard, by layout:

      Bollard  Places  soft  mixed
      aft      2       1     2
      middle   2       2     2
      fore     2       1     2
      spare    2       0     0
      """)
  })
}

test "closing a bollard that isn't in the file is refused" with scenarios {
  with_tool(() => {
    write_file("berth.json", unrated_file())
    expect run_command("check berth.json --close-bollard fore --close-bollard B9")
      == refused(`berth.json: there's no bollard named "B9"`)
  })
}

type FewSeeds = Int where 1 <= it <= 3
type Choice = seed(FewSeeds) | layout(Named)
type Named = sound | worn

test "any --seed and --layout options do just what a file with only those would" (
  choices: List<Choice>,
) with scenarios {
  var options = "", seeds = List<Int>(), layouts = List<Named>()
  for choice in choices {
    match choice {
      :seed(seed) => {
        options += " --seed {seed}"
        if not seeds.has(seed) { seeds.push(seed) }
      }
      :layout(named) => {
        options += " --layout {named.name}"
        if not layouts.has(named) { layouts.push(named) }
      }
    }
  }

  left_out = Named.all.filter(named => not layouts.is_empty() and not layouts.has(named))
  var file = edited(small_file, left_out.map(named => Edit.remove("layouts.{named.name}")))
  if not seeds.is_empty() { file = changed(file, "testing.seeds", "{seeds}") }
  with_tool(() => {
    (name, rest) = each_command()
    write_file("by-hand.json", file)
    by_hand = run_command("{name} by-hand.json {rest}")
    expect by_hand.exit_code == 0
    expect run_command("{name} small.json {rest}{options}") == by_hand
  })
}

test "--close-bollard does just what moving the lines by hand would" with scenarios {
  with_tool(() => {
    (name, rest) = each_command()
    write_file("berth.json", rated_file)
    write_file("by-hand.json", edited(rated_file, [
      :set("layouts.soft.fore spring.bollard", `"aft"`),
      :set("layouts.soft.aft spring.bollard", `"fore"`),
    ]))
    options = "{rest} --layout soft --working-load 30"
    by_hand = run_command("{name} by-hand.json {options}")
    expect by_hand.exit_code == 0
    expect run_command("{name} berth.json {options} --close-bollard middle") == CommandResult {
      stdout: "In layout soft, line \"fore spring\" moves from bollard \"middle\" to \"aft\".\n"
        + "In layout soft, line \"aft spring\" moves from bollard \"middle\" to \"fore\".\n\n"
        + by_hand.stdout,
    }
  })
}

test "a line with nowhere to go refuses only a command that covers its layout" with scenarios {
  with_tool(() => {
    (name, rest) = each_command()
    write_file("berth.json", rated_file)
    command = "{name} berth.json {rest} --close-bollard aft --close-bollard fore"
    expect run_command("{command} --layout soft").exit_code == 0
    expect run_command(command) == refused(
      `berth.json: layouts.mixed: line "fore extra" has nowhere to go from closed bollard "fore"`
    )
  })
}

test "closing a bollard mends no mistake in a file, and no moves are printed" with scenarios {
  with_tool(() => {
    write_file("full.json", changed(rated_file, "bollards.middle.places", "1"))
    expect run_command("check full.json --close-bollard middle")
      == refused(`full.json: layouts.soft: bollard "middle" has 1 place, but gets 2 lines`)

    winds = ["90,10,14", "90,20,", "90,42,30", "90,10,14"]
    expect run_forecast(rated_file, winds, "--close-bollard fore")
      == refused(`winds.csv: the row for "2027-01-09T10:00:00Z": gust_kt is below wind_kt`)
  })
}

test "a name can't break a move's sentence in two" with scenarios {
  with_tool(() => {
    write_file("berth.json", renamed(rated_file, "fore breast", `fore\nbreast`))
    lines = run_command("check berth.json --layout soft --close-bollard fore").stdout.lines()
    expect lines[0].ends_with(`breast" moves from bollard "fore" to "spare".`) and lines[1] == ""
  })
}
