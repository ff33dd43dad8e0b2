// Working loads and safe loads, with any command.
import server/scenarios { run_command, write_file }
import /src/edits { changed, edited }
import /src/main { each_command, passing_gale, printed, refused, run_forecast, with_tool }
import /src/samples { north_quay_file, rated_file, small_file, unrated_file, with_springs_at }

test "run shows each line's share of its working load, and each bollard's of its safe load"
    with scenarios {
  with_tool(() => {
    write_file("berth.json", with_springs_at(rated_file, 246))
    expect run_command("run berth.json --layout mixed --from 90 --wind 27") == printed("""
      Layout mixed, wind from 90° at 27 kt gusting 27
      0 of 1 seed had a failure. The worst was seed 1.

      Gangway  Most along  Most across
      main         0.00 m       0.08 m

      Line         Peak load  Of breaking  Of working
      fore breast      35 kN           4%          7%
      fore spring     246 kN          25%         49%
      aft spring      246 kN          25%         49%
      aft breast       45 kN           5%          9%
      fore extra       94 kN          23%         52%
      aft extra       121 kN          30%         67%

      Bollard  Peak load  Of safe load
      aft         166 kN           55%
      middle      108 kN           54%
      fore        129 kN           43%

      Fender  Of full compression
      F1                       0%
      F2                       0%
      """)
  })
}

test "--working-load finds a line that's overloaded at rest" with scenarios {
  with_tool(() => {
    file = changed(with_springs_at(unrated_file(), 212), "layouts.soft.aft spring.rope", `"stiff"`)
    write_file("berth.json", file)
    result = run_command("run berth.json --layout soft --from 90 --wind 0 --working-load 50")
    expect result == printed("""
      Layout soft, wind from 90° at 0 kt gusting 0
      1 of 1 seed had a failure. The worst was seed 1.

       Time  Failure
      0.0 s  line "aft spring" is overloaded

      Gangway  Most along  Most across
      main         0.00 m       0.00 m

      Line         Peak load  Of breaking  Of working
      fore breast       0 kN           0%          0%
      fore spring     212 kN          21%         42%
      aft spring      212 kN          53%        106%
      aft breast        0 kN           0%          0%

      Fender  Of full compression
      F1                       0%
      F2                       0%
      """)
    expect run_command("limits berth.json --layout soft --from 90 --working-load 50").stdout
      .contains(` 90°  no safe wind  line "aft spring" is overloaded`)
  })
}

test "run says that a line parted in both of its shares" with scenarios {
  with_tool(() => {
    output =
      run_command("run small.json --layout worn --from 90 --wind 40 --working-load 50").stdout
    expect output.contains("\naft breast      200 kN       parted      parted\n")
  })
}

test "--working-load does just what it would on every rope in the file" with scenarios {
  with_tool(() => {
    write_file("set.json", changed(rated_file, "ropes.*.working_load_pct", "60.5"))
    with_none = edited(rated_file, [:remove("ropes.*.working_load_pct")])
    write_file("other.json", each("{rated_file}", with_none))
    (name, rest) = each_command()
    in_file = run_command("{name} set.json {rest}")
    expect in_file.exit_code == 0
    expect in_file == run_command("{name} other.json {rest} --working-load 60.5")
  })
}

test "a working load that's out of range is a bad option" with scenarios {
  with_tool(() => {
    result = run_command("limits small.json --working-load {each("0", "100", "-5", "NaN")}")
    expect result.exit_code == 2 and result.stdout == ""
    expect result.stderr.contains("--working-load")
  })
}

test "a rope or a bollard that lacks its load is refused, even with --working-load" with scenarios {
  with_tool(() => {
    option = each("", "--working-load 50")
    write_file("a.json", edited(rated_file, [:remove("bollards.spare.safe_load_kn")]))
    expect run_command("check a.json {option}")
      == refused("a.json: bollards.spare: needs a safe_load_kn, as another bollard has one")

    write_file("b.json", edited(rated_file, [:remove("ropes.stiff.working_load_pct")]))
    expect run_command("check b.json {option}")
      == refused("b.json: ropes.stiff: needs a working_load_pct, as another rope has one")
  })
}

test "limits lists overloads among the failures, and still names the first line to part"
    with scenarios {
  with_tool(() => {
    file = edited(rated_file, [
      :set("ropes.stiff.working_load_pct", "46"),
      :set("gangways.main.closes_across_m", "0.3"),
      :set("gangways.main.falls_at_m", "2"),
      :set("testing.top_speed_kt", "52"),
    ])
    write_file("berth.json", file)
    expect run_command("limits berth.json --layout mixed --from 90") == printed("""
      Wind limits of layout mixed
      Mean winds up to 52 kt with a gust factor of 1, 1 seed, 2 min each.
      Working loads apply to lines and bollards.

      From  Limit  First failure                   First line to part
       90°  33 kt  line "aft extra" is overloaded  "aft extra" at 50 kt

      From   Wind  Seed  What fails as the wind rises
       90°  34 kt     1  line "aft extra" is overloaded
            37 kt     1  bollard "aft" is overloaded
            38 kt     1  line "fore extra" is overloaded
            42 kt     1  bollard "fore" is overloaded
            50 kt     1  line "aft extra" parts
            50 kt     1  gangway "main" must close
            50 kt     1  line "aft breast" is overloaded
            50 kt     1  line "fore extra" parts
            50 kt     1  line "fore breast" is overloaded
      """)
  })
}

test "limits counts bollards, though the ropes have no working loads" with scenarios {
  with_tool(() => {
    file = edited(rated_file, [
      :remove("ropes.*.working_load_pct"),
      :set("bollards.aft.safe_load_kn", "250"),
      :set("testing.top_speed_kt", "45"),
    ])
    write_file("berth.json", file)
    expect run_command("limits berth.json --layout soft --from 90") == printed("""
      Wind limits of layout soft
      Mean winds up to 45 kt with a gust factor of 1, 1 seed, 2 min each.
      Working loads apply to bollards.

      From  Limit  First failure                First line to part
       90°  33 kt  bollard "aft" is overloaded  none

      From   Wind  Seed  What fails as the wind rises
       90°  34 kt     1  bollard "aft" is overloaded
            37 kt     1  gangway "main" must close
            42 kt     1  bollard "fore" is overloaded
      """)
  })
}

test "compare ranks by overloads, and its brackets still mean parting" with scenarios {
  with_tool(() => {
    file =
      edited(rated_file, [:remove("bollards.*.safe_load_kn"), :set("testing.top_speed_kt", "52")])
    write_file("berth.json", file)
    expect run_command("compare berth.json --working-load 50") == printed("""
      Wind limits by layout, and in brackets the wind that first parts a line
      Mean winds up to 52 kt with a gust factor of 1, 1 seed, 2 min each.
      Working loads apply to lines.

       From  soft    mixed
         0°  52+ kt  52+ kt
        90°  36 kt   34 kt (50)
       180°  52+ kt  52+ kt
       270°  52+ kt  52+ kt
      Worst  36 kt   34 kt (50)

      Highest limit in its worst direction: soft
      """)
  })
}

test "forecast closes them for an overload, in a row or in a turn" with scenarios {
  with_tool(() => {
    file = changed(rated_file, "gangways.main.closes_across_m", "0.2")
    winds = [
      "180,20,20", "180,40,40", "0,40,40", "0,20,20", "90,20,20", "90,39,39", "90,58,58",
      "90,25,25",
    ]
    result = run_forecast(file, winds, "--layout mixed")
    expect result == printed("""
      Forecast for layout mixed
      Working loads apply to lines and bollards.
      Close the gangways at 2027-01-09T09:00:00Z.
      They may reopen at 2027-01-09T10:00:00Z, if nothing is damaged.
      Close the gangways at 2027-01-09T12:00:00Z.
      They may reopen at 2027-01-09T15:00:00Z, if nothing is damaged.

      Time                  From  Wind              Gangways
      2027-01-09T08:00:00Z  180°  20 kt gusting 20  open
      2027-01-09T09:00:00Z  180°  40 kt gusting 40  CLOSED while the wind turns through a worse direction
      2027-01-09T10:00:00Z    0°  40 kt gusting 40  open
      2027-01-09T11:00:00Z    0°  20 kt gusting 20  open
      2027-01-09T12:00:00Z   90°  20 kt gusting 20  CLOSED ahead of the next row's wind
      2027-01-09T13:00:00Z   90°  39 kt gusting 39  CLOSED: line "aft extra" is overloaded, then bollard "aft" is overloaded
      2027-01-09T14:00:00Z   90°  58 kt gusting 58  CLOSED: line "aft extra" is overloaded, then bollard "aft" is overloaded, then gangway "main" must close, then line "aft extra" parts, then gangway "main" falls, then the ship swings out of her berth
      2027-01-09T15:00:00Z   90°  25 kt gusting 25  open
      """)
  })
}

// From 60°, the first row's wind fails at 20 knots, and by luck 21 gusting 29 holds.
test "a working load that fails one row doesn't reopen the others" with scenarios {
  set_time_limit(120s)
  with_tool(() => {
    winds = ["170,35,49", "60,10,14", "60,21,29"]
    expect run_forecast(north_quay_file, winds, "--layout standard --working-load 45")
      == printed("""
        Forecast for layout standard
        Working loads apply to lines.
        Close the gangways at 2027-01-09T08:00:00Z.

        Time                  From  Wind              Gangways
        2027-01-09T08:00:00Z  170°  35 kt gusting 49  CLOSED: line "aft breast 1" is overloaded
        2027-01-09T09:00:00Z   60°  10 kt gusting 14  CLOSED ahead of the next row's wind
        2027-01-09T10:00:00Z   60°  21 kt gusting 29  CLOSED since a gentler wind from this bearing fails
        """)
  })
}

test "forecast says under each layout's heading that working loads apply" with scenarios {
  with_tool(() => {
    output = run_forecast(small_file, passing_gale, "--working-load 50").stdout
    for name in ["sound", "worn"] {
      expect output.contains("Forecast for layout {name}\nWorking loads apply to lines.\n")
    }
  })
}
