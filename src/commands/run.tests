// The run command.
import server/scenarios { run_command, write_file }
import /src/main { printed, refused, with_tool }
import /src/samples { tightened, with_thin_fenders }

// The wind's force is 292 kN, and she overshoots a little as it builds up.
test "run shows the loads in a wind that she rides out" with scenarios {
  with_tool(() => {
    expect run_command("run small.json --from 90 --wind 30 --gust-factor 1 --layout sound")
      == printed("""
        Layout sound, wind from 90° at 30 kt gusting 30
        0 of 2 seeds had a failure. The worst was seed 1.

        Gangway  Most along  Most across
        main         0.00 m       0.30 m

        Line         Peak load  Of breaking
        fore breast     148 kN          15%
        fore spring       0 kN           0%
        aft spring        0 kN           0%
        aft breast      148 kN          15%

        Fender  Of full compression
        F1                       0%
        F2                       0%
        """)
  })
}

test "run lists the failures in order, and the same each time" with scenarios {
  with_tool(() => {
    command = "run small.json --from 90 --wind 30 --layout worn --seed 1"
    output = run_command(command).stdout
    expect output == run_command(command).stdout
    expect output.starts_with("""
      Layout worn, wind from 90° at 30 kt gusting 42
      1 of 1 seed had a failure. The worst was seed 1.

         Time  Failure
      113.0 s  line "aft breast" parts
      116.2 s  gangway "main" must close
      127.4 s  gangway "main" falls
      153.4 s  the ship swings out of her berth
      """)
  })
}

test "run shows no movement in a calm, however far her lines haul her in" with scenarios {
  with_tool(() => {
    write_file("tight.json", tightened(800))
    expect run_command("run tight.json --layout sound --from 90 --wind 0") == printed("""
      Layout sound, wind from 90° at 0 kt gusting 0
      0 of 2 seeds had a failure. The worst was seed 1.

      Gangway  Most along  Most across
      main         0.00 m       0.00 m

      Line         Peak load  Of breaking
      fore breast     523 kN          52%
      fore spring     801 kN          80%
      aft spring      801 kN          80%
      aft breast      523 kN          52%

      Fender  Of full compression
      F1                      51%
      F2                      51%
      """)
  })
}

test "fenders that her lines crush in a calm fail, though no door moves" with scenarios {
  with_tool(() => {
    write_file("crushed.json", with_thin_fenders(tightened(800)))
    expect run_command("run crushed.json --layout sound --from 90 --wind 0") == printed("""
      Layout sound, wind from 90° at 0 kt gusting 0
      2 of 2 seeds had a failure. The worst was seed 1.

       Time  Failure
      0.0 s  fender "F1" bottoms out
      0.0 s  fender "F2" bottoms out

      Gangway  Most along  Most across
      main         0.00 m       0.00 m

      Line         Peak load  Of breaking
      fore breast     523 kN          52%
      fore spring     801 kN          80%
      aft spring      801 kN          80%
      aft breast      523 kN          52%

      Fender  Of full compression
      F1                     128%
      F2                     128%
      """)
  })
}

test "run refuses an unknown layout, or a wind that's out of range" with scenarios {
  with_tool(() => {
    expect run_command("run small.json --from 90 --wind 30 --layout new")
      == refused(`small.json has no layout named "new"`)
    expect run_command("run small.json --from 361 --wind 30").exit_code == 2
    expect run_command("run small.json --from 90 --wind 201").exit_code == 2
    expect run_command("run small.json --from 90 --wind 30 --gust-factor 0.9").exit_code == 2
  })
}

test "run ends with the ship adrift once every line has parted" with scenarios {
  with_tool(() => {
    command = "run small.json --layout sound --from 90 --wind 120 --seed 1 --gust-factor 1"
    expect run_command(command) == printed("""
      Layout sound, wind from 90° at 120 kt gusting 120
      1 of 1 seed had a failure. The worst was seed 1.

        Time  Failure
      47.2 s  gangway "main" must close
      66.0 s  gangway "main" falls
      73.0 s  line "fore breast" parts
      73.0 s  line "aft breast" parts
      89.8 s  line "fore spring" parts
      89.8 s  line "aft spring" parts
      90.0 s  the ship is adrift

      Gangway  Most along  Most across
      main         0.00 m      18.64 m

      Line         Peak load  Of breaking
      fore breast    1000 kN       parted
      fore spring    1000 kN       parted
      aft spring     1000 kN       parted
      aft breast     1000 kN       parted

      Fender  Of full compression
      F1                       0%
      F2                       0%
      """)
  })
}
