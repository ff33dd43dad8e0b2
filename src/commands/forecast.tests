// The forecast command.
import server/scenarios { run_command, write_file }
import /src/main { passing_gale, printed, refused, run_forecast, with_tool }
import /src/samples { north_quay_file, small_file }

test "forecast says when to close and reopen the gangways" with scenarios {
  with_tool(() => {
    result = run_forecast(small_file, passing_gale, "--layout worn")
    expect result == printed("""
      Forecast for layout worn
      Close the gangways at 2027-01-09T09:00:00Z.
      They may reopen at 2027-01-09T11:00:00Z, if nothing is damaged.

      Time                  From  Wind              Gangways
      2027-01-09T08:00:00Z   90°  10 kt gusting 14  open
      2027-01-09T09:00:00Z   90°  20 kt gusting 28  CLOSED ahead of the next row's wind
      2027-01-09T10:00:00Z   90°  30 kt gusting 42  CLOSED: line "aft breast" parts, then gangway "main" falls, then the ship swings out of her berth
      2027-01-09T11:00:00Z   90°  10 kt gusting 14  open
      """)
  })
}

// With the file's seeds, lines part at 56 knots from the south, and by luck they hold at 57.
test "forecast names the line that parts, even if it holds at the row's own speed" with scenarios {
  with_tool(() => {
    write_file("quay.json", north_quay_file)
    lucky = run_command("run quay.json --layout standard --from 180 --wind 57")
    expect lucky.exit_code == 0 and not lucky.stdout.contains("parted")
    expect run_forecast(north_quay_file, ["180,57,"], "--layout standard").stdout.ends_with(
      `CLOSED: gangway "aft" must close, then line "aft breast 1" parts, `
        + "then gangway \"aft\" falls, then the ship swings out of her berth\n"
    )
  })
}

test "forecast warns of the first gangway to fall" with scenarios {
  with_tool(() => {
    result =
      run_forecast(north_quay_file, ["90,22,31", "90,30,42", "90,35,49"], "--layout standard")
    expect result == printed("""
      Forecast for layout standard
      Close the gangways at 2027-01-09T08:00:00Z.

      Time                  From  Wind              Gangways
      2027-01-09T08:00:00Z   90°  22 kt gusting 31  CLOSED: gangway "aft" must close
      2027-01-09T09:00:00Z   90°  30 kt gusting 42  CLOSED: gangway "aft" must close, then gangway "forward" falls
      2027-01-09T10:00:00Z   90°  35 kt gusting 49  CLOSED: gangway "aft" must close, then gangway "forward" falls, then line "aft breast 1" parts, then the ship swings out of her berth
      """)
  })
}

test "forecast closes them if the wind may turn before it drops, or rise before it turns"
    with scenarios {
  with_tool(() => {
    result =
      run_forecast(small_file, ["90,18,25", "180,34,47", "180,34,47", "90,18,25"], "--layout sound")
    expect result == printed("""
      Forecast for layout sound
      Close the gangways at 2027-01-09T08:00:00Z.
      They may reopen at 2027-01-09T09:00:00Z, if nothing is damaged.
      Close the gangways at 2027-01-09T10:00:00Z.
      They may reopen at 2027-01-09T11:00:00Z, if nothing is damaged.

      Time                  From  Wind              Gangways
      2027-01-09T08:00:00Z   90°  18 kt gusting 25  CLOSED while the wind turns through a worse direction
      2027-01-09T09:00:00Z  180°  34 kt gusting 47  open
      2027-01-09T10:00:00Z  180°  34 kt gusting 47  CLOSED while the wind turns through a worse direction
      2027-01-09T11:00:00Z   90°  18 kt gusting 25  open
      """)
  })
}

test "forecast tries a turn of under 15° too" with scenarios {
  with_tool(() => {
    result =
      run_forecast(small_file, ["46,28,39", "60,24,33", "180,23,32", "90,18,25"], "--layout sound")
    expect result == printed("""
      Forecast for layout sound
      Close the gangways at 2027-01-09T08:00:00Z.
      They may reopen at 2027-01-09T09:00:00Z, if nothing is damaged.

      Time                  From  Wind              Gangways
      2027-01-09T08:00:00Z   46°  28 kt gusting 39  CLOSED while the wind turns through a worse direction
      2027-01-09T09:00:00Z   60°  24 kt gusting 33  open
      2027-01-09T10:00:00Z  180°  23 kt gusting 32  open
      2027-01-09T11:00:00Z   90°  18 kt gusting 25  open
      """)
  })
}

// By luck, mixed's lines hold in every run up to 27 knots gusting 42.
test "forecast doesn't reopen them in a stronger wind than one that parts a line" with scenarios {
  with_tool(() => {
    result =
      run_forecast(north_quay_file, ["150,25,40", "150,27,42", "150,27,36"], "--layout mixed")
    expect result == printed("""
      Forecast for layout mixed
      Close the gangways at 2027-01-09T08:00:00Z.
      They may reopen at 2027-01-09T10:00:00Z, if nothing is damaged.

      Time                  From  Wind              Gangways
      2027-01-09T08:00:00Z  150°  25 kt gusting 40  CLOSED: line "aft breast 1" parts
      2027-01-09T09:00:00Z  150°  27 kt gusting 42  CLOSED since a gentler wind from this bearing fails
      2027-01-09T10:00:00Z  150°  27 kt gusting 36  open
      """)
  })
}

test "forecast counts a gentler wind that fails in a later row" with scenarios {
  with_tool(() => {
    result =
      run_forecast(north_quay_file, ["150,20,28", "150,27,42", "150,25,40"], "--layout mixed")
    expect result == printed("""
      Forecast for layout mixed
      Close the gangways at 2027-01-09T08:00:00Z.

      Time                  From  Wind              Gangways
      2027-01-09T08:00:00Z  150°  20 kt gusting 28  CLOSED ahead of the next row's wind
      2027-01-09T09:00:00Z  150°  27 kt gusting 42  CLOSED since a gentler wind from this bearing fails
      2027-01-09T10:00:00Z  150°  25 kt gusting 40  CLOSED: line "aft breast 1" parts
      """)
  })
}

// From 60°, each mean from 14 to 20 knots fails if it's gusting 29.
test "forecast closes them if the wind rises or drops through a speed that fails" with scenarios {
  set_time_limit(120s)
  with_tool(() => {
    winds = ["60,13,29", "60,21,29", "60,21,29", "60,13,29", "60,8,12", "60,18,25"]
    expect run_forecast(north_quay_file, winds, "--layout standard") == printed("""
      Forecast for layout standard
      Close the gangways at 2027-01-09T08:00:00Z.
      They may reopen at 2027-01-09T09:00:00Z, if nothing is damaged.
      Close the gangways at 2027-01-09T10:00:00Z.
      They may reopen at 2027-01-09T11:00:00Z, if nothing is damaged.

      Time                  From  Wind              Gangways
      2027-01-09T08:00:00Z   60°  13 kt gusting 29  CLOSED while the wind passes through a worse speed
      2027-01-09T09:00:00Z   60°  21 kt gusting 29  open
      2027-01-09T10:00:00Z   60°  21 kt gusting 29  CLOSED while the wind passes through a worse speed
      2027-01-09T11:00:00Z   60°  13 kt gusting 29  open
      2027-01-09T12:00:00Z   60°  8 kt gusting 12   open
      2027-01-09T13:00:00Z   60°  18 kt gusting 25  open
      """)
  })
}

test "forecast tries those speeds all through a turn, and gives the turn's reason first"
    with scenarios {
  set_time_limit(120s)
  with_tool(() => {
    winds = ["30,13,29", "60,21,28", "45,13,29", "75,21,28"]
    expect run_forecast(north_quay_file, winds, "--layout standard") == printed("""
      Forecast for layout standard
      Close the gangways at 2027-01-09T08:00:00Z.
      They may reopen at 2027-01-09T11:00:00Z, if nothing is damaged.

      Time                  From  Wind              Gangways
      2027-01-09T08:00:00Z   30°  13 kt gusting 29  CLOSED while the wind passes through a worse speed
      2027-01-09T09:00:00Z   60°  21 kt gusting 28  CLOSED while the wind passes through a worse speed
      2027-01-09T10:00:00Z   45°  13 kt gusting 29  CLOSED while the wind turns through a worse direction
      2027-01-09T11:00:00Z   75°  21 kt gusting 28  open
      """)
  })
}

test "forecast leaves them open in a breeze, and names a bad file" with scenarios {
  with_tool(() => {
    breeze = ["90,10,14", "90,20,", "90,5,7", "90,10,14"]
    expect run_forecast(small_file, breeze).stdout.count("may stay open") == 2

    expect run_forecast(small_file, ["90,10,14", "90,20,", "90,42,30", "90,10,14"])
      == refused(`winds.csv: the row for "2027-01-09T10:00:00Z": gust_kt is below wind_kt`)
  })
}

test "forecast rounds each mean up, and raises its gust by as much" with scenarios {
  with_tool(() => {
    winds = ["360,0,4", "0,9.2,14.2", "90,15,", "90,22.5,32.5", "90,12,17"]
    expect run_forecast(small_file, winds, "--layout worn") == printed("""
      Forecast for layout worn
      Close the gangways at 2027-01-09T10:00:00Z.
      They may reopen at 2027-01-09T12:00:00Z, if nothing is damaged.

      Time                  From  Wind              Gangways
      2027-01-09T08:00:00Z  360°  1 kt gusting 5    open
      2027-01-09T09:00:00Z    0°  10 kt gusting 15  open
      2027-01-09T10:00:00Z   90°  15 kt gusting 21  CLOSED ahead of the next row's wind
      2027-01-09T11:00:00Z   90°  23 kt gusting 33  CLOSED: line "aft breast" parts, then gangway "main" falls
      2027-01-09T12:00:00Z   90°  12 kt gusting 17  open
      """)
  })
}

test "forecast refuses a row that only its time zone makes look later" with scenarios {
  with_tool(() => {
    write_file(
      "winds.csv",
      """
        time,from_deg,wind_kt,gust_kt
        2027-01-09T09:00:00Z,90,10,14
        2027-01-09T09:30:00+01:00,90,10,14
        """,
    )
    expect run_command("forecast small.json winds.csv") == refused(
      `winds.csv: the row for "2027-01-09T09:30:00+01:00": it isn't later than the row above`
    )
  })
}
