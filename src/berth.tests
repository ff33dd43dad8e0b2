import tasks
import ./samples { north_quay_file, small_file, small_ship, with_safe_load, with_working_load }

// What's wrong with the sample file after this change.
fn mistake_after(original: Str, changed: Str) -> Text {
  _ = parse(small_file.replace(original, changed)) catch e { return e.message }
  "nothing"
}

test "a berth file is read in order, with defaults for what it leaves out" {
  berth = parse(small_file)
  expect berth.ship == small_ship
  expect berth.layouts.map(each => each.name) == ["sound", "worn"]
  expect berth.fenders.map(each => each.x_m) == [-30.0, 30.0]
  expect berth.testing.seeds == [1, 2] and berth.testing.gust_factor == 1.4
}

test "a file that doesn't say how to test gets the defaults that README.md gives" {
  expect parse(north_quay_file).testing == Testing {
    seeds: [1, 2, 3, 4, 5],
    minutes: 10,
    gust_factor: 1.4,
    directions: 12,
    top_speed_kt: 80,
  }
}

test "a bad value is refused with its path" {
  expect mistake_after("10000", "0") == "ship.mass_t: must be from 0.001 to 10,000,000"
  expect mistake_after("10000", `"NaN"`).starts_with("ship.mass_t: ")
  expect mistake_after("sway_added_mass", "sway_mass").starts_with("ship.sway_mass: ")
  expect mistake_after("[2, 200]", "[2, 200], [3, 100]")
    == "ropes.worn: a rope's load must rise as it stretches"
  expect mistake_after("[1, 2]", "[]") == "testing.seeds: needs at least one seed"
}

test "parts that don't fit together are refused" {
  expect mistake_after(`"places": 2`, `"places": 1`)
    == `layouts.sound: bollard "middle" has 1 place, but gets 2 lines`
  expect mistake_after(`"rope": "worn"`, `"rope": "new"`)
    == `layouts.worn.aft breast: there's no rope named "new"`
  expect mistake_after(`"pretension_kn": 0`, `"pretension_kn": 200`)
    == "layouts.worn.aft breast: its pretension would break its rope"
  expect mistake_after(`"type": "plain"`, `"type": "cone"`)
    == `fenders.F1: there's no fender type named "cone"`
  expect mistake_after(`"bow": {"x_m": 40`, `"bow": {"x_m": 90`)
    == "fairleads.bow: x_m is beyond the ship's end (measure it from amidships)"
  expect mistake_after(`"flat_side_m": 80`, `"flat_side_m": 50`)
    == "fenders: none is beside the ship's flat side"
  expect mistake_after(`"layouts": {`, `"layouts": {"bare": {},`)
    == "layouts.bare: needs at least one line"
}

test "a damaged file doesn't crash or hang the reader" (position: u16, new_byte: u8?) {
  var source = copy small_file.bytes
  index = Int(position) % source.size
  if new_byte is some(byte) { source[index] = byte } else { source.truncate(index) }
  tasks.isolated(limits: tasks.Limits { cpu: :total(1s) }, () => {
    _ = parse(source) catch e { expect not e.message.is_empty() }
  })
}

test "a mooring that's too stiff to simulate is refused" {
  expect mistake_after("[1, 1000]", "[0.00001, 1000000]").contains("too stiff to simulate")
}

test "a pretension that only rounding takes past the breaking load is refused" {
  expect mistake_after(`"pretension_kn": 0`, `"pretension_kn": 199.99999999999997`)
    == "layouts.worn.aft breast: its pretension would break its rope"
}

test "a name that's used twice is refused, so that neither is dropped" {
  expect mistake_after(`"fore spring"`, `"fore breast"`)
    == "layouts.sound.fore breast: appears twice"
  expect mistake_after(`"middle": {`, `"aft": {`) == "bollards.aft: appears twice"
}

test "a berth needs a gangway, with its door on the ship" {
  gangway = `"main": {"x_m": 0, "closes_along_m": 1, "closes_across_m": 0.5, "falls_at_m": 1.5}`
  expect mistake_after(gangway, "") == "gangways: needs at least one"
  expect mistake_after(`"main": {"x_m": 0`, `"main": {"x_m": -51`)
    == "gangways.main: x_m is beyond the ship's end (measure it from amidships)"
}

test "working loads and safe loads are read" {
  sound = parse(with_safe_load(with_working_load(small_file, 99.5), 0.0001)).layouts[0]
  expect sound.ties.all(tie => tie.line.rope.working_load_pct == 99.5)
  expect sound.bollards.all((_, bollard) => bollard.safe_load_kn == 0.0001)
}

test "a working load or a safe load that's out of range is refused" {
  expect parse(with_working_load(small_file, each(-1.0, 0.0, 100.0))) fails Mistake {
    message: "ropes.plain.working_load_pct: must be above 0 and below 100",
  }

  expect parse(with_safe_load(small_file, each(-1.0, 0.0))) fails Mistake {
    message: "bollards.aft.safe_load_kn: must be above 0",
  }
}

test "if one rope or bollard has its load, the first that lacks it is named, used or not" {
  expect mistake_after(`[2, 200]]`, `[2, 200]], "working_load_pct": 50`)
    == "ropes.plain: needs a working_load_pct, as another rope has one"
  expect mistake_after(`"places": 2`, `"places": 2, "safe_load_kn": 500`)
    == "bollards.aft: needs a safe_load_kn, as another bollard has one"

  spare_rope = `"spare": {"stretch_pct_to_kn": [[0, 0], [1, 1]], "working_load_pct": 50},`
  expect mistake_after(`"ropes": {`, `"ropes": {` + spare_rope).starts_with("ropes.plain: needs")

  spare_bollard = `"spare": {"x_m": 0, "setback_m": 0, "places": 0}, "fore": {`
  expect parse(
    with_safe_load(small_file, 500.0).replace(`"fore": {`, spare_bollard)
  ) fails Mistake { message: "bollards.spare: needs a safe_load_kn, as another bollard has one" }
}
