import tasks
import ./edits { changed, edited, renamed }
import ./samples {
  layout_of, north_quay_file, small_file, small_ship, with_safe_load, with_working_load,
}

fn mistake_in(file: Str) -> Text {
  _ = parse(file) catch e { return e.message }
  "nothing"
}

fn mistake_with(path: Str, value: Str) -> Text { mistake_in(changed(small_file, path, value)) }

fn mistake_with_new(path: Str, value: Str) -> Text {
  mistake_in(edited(small_file, [:add(path, value)]))
}

test "a berth file is read in order, with defaults for what it leaves out" {
  berth = parse(small_file)
  expect berth.ship == small_ship
  expect berth.layouts.map(each => each.name) == ["sound", "worn"]
  expect berth.fenders.map(each => each.x_m) == [-30.0, 30.0]
  expect berth.testing.seeds == [1, 2] and berth.testing.gust_factor == 1.4
}

test "a file that doesn't say how to test gets the defaults that README.md gives" {
  expect parse(north_quay_file).testing == Testing {
    seeds: [1, 2, 3, 4, 5],
    minutes: 10,
    gust_factor: 1.4,
    directions: 12,
    top_speed_kt: 80,
  }
}

test "a bad value is refused with its path" {
  expect mistake_with("ship.mass_t", "0") == "ship.mass_t: must be from 0.001 to 10,000,000"
  expect mistake_with("ship.mass_t", `"NaN"`).starts_with("ship.mass_t: ")
  expect mistake_in(renamed(small_file, "sway_added_mass", "sway_mass"))
    .starts_with("ship.sway_mass: ")
  expect mistake_with("ropes.worn.stretch_pct_to_kn", "[[0, 0], [2, 200], [3, 100]]")
    == "ropes.worn: a rope's load must rise as it stretches"
  expect mistake_with("testing.seeds", "[]") == "testing.seeds: needs at least one seed"
}

test "parts that don't fit together are refused" {
  expect mistake_with("bollards.middle.places", "1")
    == `layouts.sound: bollard "middle" has 1 place, but gets 2 lines`
  expect mistake_with("layouts.worn.aft breast.rope", `"new"`)
    == `layouts.worn.aft breast: there's no rope named "new"`
  expect mistake_with("layouts.*.*.pretension_kn", "200")
    == "layouts.worn.aft breast: its pretension would break its rope"
  expect mistake_with("fenders.*.type", `"cone"`)
    == `fenders.F1: there's no fender type named "cone"`
  expect mistake_with("fairleads.bow.x_m", "90")
    == "fairleads.bow: x_m is beyond the ship's end (measure it from amidships)"
  expect mistake_with("ship.flat_side_m", "50") == "fenders: none is beside the ship's flat side"
  expect mistake_with_new("layouts.bare", `{}`) == "layouts.bare: needs at least one line"
}

test "a damaged file doesn't crash or hang the reader" (position: u16, new_byte: u8?) {
  var source = copy small_file.bytes
  index = Int(position) % source.size
  if new_byte is some(byte) { source[index] = byte } else { source.truncate(index) }
  tasks.isolated(limits: tasks.Limits { cpu: :total(1s) }, () => {
    _ = parse(source) catch e { expect not e.message.is_empty() }
  })
}

test "a mooring that's too stiff to simulate is refused" {
  expect mistake_with("fender_types.plain.compression_m_to_kn", "[[0, 0], [0.00001, 1000000]]")
    .contains("too stiff to simulate")
}

test "a pretension that only rounding takes past the breaking load is refused" {
  expect mistake_with("layouts.*.*.pretension_kn", "199.99999999999997")
    == "layouts.worn.aft breast: its pretension would break its rope"
}

test "a name that's used twice is refused, so that neither is dropped" {
  expect mistake_in(renamed(small_file, "fore spring", "fore breast"))
    == "layouts.sound.fore breast: appears twice"
  expect mistake_in(renamed(small_file, "middle", "aft")) == "bollards.aft: appears twice"
}

test "a berth needs a gangway, with its door on the ship" {
  expect mistake_with("gangways", `{}`) == "gangways: needs at least one"
  expect mistake_with("gangways.main.x_m", "-51")
    == "gangways.main: x_m is beyond the ship's end (measure it from amidships)"
}

test "working loads and safe loads are read" {
  sound = layout_of(parse(with_safe_load(with_working_load(small_file, 99.5), 0.0001)), "sound")
  expect sound.ties.all(tie => tie.line.rope.working_load_pct == 99.5)
  expect sound.bollards.all((_, bollard) => bollard.safe_load_kn == 0.0001)
}

test "a working load or a safe load that's out of range is refused" {
  expect parse(with_working_load(small_file, each(-1.0, 0.0, 100.0))) fails Mistake {
    message: "ropes.plain.working_load_pct: must be above 0 and below 100",
  }

  expect parse(with_safe_load(small_file, each(-1.0, 0.0))) fails Mistake {
    message: "bollards.aft.safe_load_kn: must be above 0",
  }
}

test "if one rope or bollard has its load, the first that lacks it is named, used or not" {
  expect mistake_with_new("ropes.worn.working_load_pct", "50")
    == "ropes.plain: needs a working_load_pct, as another rope has one"
  expect mistake_with_new("bollards.middle.safe_load_kn", "500")
    == "bollards.aft: needs a safe_load_kn, as another bollard has one"

  spare_rope = `{"stretch_pct_to_kn": [[0, 0], [1, 1]], "working_load_pct": 50}`
  expect mistake_with_new("ropes.spare", spare_rope).starts_with("ropes.plain: needs")

  spare_bollard = `{"x_m": 0, "setback_m": 0, "places": 0}`
  file = edited(with_safe_load(small_file, 500.0), [:add("bollards.spare", spare_bollard)])
  expect mistake_in(file) == "bollards.spare: needs a safe_load_kn, as another bollard has one"
}
