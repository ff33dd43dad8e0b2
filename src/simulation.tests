import ./edits { Edit, changed, edited }
import ./failure { Failure }
import ./model
import ./samples {
  WholePct, layout_of, north_quay_file, small_file, tightened, turned, with_loads, with_safe_load,
  with_springs_at, with_working_load,
}

fn steady(from_deg: wind.Bearing, mean_kt: wind.Knots) -> Wind {
  Wind { from_deg, mean_kt, gust_factor: 1.0 }
}

fn run_of(file: Str, layout_name: Str, weather: Wind, seed: Int = 1) -> Run {
  sample = berth.parse(file)
  simulate(sample, layout_of(sample, layout_name), weather, seed)
}

fn Run.failures(self) -> List<Failure> { @events.map(event => event.failure) }

fn Run.first_line_parted(self) -> Text? {
  for event in @events {
    if event.failure is :line_parts(name) { return name }
  }

  none
}

test "in a calm, nothing moves" {
  run = run_of(small_file, "sound", steady(90.0, 0))
  expect run.events.is_empty() and run.body.pose == Pose.on_marks()
}

// The breast lines haul with 900 kN, less 1,045 kN/m as she comes in, and the fenders give 2,000.
test "tight lines haul her into the fenders, and the gangway is landed there" {
  run = run_of(tightened(450), "sound", steady(90.0, 0))
  expect run.failures() == []
  expect run.body.pose.centre.y.is_near(-0.295, 0.005)
  expect run.gangways[0].peak_across_m < 0.001
}

test "a line that the others would part as she settles is seen to part in the run" {
  tug_of_war = edited(small_file, [
    :set("layouts.sound.fore spring.pretension_kn", "900"),
    :set("layouts.sound.aft spring.pretension_kn", "150"),
    :set("layouts.sound.aft spring.rope", `"worn"`),
  ])
  first = run_of(tug_of_war, "sound", steady(90.0, 0)).events[0]
  expect first.failure == :line_parts("aft spring") and 0.0 <= first.seconds < 2.0
}

// The worn layout, with its two lines forward and its worn line hauled in to these loads.
fn calm_run_of_worn(breast_kn: Int, spring_kn: Int, worn_kn: Int) -> Run {
  file = edited(small_file, [
    :set("layouts.worn.fore breast.pretension_kn", "{breast_kn}"),
    :set("layouts.worn.fore spring.pretension_kn", "{spring_kn}"),
    :set("layouts.worn.aft breast.pretension_kn", "{worn_kn}"),
  ])
  run_of(file, "worn", steady(90.0, 0))
}

test "a line that only just holds as she settles doesn't leave her short of her place" {
  run = calm_run_of_worn(0, 984, 0)
  expect run.failures() == [] and run.gangways[0].peak_along_m < 0.001
}

// These cross from moorings in which the worn line holds easily to ones in which it parts.
test "in a calm, either a line parts or no door moves" {
  run = calm_run_of_worn(100 * each(0..10), 100 * each(0..10), 60 * each(0..4))
  door = run.gangways[0]
  expect run.first_line_parted() is not none or max(door.peak_along_m, door.peak_across_m) < 0.001
}

type Pretension = Int where 0 <= it <= 400  // These can't part a line of sound or standard.
type Firmness = Int where 0 <= it <= 12

// Runs a layout in a calm with these pretensions, on fenders of from 100 to 409,600 kN/m.
fn calm_run(is_large: Bool, pretensions: [Int], firmness: Firmness) -> Run {
  (file, name) = if is_large { (north_quay_file, "standard") } else { (small_file, "sound") }
  var changes: List<Edit> = [
    :set("fender_types.*.compression_m_to_kn", "[[0, 0], [1, {100 << firmness}]]"),
  ]
  for i, tie in layout_of(berth.parse(file), name).ties {
    changes.push(:set("layouts.{name}.{tie.line.name}.pretension_kn", "{pretensions[i]}"))
  }

  var sample = berth.parse(edited(file, changes))
  sample.testing.minutes = 2
  simulate(sample, layout_of(sample, name), steady(0.0, 0), 1)
}

// Any jolt that the start of a run gave her would be blamed on the wind.
test "however she's moored, she lies still in a calm" (
  is_large: Bool,
  pretensions: [Pretension; 12],
  firmness: Firmness,
) {
  run = calm_run(is_large, pretensions.map(kn => Int(kn)), firmness)

  expect run.events.all(event => event.seconds == 0.0)
  for gangway in run.gangways {
    expect gangway.peak_along_m < 0.001 and gangway.peak_across_m < 0.001
  }
}

type HardPretension = Int where 0 <= it < 1000  // The weakest sound rope breaks at 1,000 kN.

test "however tight her lines, no door moves in a calm unless one of them parts" (
  is_large: Bool,
  pretensions: [HardPretension; 12],
  firmness: Firmness,
) {
  run = calm_run(is_large, pretensions.map(kn => Int(kn)), firmness)
  if run.first_line_parted() is not none { return }

  expect run.failures().all(failure => failure is :fender_bottoms_out(_))
  for gangway in run.gangways {
    expect gangway.peak_along_m < 0.001 and gangway.peak_across_m < 0.001
  }
}

// On the beam, 30 knots is 291.8 kN. The two breast lines give 1,000 kN/m, and the fenders 2,000.
test "a steady wind settles the ship where her lines or fenders balance it" {
  off = run_of(small_file, "sound", steady(90.0, 30))
  expect off.events.is_empty() and off.body.pose.centre.y.is_near(0.2918, 0.003)
  on = run_of(small_file, "sound", steady(270.0, 30))
  expect on.events.is_empty() and on.body.pose.centre.y.is_near(-0.1459, 0.002)
  expect on.lines[0].peak_kn == 0.0
}

test "the worn line parts first, and the gangway follows" {
  failures = run_of(small_file, "worn", steady(90.0, 37)).failures()
  expect failures[..3]
    == [:line_parts("aft breast"), :gangway_closes("main"), :gangway_falls("main")]
}

test "a run ends when the last line goes, or she swings out" {
  expect run_of(small_file, "sound", steady(90.0, 120)).failures().last() == :adrift
  expect run_of(small_file, "worn", steady(90.0, 50)).failures().last() == :swings_out
}

test "a storm onto the quay bottoms out the fenders" {
  expect run_of(small_file, "sound", steady(270.0, 82)).failures()
    == [:gangway_closes("main"), :fender_bottoms_out("F1"), :fender_bottoms_out("F2")]
}

fn barely_worn_file() -> Text {
  changed(small_file, "ropes.worn.stretch_pct_to_kn", "[[0, 0], [9.9999, 999.99]]")
}

test "of two lines that part in one step, the weaker is first, though it's listed last" {
  run = run_of(barely_worn_file(), "worn", steady(90.0, 90))
  partings = run.events.filter(event => event.failure is :line_parts(_))
  expect partings[1].seconds - partings[0].seconds < 0.01
  expect run.first_line_parted() == "aft breast"
}

test "very stiff fenders don't throw the ship off" {
  file = changed(small_file, "fender_types.plain.compression_m_to_kn", "[[0, 0], [1, 5000000]]")
  run = run_of(file, "sound", steady(270.0, 60))
  expect run.events.is_empty() and run.gangways[0].peak_across_m < 0.001
}

test "much shorter steps give the same peak loads" {
  sample = berth.parse(small_file)
  gusty = Wind { from_deg: each(20.0, 90.0, 130.0), mean_kt: 35, gust_factor: 1.4 }
  usual = simulate(sample, layout_of(sample, "sound"), gusty, 1)
  fine = simulate_in_steps(sample, layout_of(sample, "sound"), gusty, 1, 100)
  for i, line in usual.lines {
    expect line.peak_pct().is_near(fine.lines[i].peak_pct(), 0.5)
  }
}

test "in any wind, the events are just what broke, once each and in order" (
  from_deg: u16,
  mean_kt: wind.Knots,
  seed: Int,
  is_worn: Bool,
) {
  weather = Wind { from_deg: F64(from_deg % 360), mean_kt, gust_factor: 1.6 }
  run = run_of(small_file, if is_worn { "worn" } else { "sound" }, weather, seed)
  failures = run.failures()

  expect run.events.map(event => event.seconds).is_sorted()
  for failure in failures { expect failures.count(other => other == failure) == 1 }
  for line in run.lines {
    expect failures.has(:line_parts(line.name)) == line.is_broken
  }

  for fender in run.fenders {
    expect failures.has(:fender_bottoms_out(fender.name)) == (fender.peak_pct() > 100.0)
  }

  expect failures.has(:gangway_closes("main")) == run.gangways[0].must_close()
  expect failures.has(:gangway_falls("main")) == run.gangways[0].has_fallen()
}

// Runs the simulation and the plain model for three minutes after the build-up.
fn run_and_model(
  file: Str,
  layout_name: Str,
  from_deg: wind.Bearing,
  mean_kt: wind.Knots,
  steps_per_second: Int? = none,
) -> (Run, model.Outcome) {
  var sample = berth.parse(file)
  sample.testing.minutes = 3
  layout = layout_of(sample, layout_name)
  weather = model.Weather {
    from_deg,
    mean_kt: F64(mean_kt),
    gust_factor: 1.4,
    seed: 1,
    seconds: 300,
  }

  gusty = sample.wind_of(from_deg, mean_kt)
  run = if steps_per_second is some(steps) {
    simulate_in_steps(sample, layout, gusty, 1, steps)
  } else {
    simulate(sample, layout, gusty, 1)
  }

  // She's moving fast as she swings out, so peaks that stopped a step apart couldn't be compared.
  swung_out_s = run.events.first_where(event => event.failure is :swings_out)?.seconds
  (run, model.outcome(file, layout.name, weather, swung_out_s))
}

fn in_model_words(failure: Failure) -> Text {
  match failure {
    :gangway_closes(name) => "{name} closes"
    :gangway_falls(name) => "{name} falls"
    :line_overloaded(name) => "{name} is overloaded"
    :line_parts(name) => "{name} parts"
    :bollard_overloaded(name) => "bollard {name} is overloaded"
    :fender_bottoms_out(name) => "{name} bottoms out"
    :swings_out => "swings out"
    :adrift => "adrift"
  }
}

test "each line's peak load is within 2% of the plain model's" {
  (run, expected) = run_and_model(
    north_quay_file,
    each("standard", "mixed", "storm"),
    each(30.0, 90.0, 170.0, 250.0),
    22,
  )
  for line in run.lines {
    peak_kn = expected.peak_kn.get(line.name) else panic("the model has every line")
    expect line.peak_kn.is_near(peak_kn, 0.02 * peak_kn)
  }
}

test "the same line parts first as in the plain model, at the same time" {
  (run, expected) =
    run_and_model(north_quay_file, each("standard", "mixed", "storm"), each(60.0, 90.0, 120.0), 48)
  name = run.first_line_parted() else panic("this wind parts a line")
  first = expected.failures.entry_list().first_where(entry => entry.key.ends_with(" parts"))
    else panic("it does in the model too")
  expect first.key == "{name} parts"
  expect run.events.any(
    event => event.failure == :line_parts(name) and event.seconds.is_near(first.value, 0.5)
  )
}

// The small ship with every option set, and a fender where her bow begins to curve in.
fn odd_file() -> Text {
  edited(small_file, [
    :set("ship.sway_added_mass", "0.6"),
    :add("ship.surge_added_mass", "0.3"),
    :add("ship.damping_time_s", "40"),
    :add("ship.side_wind_coefficient", "1.2"),
    :add("ship.front_wind_coefficient", "0.6"),
    :add("ship.side_area_centre_m", "4"),
    :set("fenders.F2.x_m", "41"),
  ])
}

// Tries three berths, two of them with the quay to port, in winds off, along and onto the quay.
fn each_run_and_model(steps_per_second: Int?, has_loads: Bool = false) -> (Run, model.Outcome) {
  (file, first_layout, second_layout) = each(
    (turned(north_quay_file, 215, "port"), "standard", "mixed"),
    (turned(small_file, 300, "starboard"), "sound", "worn"),
    (turned(odd_file(), 70, "port"), "sound", "worn"),
  )
  run_and_model(
    if has_loads { with_loads(file, 55, 750) } else { file },
    each(first_layout, second_layout),
    each(35.0, 125.0, 195.0, 320.0),
    each(30, 55, 90),
    steps_per_second,
  )
}

// Only failures that the model puts within `swap_s` of each other may be the other way round.
fn expect_same_failures(run: Run, expected: model.Outcome, within_s: F64, swap_s: F64) {
  expect run.failures().map(in_model_words).sorted() == expected.failures.keys().sorted()

  var latest_s = 0.0
  for event in run.events {
    seconds = expected.failures.get(in_model_words(event.failure)) else panic("it's in both")
    expect event.seconds.is_near(seconds, within_s)
    expect seconds >= latest_s - swap_s
    latest_s = max(latest_s, seconds)
  }
}

// The error that's allowed is this share of each peak, and of a little more for peaks near zero.
fn expect_same_peaks(run: Run, expected: model.Outcome, share: F64) {
  for line in run.lines {
    peak_kn = expected.peak_kn.get(line.name) else panic("the model has every line")
    expect line.peak_kn.is_near(peak_kn, share * (peak_kn + 50.0))
  }

  for rated in run.bollards {
    peak_kn = expected.peak_bollard_kn.get(rated.name) else panic("the model has every bollard")
    expect rated.peak_kn.is_near(peak_kn, share * (peak_kn + 50.0))
  }

  for fender in run.fenders {
    peak_pct = expected.peak_fender_pct.get(fender.name) else panic("the model has every fender")
    expect fender.peak_pct().is_near(peak_pct, share * (peak_pct + 5.0))
  }

  for gangway in run.gangways {
    peak_m = expected.peak_door_m.get(gangway.name) else panic("the model has every gangway")
    expect gangway.peak_along_m.is_near(peak_m.x, share * (peak_m.x + 0.1))
    expect gangway.peak_across_m.is_near(peak_m.y, share * (peak_m.y + 0.1))
  }
}

// A step is up to 0.2 s, and a gangway or a fender is only seen to fail as one begins.
test "the whole sequence of failures is the plain model's, with the quay on either side" {
  (run, expected) = each_run_and_model(none)
  expect_same_failures(run, expected, within_s: 1.0, swap_s: 0.2)
  expect_same_peaks(run, expected, 0.04)
}

test "with steps as short as the plain model's, the two agree closely" {
  (run, expected) = each_run_and_model(100)
  expect_same_failures(run, expected, within_s: 0.1, swap_s: 0.011)
  expect_same_peaks(run, expected, 0.005)
}

// Once lines have parted, the usual steps put one end of her up to 0.25 s early and the other as
// much late, and overloads at the two ends come thick enough to show it.
test "overloads come where the plain model's do" {
  (run, expected) = each_run_and_model(none, has_loads: true)
  expect_same_failures(run, expected, within_s: 1.0, swap_s: 0.5)
  expect_same_peaks(run, expected, 0.04)
}

test "with steps as short as the plain model's, overloads come in its order" {
  (run, expected) = each_run_and_model(100, has_loads: true)
  expect_same_failures(run, expected, within_s: 0.1, swap_s: 0.011)
  expect_same_peaks(run, expected, 0.005)
}

// In 30 knots, each breast line peaks at 148 kN of the 1,000 that would break it.
test "a line is overloaded above its working load, and goes on holding" {
  expect run_of(with_working_load(small_file, 14.9), "sound", steady(90.0, 30)).failures() == []
  run = run_of(with_working_load(small_file, 14.7), "sound", steady(90.0, 30))
  expect run.failures() == [:line_overloaded("fore breast"), :line_overloaded("aft breast")]
  expect run.body.pose.centre.y.is_near(0.2918, 0.003)
}

test "a line is overloaded before it parts, even within one step" {
  file = with_working_load(small_file, each(99.0, 99.999_999, 99.999_999_999_999_99))
  run = run_of(file, each("sound", "worn"), steady(each(45.0, 90.0), each(90, 200)))
  failures = run.failures()
  expect run.first_line_parted() is not none
  for i, failure in failures {
    if failure is :line_parts(name) { expect failures[..i].has(:line_overloaded(name)) }
  }
}

test "of two lines that are overloaded in one step, the weaker is first, though it's listed last" {
  file = with_working_load(barely_worn_file(), 10.0)
  events = run_of(file, "worn", steady(90.0, 30)).events
  expect events[1].seconds - events[0].seconds < 0.01
  expect events[0].failure == :line_overloaded("aft breast")
}

// Hauled in to 800 kN, the breast lines ease to 523 as she settles, and the springs keep 801.
test "loads count from where she rests, and not from her marks" {
  breasts_only = with_springs_at(tightened(800), 0)
  expect run_of(with_working_load(breasts_only, 60.0), "sound", steady(90.0, 0)).events == []
  expect run_of(with_working_load(tightened(800), 60.0), "sound", steady(90.0, 0)).events == [
    Event { seconds: 0.0, failure: :line_overloaded("fore spring") },
    Event { seconds: 0.0, failure: :line_overloaded("aft spring") },
  ]
}

// The springs lie along the quay, so she stays put when only they are hauled in.
test "a line that's hauled in to just its working load isn't overloaded" {
  pct = each(1..100)
  expect run_of(
    with_working_load(with_springs_at(small_file, 10 * pct), F64(pct)),
    "sound",
    steady(90.0, 0),
  ).events == []
}

fn Run.bollard_peaks(self) -> List<(Text, F64)> {
  @bollards.map(rated => (rated.name, rated.peak_kn.round()))
}

// Each spring runs 40 m along the quay and 9 m up, so 9/41 of its tension lifts the bollard.
test "opposed springs cancel at their bollard, but for their upward pull" {
  level = with_safe_load(with_springs_at(small_file, 410), 179.0)
  run = run_of(level, "sound", steady(90.0, 0))
  expect run.events == [] and run.bollard_peaks()[1] == ("middle", 0.0)

  raised = run_of(changed(level, "fairleads.*.height_m", "9"), "sound", steady(90.0, 0))
  expect raised.bollard_peaks() == [("aft", 0.0), ("middle", 180.0), ("fore", 0.0)]
  expect raised.events == [Event { seconds: 0.0, failure: :bollard_overloaded("middle") }]
}

test "a bollard that bears just its safe load isn't overloaded" {
  pretension_kn = 10 * each(1..100)
  raised = changed(with_springs_at(small_file, pretension_kn), "fairleads.*.height_m", "9")
  safe_kn = F64(pretension_kn) * 18.0 / 41.0
  expect run_of(with_safe_load(raised, safe_kn), "sound", steady(90.0, 0)).events == []
}

test "a bollard bears its line's whole breaking load, however fast the line parts" {
  file = with_safe_load(small_file, 199.9)
  run = run_of(file, "worn", steady(90.0, each(37, 90, 200)))
  failures = run.failures()
  parting = failures.find(:line_parts("aft breast")) else panic("this wind parts the worn line")
  expect failures[..parting].has(:bollard_overloaded("aft"))
  expect run.bollard_peaks()[0] == ("aft", 200.0)
}

// The worn line parts at 200 kN, when the sound one beside it has as much.
test "a line that has parted adds nothing to its bollard" {
  extra = `{"fairlead": "stern", "bollard": "aft", "rope": "plain", "pretension_kn": 0}`
  doubled =
    edited(small_file, [:set("bollards.aft.places", "2"), :add("layouts.worn.extra", extra)])
  run = run_of(with_safe_load(doubled, 5000.0), "worn", steady(90.0, 60))
  expect run.lines.filter(line => line.is_broken).map(line => line.name) == ["aft breast"]
  sound = run.lines.first_where(line => line.name == "extra") else panic("it was added")
  expect sound.peak_kn > 500.0
  expect run.bollards[0].peak_kn.is_near(sound.peak_kn, 1e-9)
}

type HeavyLoad = Int where 1 <= it <= 1500  // These reach the real-sized ship's bollard loads.

test "loads add their overloads to a run, and change nothing else" (
  is_large: Bool,
  is_second_layout: Bool,
  from_deg: u16,
  mean_kt: u8,
  working_pct: WholePct,
  safe_kn: HeavyLoad,
) {
  (file, names) = if is_large {
    (north_quay_file, ["standard", "mixed"])
  } else {
    (small_file, ["sound", "worn"])
  }

  weather = Wind { from_deg: F64(from_deg % 360), mean_kt: mean_kt % 100, gust_factor: 1.6 }
  layout_name = if is_second_layout { names[1] } else { names[0] }
  plain = run_of(file, layout_name, weather)
  rated = run_of(with_loads(file, working_pct, safe_kn), layout_name, weather)

  expect rated.body == plain.body and rated.gangways == plain.gangways
  expect rated.lines.map(line => line.peak_kn) == plain.lines.map(line => line.peak_kn)
  expect rated.events.filter(event => not event.failure.is_overload()) == plain.events
  expect rated.events.map(event => event.seconds).is_sorted()

  failures = rated.failures()
  for failure in failures { expect failures.count(other => other == failure) == 1 }
  for i, failure in failures {
    if failure is :line_parts(name) { expect failures[..i].has(:line_overloaded(name)) }
  }

  for line in rated.lines {
    expect failures.has(:line_overloaded(line.name)) == (line.peak_pct() > F64(working_pct))
  }

  for each in rated.bollards {
    expect failures.has(:bollard_overloaded(each.name)) == (each.peak_kn > F64(safe_kn))
  }
}
