import ./failure { Failure }
import ./forecast { wind_in }
import ./samples { WholeLoad, WholePct, layout_of, north_quay_file, small_file, turned, with_loads }
import ./simulation
import ./transition
import ./wind { Bearing, Knots }

// The worn layout's limits are 41, 22, 40 and 31 knots, from north, east, south and west.
fn worn_verdicts(winds: [(Bearing, Knots)]) -> List<Verdict> {
  sample = berth.parse(small_file)
  rows = winds.map(((from_deg, knots)) => sample.wind_of(from_deg, knots))
  verdicts(sample, layout_of(sample, "worn"), rows)
}

test "gangways close ahead of a wind that fails, and reopen after it" {
  failures: List<Failure> = [
    :line_parts("aft breast"),
    :gangway_closes("main"),
    :gangway_falls("main"),
  ]
  expect worn_verdicts([(90.0, 10), (90.0, 22), (90.0, 23), (90.0, 22), (90.0, 0)])
    == [:open, :fails_by_next, :fails_now(failures), :open, :open]
}

test "rows that share their runs each name only what fails up to their own speed" {
  winds: List<(Bearing, Knots)> = [(180.0, 41), (180.0, 60), (180.0, 42), (180.0, 40)]
  together = worn_verdicts(winds)
  expect together == winds.map(weather => worn_verdicts([weather])[0])
  expect together[0] != together[2] and together[3] == :open
}

test "a single calm row between two gales doesn't open them" {
  expect worn_verdicts([(90.0, 40), (90.0, 0), (90.0, 40)])[1] == :fails_by_next
}

test "a wind that turns through a worse direction closes them" {
  expect worn_verdicts([(5.0, 28), (175.0, 28)]) == [:fails_while_turning, :open]
  expect worn_verdicts([(355.0, 28), (185.0, 28)]) == [:open, :open]
}

test "a wind that swings right round closes them, if either way is worse" {
  expect worn_verdicts([(179.9, 28), (359.9, 28)]) == [:fails_while_turning, :open]
  expect worn_verdicts([(359.9, 28), (179.9, 28)]) == [:fails_while_turning, :open]
}

test "a wind that turns before it drops closes them on the real-sized ship" {
  set_time_limit(120s)
  sample = berth.parse(north_quay_file)
  winds = each([(180.0, 34), (150.0, 18)], [(14.0, 31), (28.0, 23)])
  rows = winds.map(((from_deg, knots)) => sample.wind_of(from_deg, knots))
  expect verdicts(sample, layout_of(sample, "standard"), rows) == [:fails_while_turning, :open]
}

test "a lucky speed above the limit doesn't open them" {
  var sample = berth.parse(north_quay_file)
  sample.testing.seeds = [3]
  lucky = sample.wind_of(120.0, 30)
  expect simulation.simulate(sample, layout_of(sample, "storm"), lucky, 3).events.is_empty()
  expect verdicts(sample, layout_of(sample, "storm"), [lucky])[0]
    is :fails_now([:gangway_closes(_), ..])
}

// Each row is "from_deg,wind_kt,gust_kt". From 150°, a line of layout mixed parts at 25 knots
// gusting 40, and by luck all hold up to 27 gusting 42. From 165°, both of those are safe.
fn mixed_verdicts(rows: [Str], file: Str = north_quay_file) -> List<Verdict> {
  sample = berth.parse(file)
  verdicts(sample, layout_of(sample, "mixed"), rows.map(wind_in))
}

test "a row's lower speeds rule out a lucky wind, and winds are compared once rounded up" {
  expect mixed_verdicts(["150,27,42"]) == [:open]
  expect mixed_verdicts([each("150,30,48", "150,24.5,39.5"), "150,26.2,41.2"])[1]
    == :fails_in_gentler
}

test "a failure doesn't reach a steadier wind, a lower one, or the next bearing" {
  expect mixed_verdicts(["150,25,40", each("150,27,36", "150,24,39", "151,25,40")])[1] == :open
}

test "a failure from 0° counts from 360°, and the other way round" {
  (first, second) = each((0, 360), (360, 0))
  file = turned(north_quay_file, 210, "starboard")
  expect mixed_verdicts(["{second},27,42"], file) == [:open]
  expect mixed_verdicts(["{first},25,40", "{second},27,42"], file)[1] == :fails_in_gentler
}

test "a row's failure rules out a lucky wind in a turn" {
  set_time_limit(120s)
  expect mixed_verdicts(["165,27,42", "150,10,14"]) == [:open, :open]
  expect mixed_verdicts(["165,27,42", "150,10,14", "150,25,40"])[..2]
    == [:fails_while_turning, :fails_by_next]
}

test "a failure in a turn rules out a lucky wind in a row, or in another turn" {
  set_time_limit(120s)
  expect mixed_verdicts(["165,25,40", "150,27,42"]) == [:fails_by_next, :fails_in_gentler]
  expect mixed_verdicts(["165,25,40", "150,10,14", "165,27,42"])
    == [:fails_while_turning, :fails_while_turning, :open]
}

// The one wind that fails is 27 knots gusting 40.5, on the way from the first row to the second.
test "a failure in passing rules out a lucky wind in a row" {
  expect mixed_verdicts(["150,24,39", "150,28,41", "150,27,42"])
    == [:fails_while_passing, :fails_by_next, :fails_in_gentler]
}

test "a row's own failures come before a gentler wind's" {
  expect mixed_verdicts(["150,25,40", "150,28,43"])[1] is :fails_now(_)
}

type Compass = Int where 0 <= it < 360
type Turn = Int where -180 < it < 180
type Breeze = Int where 15 <= it <= 35  // These straddle the limits from the east and the west.
type GustTenths = Int where 12 <= it <= 16

// This finds the winds along the turn for itself, and runs them without the search for limits.
test "the gangways are open just if no wind fails on the way from one row to the next" (
  first: Compass,
  turn_deg: Turn,
  speeds: [(Breeze, GustTenths); 2],
) {
  set_time_limit(120s)
  sample = berth.parse(small_file)
  worn = layout_of(sample, "worn")
  steps = max(turn_deg.abs().ceil_div(15), 1)
  bearings =
    List.filled_by(steps + 1, i => (F64(first) + F64(turn_deg * i) / F64(steps)).floor_mod(360.0))
  rows = List.filled_by(2, i => Wind {
    from_deg: bearings[i * steps],
    mean_kt: speeds[i].0,
    gust_factor: F64(speeds[i].1) / 10.0,
  })

  var winds =
    rows.flat_map(row => List.filled_by(row.mean_kt + 1, mean_kt => Wind { ..row, mean_kt }))
  for mean_kt in min(speeds[0].0, speeds[1].0) + 1..max(speeds[0].0, speeds[1].0) {
    share = F64(mean_kt - speeds[0].0) / F64(speeds[1].0 - speeds[0].0)
    gust_kt = rows[0].gust_kt() + share * (rows[1].gust_kt() - rows[0].gust_kt())
    winds.push(Wind { from_deg: 0.0, mean_kt, gust_factor: gust_kt / F64(mean_kt) })
  }

  has_failure = winds.any(weather => bearings.any(from_deg => {
    sample.testing.seeds.any(
      seed => not simulation.simulate(sample, worn, Wind { ..weather, from_deg }, seed).events
        .is_empty()
    )
  }))

  verdict = verdicts(sample, worn, rows)[0]
  expect (verdict is :open) == not has_failure
}

// With so few bearings and gusts, the rows and what's between them often share winds.
type Quarter = east | south_of_east | south
type Gusts = usual | light | to_40_kt

fn wind_from(quarter: Quarter, mean_kt: Breeze, gusts: Gusts) -> Wind {
  gust_factors = [1.4, 1.2, 40.0 / F64(mean_kt)]
  Wind {
    from_deg: [105.0, 120.0, 150.0][Int(quarter)],
    mean_kt,
    gust_factor: gust_factors[Int(gusts)],
  }
}

// Runs every wind each time that it comes up, whatever has failed before.
fn plain_verdicts(sample: Berth, layout: Layout, rows: [Wind]) -> List<Verdict> {
  var rising = copy rows, tried = List<Wind>()
  for i in 1..rows.size {
    rising += transition.turning_winds(rows[i - 1], rows[i])
    tried += transition.passing_winds(rows[i - 1], rows[i])
  }

  for top in rising {
    tried += List.filled_by(top.mean_kt + 1, mean_kt => Wind { ..top, mean_kt })
  }

  failed = tried.filter(weather => limit.has_failure(sample, layout, weather))

  List.filled_by(rows.size, i => {
    limit_kt = limit.search(sample, layout, rows[i]).knots()
    onsets = survey.onsets_above(sample, layout, rows[i], limit_kt)
    if not onsets.is_empty() { return Verdict.fails_now(onsets.map(onset => onset.failure)) }

    next = rows.get(i + 1) else rows[i]
    reasons: List<(List<Wind>, Verdict)> = [
      ([rows[i]], :fails_in_gentler),
      ([next], :fails_by_next),
      (transition.turning_winds(rows[i], next), :fails_while_turning),
      (transition.passing_winds(rows[i], next), :fails_while_passing),
    ]
    for (winds, reason) in reasons {
      if winds.any(weather => failed.any(each => each.is_gentler_than(weather))) { return reason }
    }

    :open
  })
}

test "sharing runs between rows changes no verdict" (winds: [(Quarter, Breeze, Gusts); 5]) {
  set_time_limit(120s)
  sample = berth.parse(small_file)
  rows = winds.map(((quarter, mean_kt, gusts)) => wind_from(quarter, mean_kt, gusts))
  expect verdicts(sample, layout_of(sample, "worn"), rows)
    == plain_verdicts(sample, layout_of(sample, "worn"), rows)
}

fn open_rows(working_pct: Int?, safe_kn: Int?, rows: [Wind]) -> List<Bool> {
  sample = berth.parse(with_loads(small_file, working_pct, safe_kn))
  verdicts(sample, layout_of(sample, "sound"), rows).map(verdict => verdict is :open)
}

test "adding or lowering a load never opens a row" (
  first: Compass,
  winds: [(Bool, Breeze, GustTenths); 3],
  pcts: [WholePct; 2],
  load_kn: WholeLoad,
) {
  set_time_limit(120s)
  rows = winds.map(((has_veered, mean_kt, tenths)) => {
    from_deg = F64(if has_veered { (first + 30) % 360 } else { first })
    Wind { from_deg, mean_kt, gust_factor: F64(tenths) / 10.0 }
  })

  pct = pcts.sorted()
  strictest_first = [
    open_rows(pct[0], load_kn, rows),
    open_rows(pct[1], load_kn, rows),
    open_rows(pct[1], none, rows),
    open_rows(none, none, rows),
  ]
  for i in 0..rows.size {
    expect strictest_first.map(are_open => are_open[i]).is_sorted()
  }
}
