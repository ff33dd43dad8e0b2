import ./samples {
  WholeLoad, WholePct, layout_of, north_quay_file, small_file, tightened, with_loads,
  with_safe_load, with_thin_fenders, with_working_load,
}

fn steady_limit(file: Str, layout_name: Str, from_deg: wind.Bearing, top_kt: Knots) -> Limit {
  sample = berth.parse(file)
  search(sample, layout_of(sample, layout_name), Wind {
    from_deg,
    mean_kt: top_kt,
    gust_factor: 1.0,
  })
}

// By hand, the gangway's 0.5 m takes 500 kN off the quay, which is 39.3 knots, and 1,000 kN onto
// it, which is 55.5 knots. On her lines she overshoots by 1.5% as the wind builds, so 39 just
// fails.
test "in a steady wind, the limit is where statics puts it" {
  expect steady_limit(small_file, "sound", 90.0, 60) == :up_to(38)
  expect steady_limit(small_file, "sound", 270.0, 60) == :up_to(55)
}

test "the top speed is tried, and nothing is said of faster ones" {
  expect steady_limit(small_file, "sound", 90.0, 39) == :up_to(38)
  expect steady_limit(small_file, "sound", 90.0, 38) == :at_least(38)
  expect steady_limit(small_file, "sound", 90.0, 0) == :at_least(0)
}

test "lines that haul her in leave no safe wind only if they crush the fenders" {
  expect steady_limit(tightened(900), "sound", 90.0, 10) == :at_least(10)
  expect steady_limit(with_thin_fenders(tightened(900)), "sound", 90.0, 10) == :fails_in_calm
}

expect lowest([:at_least(60), :up_to(20), :up_to(30)]) == :up_to(20)
expect lowest([:up_to(0), :fails_in_calm]) == :fails_in_calm

test "a lucky speed above one that failed doesn't raise the limit" {
  var sample = berth.parse(north_quay_file)
  sample.testing.seeds = [3]
  storm = layout_of(sample, "storm")
  expect has_failure(sample, storm, sample.wind_of(120.0, 28))
  expect not has_failure(sample, storm, sample.wind_of(120.0, 30))
  expect search(sample, storm, sample.wind_of(120.0, 30)) == :up_to(27)
}

fn limit_with(working_pct: Int?, safe_kn: Int?, from_deg: wind.Bearing) -> Int {
  sample = berth.parse(with_loads(small_file, working_pct, safe_kn))
  search(sample, layout_of(sample, "worn"), sample.wind_of(from_deg, 60)).knots()
}

test "adding or lowering a load never raises a limit" (
  from_deg: u16,
  pcts: [WholePct; 2],
  loads_kn: [WholeLoad; 2],
) {
  set_time_limit(120s)
  (pct, kn, bearing) = (pcts.sorted(), loads_kn.sorted(), F64(from_deg % 360))
  expect [
    limit_with(pct[0], kn[0], bearing),
    limit_with(pct[0], kn[1], bearing),
    limit_with(pct[1], kn[1], bearing),
    limit_with(pct[1], none, bearing),
    limit_with(none, none, bearing),
  ].is_sorted()
}

// Each breast line takes half of the wind's force, which is 0.324 kN times the knots squared, and
// she overshoots by 1.4% as it builds up.
test "a limit is the last speed within the loads" {
  expect steady_limit(with_working_load(small_file, 10.0), "sound", 90.0, 60) == :up_to(24)
  expect steady_limit(with_safe_load(small_file, 100.0), "sound", 90.0, 60) == :up_to(24)
}
