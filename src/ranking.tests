import ./edits { changed }
import ./failure { Failure }
import ./samples { layout_of, north_quay_file, small_file, with_loads }

fn failures_of(run: Run) -> List<Failure> { run.events.map(event => event.failure) }

test "every seed is run, and the worst comes first" {
  sample = berth.parse(changed(small_file, "testing.seeds", "[1, 2, 3, 4]"))
  gusty = Wind { from_deg: 90.0, mean_kt: 24, gust_factor: 1.4 }
  runs = simulate_each_seed(sample, layout_of(sample, "worn"), gusty)
  expect runs.map(run => run.seed).sorted() == [1, 2, 3, 4]
  expect failures_of(runs[0]).first_where(each => each.is_parting()) == :line_parts("aft breast")
  expect runs[3].events.is_empty()
}

test "a seed that loses the ship is worse than one that parts more lines" {
  sample = berth.parse(north_quay_file)
  runs = simulate_each_seed(sample, layout_of(sample, "standard"), sample.wind_of(105.0, 34))
  expect failures_of(runs[0]).has(:swings_out)
  expect runs.any(run => {
    run.lines.count(line => line.is_broken) > runs[0].lines.count(line => line.is_broken)
  })
}

test "seeds are ranked by loss of the ship, lines parted, failures, then the heaviest load" {
  var sample = berth.parse(each("{north_quay_file}", with_loads(north_quay_file, 30, 450)))
  sample.testing.seeds = List.filled_by(12, i => i)
  sample.testing.minutes = 2
  weather = sample.wind_of(each(20.0, 90.0, 190.0, 260.0), each(20, 30, 40, 50))
  runs = simulate_each_seed(sample, layout_of(sample, each("standard", "mixed")), weather)
  ranks = runs.map(
    run => (
      failures_of(run).has(:swings_out) or failures_of(run).has(:adrift),
      failures_of(run).count(failure => failure is :line_parts(_)),
      failures_of(run).size,
      run.lines.map(line => line.peak_pct()).sorted()[run.lines.size - 1],
    )
  )
  expect ranks.reversed().is_sorted()
}
