import ./samples { small_file }

test "each onset is the lowest speed at which any seed has that failure" {
  sample = berth.parse(small_file)
  layout = sample.layouts[each(0, 1)]
  finding = in_direction(sample, layout, each(45.0, 90.0, 270.0))
  expect finding.onsets[0].mean_kt == finding.limit.knots() + 1

  var lowest = Map<Failure, Int>()
  for mean_kt in 0..=finding.onsets[finding.onsets.size - 1].mean_kt {
    for seed in sample.testing.seeds {
      run = simulation.simulate(sample, layout, sample.wind_of(finding.from_deg, mean_kt), seed)
      for event in run.events { _ = lowest.get_or_insert(event.failure, mean_kt) }
    }
  }

  expect Map.of(finding.onsets, onset => (onset.failure, Int(onset.mean_kt))) == lowest
}

test "an onset's seed shows its failure again" {
  sample = berth.parse(small_file)
  worn = sample.layouts[1]
  for onset in in_direction(sample, worn, 90.0).onsets {
    run = simulation.simulate(sample, worn, sample.wind_of(90.0, onset.mean_kt), onset.seed)
    expect run.events.any(event => event.failure == onset.failure)
  }
}

test "of all directions, a wind off the quay is the worst for the worn line" {
  sample = berth.parse(small_file)
  findings = all_round(sample, sample.layouts[1])
  expect findings.map(finding => finding.from_deg) == [0.0, 90.0, 180.0, 270.0]
  expect lowest_limit(findings) == findings[1].limit
  expect findings[1].first_parting() == ("aft breast", findings[1].limit.knots() + 1)
}
