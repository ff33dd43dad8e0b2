import ./edits { edited }
import ./failure { Failure }
import ./samples { layout_of, north_quay_file, small_file }

test "each onset is the lowest speed at which any seed has that failure" {
  sample = berth.parse(small_file)
  layout = layout_of(sample, each("sound", "worn"))
  finding = in_direction(sample, layout, each(45.0, 90.0, 270.0))
  expect finding.onsets[0].mean_kt == finding.limit.knots() + 1

  var lowest = Map<Failure, Int>()
  for mean_kt in 0..=finding.onsets[finding.onsets.size - 1].mean_kt {
    for seed in sample.testing.seeds {
      run = simulation.simulate(sample, layout, sample.wind_of(finding.from_deg, mean_kt), seed)
      for event in run.events { _ = lowest.get_or_insert(event.failure, mean_kt) }
    }
  }

  expect Map.of(finding.onsets, onset => (onset.failure, Int(onset.mean_kt))) == lowest
}

test "a sequence goes on to the top speed, or until a line has parted and she has left" {
  var sample = berth.parse(north_quay_file)
  sample.testing = berth.Testing { seeds: [1, 2], minutes: 1, top_speed_kt: each(30..45) }
  mixed = layout_of(sample, "mixed")
  from_deg = each(90.0, 150.0)

  var lowest = Map<Failure, Int>()
  for mean_kt in 0..=sample.testing.top_speed_kt {
    for seed in sample.testing.seeds {
      run = simulation.simulate(sample, mixed, sample.wind_of(from_deg, mean_kt), seed)
      for event in run.events { _ = lowest.get_or_insert(event.failure, mean_kt) }
    }

    has_left = lowest.has(:adrift) or lowest.has(:swings_out)
    if has_left and lowest.any((failure, _) => failure is :line_parts(_)) { break }
  }

  onsets = in_direction(sample, mixed, from_deg).onsets
  expect Map.of(onsets, onset => (onset.failure, Int(onset.mean_kt))) == lowest
  expect onsets.map(onset => onset.mean_kt).is_sorted()
}

// With no breast line aft, a breeze swings her out, and only a storm parts a line before it does.
test "the first line to part is found even if she swings out in a lower wind" {
  file = edited(small_file, [
    :set("ropes.plain.stretch_pct_to_kn", "[[0, 0], [30, 600]]"),
    :set("layouts.sound.aft breast.bollard", `"middle"`),
    :set("bollards.middle.places", "3"),
  ])
  var sample = berth.parse(file)
  sample.testing.top_speed_kt = 80
  storm = simulation.simulate(sample, layout_of(sample, "sound"), sample.wind_of(30.0, 80), 2)
  expect storm.lines.any(line => line.is_broken)
  expect in_direction(sample, layout_of(sample, "sound"), 30.0).first_parting()
    is some(("fore breast", _))
}

test "an onset's seed shows its failure again" {
  sample = berth.parse(small_file)
  worn = layout_of(sample, "worn")
  for onset in in_direction(sample, worn, 90.0).onsets {
    run = simulation.simulate(sample, worn, sample.wind_of(90.0, onset.mean_kt), onset.seed)
    expect run.events.any(event => event.failure == onset.failure)
  }
}

test "of all directions, a wind off the quay is the worst for the worn line" {
  sample = berth.parse(small_file)
  findings = all_round(sample, layout_of(sample, "worn"))
  expect findings.map(finding => finding.from_deg) == [0.0, 90.0, 180.0, 270.0]
  expect lowest_limit(findings) == findings[1].limit
  expect findings[1].first_parting() == ("aft breast", findings[1].limit.knots() + 1)
}
