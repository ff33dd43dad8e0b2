// A layout's wind limit in each direction, and what fails as the wind rises past it.
import parallel
import ./berth { Berth }
import ./failure { Failure }
import ./layout { Layout }
import ./limit { Limit }
import ./ranking
import ./simulation { Run, simulate }
import ./wind { Bearing, Knots, Wind }

// The lowest speed that brings a failure, and a seed with which to see it again.
pub data Onset { mean_kt: Knots, seed: Int, failure: Failure }

pub data Finding { from_deg: Bearing, limit: Limit, onsets: List<Onset> }

// The directions are evenly spaced, clockwise from north.
pub fn all_round(berth: Berth, layout: Layout) -> List<Finding> {
  claim result.size == berth.testing.directions
  claim every i, finding in result {
    finding.from_deg == 360.0 * F64(i) / F64(result.size)
      and is_safe_up_to(berth, layout, finding.from_deg, finding.limit)
      and fails_just_above(berth, layout, finding.from_deg, finding.limit)
  }

  count = berth.testing.directions
  parallel.filled_by(count, i => in_direction(berth, layout, 360.0 * F64(i) / F64(count)))
}

pub fn in_direction(berth: Berth, layout: Layout, from_deg: Bearing) -> Finding {
  claim identical(result.from_deg, from_deg)
  claim result.limit
    == limit.search(berth, layout, berth.wind_of(from_deg, berth.testing.top_speed_kt))
  claim is_safe_up_to(berth, layout, result.from_deg, result.limit)
  claim fails_just_above(berth, layout, result.from_deg, result.limit)

  // The report can't contradict itself by listing a failure within the limit.
  claim every onset in result.onsets { onset.mean_kt > result.limit.knots() }

  // No line parts, and she never leaves her berth, in a lower wind than the report gives for it.
  // Nor does a gangway fall, unless the report has lost the ship by then.
  claim every knots in 0..=berth.testing.top_speed_kt {
    names_the_worst(
      failures_up_to(result.onsets, knots),
      berth,
      layout,
      berth.wind_of(from_deg, knots),
    )
  }

  strongest = berth.wind_of(from_deg, berth.testing.top_speed_kt)
  found = limit.search(berth, layout, strongest)
  onsets = onsets_above(berth, layout, strongest, found.knots())
  Finding { from_deg, limit: found, onsets }
}

// Raises the wind until a line has parted and the ship has left her berth. The failures that are
// new at one speed are in the order that they happened in, starting with the worst seed's.
pub fn onsets_above(berth: Berth, layout: Layout, strongest: Wind, limit_kt: Int) -> List<Onset> {
  proved require limit_kt >= -1
  claim every onset in result { onset.mean_kt > limit_kt }
  claim every knots in limit_kt + 1..=strongest.mean_kt {
    names_the_worst(failures_up_to(result, knots), berth, layout, Wind {
      ..strongest,
      mean_kt: knots,
    })
  }

  var onsets = List<Onset>()
  for mean_kt in limit_kt + 1..strongest.mean_kt + 1 {
    invariant every onset in onsets { limit_kt < onset.mean_kt < mean_kt }

    // Once both a parting and a loss are listed, this holds of every higher speed too.
    invariant every knots in limit_kt + 1..mean_kt {
      names_the_worst(failures_up_to(onsets, knots), berth, layout, Wind {
        ..strongest,
        mean_kt: knots,
      })
    }

    has_parted = onsets.any(onset => onset.failure.is_parting())
    if has_parted and onsets.any(onset => onset.failure.is_loss()) { break }

    runs = ranking.simulate_each_seed(berth, layout, Wind { ..strongest, mean_kt })
    spec before = onsets
    add_new_failures(edit onsets, runs, mean_kt)
    prove every knots in limit_kt + 1..mean_kt {
      every each in failures_up_to(before, knots) { failures_up_to(onsets, knots).has(each) }
    }

    prove every run in runs {
      every event in run.events { failures_up_to(onsets, mean_kt).has(event.failure) }
    }

    prove names_the_worst(failures_up_to(onsets, mean_kt), berth, layout, Wind {
      ..strongest,
      mean_kt,
    })
  }

  onsets
}

fn add_new_failures(edit onsets: List<Onset>, runs: [Run], mean_kt: Knots) {
  claim onsets.size >= (old onsets).size and every i, onset in onsets {
    if i < (old onsets).size { onset == (old onsets)[i] } else { onset.mean_kt == mean_kt }
  }

  claim every run in runs {
    every event in run.events {
      any onset in onsets { onset.failure == event.failure }
    }
  }

  for run in runs {
    for event in run.events {
      if not onsets.any(onset => onset.failure == event.failure) {
        onsets.push(Onset { mean_kt, seed: run.seed, failure: event.failure })
      }
    }
  }
}

// The line that parts in the lowest wind, and that wind's speed.
pub fn Finding.first_parting(self) -> (Text, Knots)? {
  for onset in @onsets {
    if onset.failure is :line_parts(name) { return (name, onset.mean_kt) }
  }

  none
}

pub fn Finding.first_parting_kt(self) -> Int? {
  (_, knots) = try @first_parting()
  knots
}

pub fn lowest_limit(findings: [Finding]) -> Limit {
  require findings.size > 0
  claim every finding in findings { result.knots() <= finding.limit.knots() }
  claim any finding in findings { result == finding.limit }

  limit.lowest(findings.map(finding => finding.limit))
}

// From this direction, no seed has a failure at the limit or at any whole knot below it.
pub spec fn is_safe_up_to(berth: Berth, layout: Layout, from_deg: Bearing, stated: Limit) -> Bool {
  every knots in 0..=stated.knots() {
    limit.rides_out(berth, layout, berth.wind_of(from_deg, berth.testing.top_speed_kt), knots)
  }
}

// From this direction, a seed has a failure at one knot more, unless that's past the top speed.
spec fn fails_just_above(berth: Berth, layout: Layout, from_deg: Bearing, stated: Limit) -> Bool {
  strongest = berth.wind_of(from_deg, berth.testing.top_speed_kt)
  match stated {
    :at_least(knots) => knots == strongest.mean_kt
    else => stated.knots() < strongest.mean_kt
      and not limit.rides_out(berth, layout, strongest, stated.knots() + 1)
  }
}

// What has failed by the time that the wind has risen to this speed.
pub spec fn failures_up_to(onsets: [Onset], mean_kt: Int) -> [Failure] {
  claim every onset in onsets {
    if onset.mean_kt <= mean_kt { result.has(onset.failure) }
  }

  claim every each in result {
    any onset in onsets { onset.failure == each and onset.mean_kt <= mean_kt }
  }

  onsets.filter(onset => onset.mean_kt <= mean_kt).map(onset => onset.failure)
}

// Whatever parts, falls or is lost in this wind, with any seed, these failures warn of it.
pub spec fn names_the_worst(named: [Failure], berth: Berth, layout: Layout, weather: Wind) -> Bool {
  every seed in berth.testing.seeds {
    every event in simulate(berth, layout, weather, seed).events {
      is_warned_of(event.failure, named)
    }
  }
}

// The warning may name another line or gangway, and the loss of the ship warns of a fall too.
spec fn is_warned_of(failure: Failure, named: [Failure]) -> Bool {
  match failure {
    :line_parts(_) => any each in named { each is :line_parts(_) }
    :swings_out | :adrift => any each in named { each is :swings_out | :adrift }
    :gangway_falls(_) => any each in named { each is :gangway_falls(_) | :swings_out | :adrift }
    :gangway_closes(_) | :fender_bottoms_out(_) | :line_overloaded(_) | :bollard_overloaded(_) =>
      true
  }
}

pub proof fn naming_more_still_warns(
  fewer: [Failure],
  more: [Failure],
  berth: Berth,
  layout: Layout,
  weather: Wind,
) {
  require every each in fewer { more.has(each) }
  claim if names_the_worst(fewer, berth, layout, weather) {
    names_the_worst(more, berth, layout, weather)
  }
}
