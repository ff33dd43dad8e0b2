// Runs a forecast's winds, so that one that comes up again costs next to nothing.
//
// Winds are alike if they differ only in their mean. Those that are alike share one climb, which
// stops at the first to fail, since that's gentler than all the rest.
import parallel
import ./berth { Berth }
import ./layout { Layout }
import ./limit { rides_out }
import ./simulation { Failure, simulate }
import ./survey { Onset }
import ./wind { Knots, Wind, max_knots }

// This is equal for winds that are alike.
fn kind_of(weather: Wind) -> (u64, u64) { (weather.from_deg.bits(), weather.gust_factor.bits()) }

// A wind that's tried at each whole knot from this one up to its own mean.
data Span { lowest_kt: Knots, weather: Wind }

// Of each set of these winds that are alike, the lowest that fails. A rising wind is tried at its
// lower speeds too, and a passing one at just its own.
pub fn failing_among(berth: Berth, layout: Layout, rising: [Wind], passing: [Wind]) -> List<Wind> {
  spans = rising.map(weather => Span { lowest_kt: 0, weather })
    + passing.map(weather => Span { lowest_kt: weather.mean_kt, weather })
  groups = spans.group_by(span => kind_of(span.weather)).values()
  parallel.map(groups, alike => lowest_to_fail(berth, layout, alike)).filter_map(each => each)
}

fn lowest_to_fail(berth: Berth, layout: Layout, alike: [Span]) -> Wind? {
  for mean_kt in 0..max_knots + 1 {
    span =
      alike.first_where(each => each.lowest_kt <= mean_kt <= each.weather.mean_kt) else continue
    weather = Wind { ..span.weather, mean_kt }
    if limit.has_failure(berth, layout, weather) { return weather }
  }

  none
}

// For each row, what fails as the wind rises to its own, or none if nothing does. Lower speeds
// count too, so that a lucky run can't open the gangways above their limit, or hide a line that
// parts.
pub fn sequences(
  berth: Berth,
  layout: Layout,
  rows: [Wind],
  failing: [Wind],
) -> List<List<Failure>?> {
  onsets = parallel.map(failing, first => onsets_from(berth, layout, first, rows))
  rows.map(row => {
    at = try failing.find_where(first => is_met_below(first, row))
    onsets[at].filter(onset => onset.mean_kt <= row.mean_kt).map(onset => onset.failure)
  })
}

// What fails as the wind rises from the first to fail, up to the strongest row that's like it.
fn onsets_from(berth: Berth, layout: Layout, first: Wind, rows: [Wind]) -> List<Onset> {
  top_kt = rows.filter(row => is_met_below(first, row)).map(row => row.mean_kt).max() else return []
  survey.onsets_above(berth, layout, Wind { ..first, mean_kt: top_kt }, first.mean_kt - 1)
}

fn is_met_below(lower: Wind, weather: Wind) -> Bool {
  kind_of(lower) == kind_of(weather) and lower.mean_kt <= weather.mean_kt
}
