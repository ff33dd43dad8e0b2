// Runs a forecast's winds, so that one that comes up again costs next to nothing.
//
// Winds of one kind differ only in their mean, and share one climb from calm. That stops at the
// first to fail, since it's gentler than all the rest, and so rules them out.
import parallel
import ./berth { Berth }
import ./failure { Failure }
import ./layout { Layout }
import ./limit { rides_out }
import ./sharing { kind_of }
import ./survey { Onset, failures_up_to, names_the_worst }
import ./wind { Knots, Wind, max_knots }

// A wind that's tried at each whole knot from the lowest up to its own mean.
pub data Span { lowest_kt: Knots, weather: Wind }

pub fn Span.from_calm(weather: Wind) -> Span { Span { lowest_kt: 0, weather } }

pub fn Span.at_own_speed(weather: Wind) -> Span { Span { lowest_kt: weather.mean_kt, weather } }

// A wind counts as failing if a gentler one fails, since its own runs may hold by luck.
pub fn is_ruled_out(weather: Wind, failing: [Wind]) -> Bool {
  failing.any(each => each.is_gentler_than(weather))
}

// Of each kind of wind in these spans, the lowest that fails.
pub fn failing_among(berth: Berth, layout: Layout, spans: [Span]) -> List<Wind> {
  // They rule out just what would be if each wind were run for itself.
  claim every weather: Wind {
    is_ruled_out(weather, result) == any span in spans { span.rules_out(berth, layout, weather) }
  } by {
    lowest_are_enough(berth, layout, spans, result, weather)
  }

  claim every span in spans {
    if span.lowest_kt == 0 {
      tell_where_it_first_fails(berth, layout, result, span.weather)
    }
  }

  lowest_of_each_kind(berth, layout, spans)
}

fn lowest_of_each_kind(berth: Berth, layout: Layout, spans: [Span]) -> List<Wind> {
  claim are_lowest(berth, layout, spans, result)

  kinds = spans.group_by(span => kind_of(span.weather))
  groups = kinds.values()
  prove every kind, alike in kinds {
    every span in alike {
      kind_of(span.weather) == kind and any each in spans { identical(each, span) }
    }
  }

  prove every kind, alike in kinds {
    every span in spans {
      if kind_of(span.weather) == kind {
        any each in alike { identical(each, span) }
      }
    }
  }

  prove every span in spans {
    any alike in groups {
      any each in alike { identical(each, span) }
    }
  }

  firsts = parallel.map(groups, alike => lowest_to_fail(berth, layout, alike))
  prove every each in firsts {
    if each is some(first) { is_lowest(berth, layout, spans, first) }
  }

  firsts.filter_map(each => each)
}

fn lowest_to_fail(berth: Berth, layout: Layout, alike: [Span]) -> Wind? {
  proved require every a in alike {
    every b in alike { are_alike(a.weather, b.weather) }
  }

  claim if result is some(first) {
    is_lowest(berth, layout, alike, first)
  } else {
    every span in alike { span.holds_below(berth, layout, max_knots + 1) }
  }

  for mean_kt in 0..max_knots + 1 {
    invariant every each in alike { each.holds_below(berth, layout, mean_kt) }

    span =
      alike.first_where(each => each.lowest_kt <= mean_kt <= each.weather.mean_kt) else continue
    weather = Wind { ..span.weather, mean_kt }
    if limit.has_failure(berth, layout, weather) { return weather }
  }

  none
}

// For each row, what fails as the wind rises to its own, or none if nothing does. Lower speeds
// count too, so that a lucky run can't open the gangways above their limit, or hide a line that
// parts.
pub fn sequences(
  berth: Berth,
  layout: Layout,
  rows: [Wind],
  failing: [Wind],
) -> List<List<Failure>?> {
  proved require every row in rows { tell_where_it_first_fails(berth, layout, failing, row) }
  claim result.size == rows.size
  claim every i, sequence in result { (sequence is none) == is_safe(berth, layout, rows[i]) }
  claim every i, sequence in result {
    if sequence is some(named) {
      every mean_kt in 0..=rows[i].mean_kt {
        names_the_worst(named, berth, layout, Wind { ..rows[i], mean_kt })
      }
    }
  }

  onsets = parallel.map(failing, first => onsets_from(berth, layout, first, rows))
  rows.map(row => {
    at = try failing.find_where(first => rises_through(row, first))
    named = failures_met_by(row, onsets[at])
    prove every mean_kt in 0..=row.mean_kt {
      names_the_worst(named, berth, layout, Wind { ..row, mean_kt })
    } by {
      survey.naming_more_still_warns(
        failures_up_to(onsets[at], mean_kt),
        named,
        berth,
        layout,
        Wind { ..row, mean_kt },
      )
    }

    named
  })
}

fn failures_met_by(row: Wind, onsets: [Onset]) -> List<Failure> {
  claim every mean_kt in 0..=row.mean_kt {
    every each in failures_up_to(onsets, mean_kt) { result.has(each) }
  }

  onsets.filter(onset => onset.mean_kt <= row.mean_kt).map(onset => onset.failure)
}

// What fails as the wind rises from the first to fail, up to the strongest row of its kind.
fn onsets_from(berth: Berth, layout: Layout, first: Wind, rows: [Wind]) -> List<Onset> {
  claim every row in rows {
    if rises_through(row, first) {
      every mean_kt in first.mean_kt..=row.mean_kt {
        names_the_worst(failures_up_to(result, mean_kt), berth, layout, Wind { ..row, mean_kt })
      }
    }
  }

  top_kt =
    rows.filter(row => rises_through(row, first)).map(row => row.mean_kt).max() else return []
  survey.onsets_above(berth, layout, Wind { ..first, mean_kt: top_kt }, first.mean_kt - 1)
}

// As the first wind rises from calm, the second is one of its speeds.
fn rises_through(weather: Wind, lower: Wind) -> Bool {
  kind_of(lower) == kind_of(weather) and lower.mean_kt <= weather.mean_kt
}

// At one of its speeds, the span's wind fails and is gentler than this one.
pub spec fn Span.rules_out(self, berth: Berth, layout: Layout, weather: Wind) -> Bool {
  opaque
  any mean_kt in @lowest_kt..=@weather.mean_kt {
    not rides_out(berth, layout, @weather, mean_kt)
      and Wind { ..@weather, mean_kt }.is_gentler_than(weather)
  }
}

// Nothing fails as the wind rises from calm to this one.
pub spec fn is_safe(berth: Berth, layout: Layout, weather: Wind) -> Bool {
  every knots in 0..=weather.mean_kt { rides_out(berth, layout, weather, knots) }
}

// The failing winds include the first of this wind's speeds to fail, if one does, and none of its
// others.
pub spec fn tell_where_it_first_fails(
  berth: Berth,
  layout: Layout,
  failing: [Wind],
  weather: Wind,
) -> Bool {
  (is_safe(berth, layout, weather) or any first in failing { rises_through(weather, first) })
    and every first in failing {
      if rises_through(weather, first) {
        not rides_out(berth, layout, weather, first.mean_kt)
          and every knots in 0..first.mean_kt { rides_out(berth, layout, weather, knots) }
      }
    }
}

// They're of one kind.
spec fn are_alike(a: Wind, b: Wind) -> Bool {
  identical(a.from_deg, b.from_deg) and identical(a.gust_factor, b.gust_factor)
}

// This wind is in one of the spans and fails, and none of its kind does at a lower speed.
spec fn is_lowest(berth: Berth, layout: Layout, spans: [Span], first: Wind) -> Bool {
  not rides_out(berth, layout, first, first.mean_kt)
    and any span in spans {
      are_alike(first, span.weather) and span.lowest_kt <= first.mean_kt <= span.weather.mean_kt
    }
    and every span in spans {
      if are_alike(first, span.weather) { span.holds_below(berth, layout, first.mean_kt) }
    }
}

// Nothing fails at any of its speeds that's under this one.
spec fn Span.holds_below(self, berth: Berth, layout: Layout, end_kt: Int) -> Bool {
  every knots in @lowest_kt..=@weather.mean_kt {
    if knots < end_kt { rides_out(berth, layout, @weather, knots) }
  }
}

// These are the lowest wind to fail of each kind that has one.
spec fn are_lowest(berth: Berth, layout: Layout, spans: [Span], failing: [Wind]) -> Bool {
  every first in failing { is_lowest(berth, layout, spans, first) } and every span in spans {
    span.holds_below(berth, layout, max_knots + 1)
      or any first in failing { are_alike(first, span.weather) }
  }
}

// Whatever a failing wind rules out, the lowest of its kind to fail rules out too.
proof fn lowest_are_enough(
  berth: Berth,
  layout: Layout,
  spans: [Span],
  failing: [Wind],
  weather: Wind,
) {
  require are_lowest(berth, layout, spans, failing)
  claim is_ruled_out(weather, failing)
    == any span in spans { span.rules_out(berth, layout, weather) }

  prove every first in failing {
    every span in spans {
      every mean_kt in first.mean_kt..=span.weather.mean_kt {
        if are_alike(first, span.weather)
            and Wind { ..span.weather, mean_kt }.is_gentler_than(weather) {
          first.is_gentler_than(weather)
        }
      }
    }
  }
}
