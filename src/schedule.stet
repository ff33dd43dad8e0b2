// When the gangways may be open during a forecast.
import parallel
import ./berth { Berth }
import ./forecast { Entry }
import ./layout { Layout }
import ./limit { rides_out }
import ./simulation { Failure, simulate }
import ./survey
import ./wind { Wind }

// The verdict from one entry's time until the next. Every case but the first closes the gangways.
pub type Verdict =
  | open
  | fails_now(List<Failure>)
  | fails_by_next  // Nobody knows how soon the next entry's wind will arrive.
  | fails_while_turning

pub fn verdicts(berth: Berth, layout: Layout, entries: [Entry]) -> List<Verdict> {
  claim result.size == entries.size

  // The gangways are never open in a wind that fails, or in the time that leads up to it.
  claim every i, verdict in result {
    if verdict is :open {
      is_safe(berth, layout, entries[i].weather)
        and if i + 1 < entries.size { is_safe(berth, layout, entries[i + 1].weather) }
    }
  }

  // Nor while the wind turns through one that fails. At any other time they're open.
  claim every i, verdict in result {
    (verdict is :open) == is_safe_until_next(berth, layout, entries, i)
  }

  // The wind may turn before its speed changes, or after. Neither fails while they're open.
  claim every i, verdict in result {
    if verdict is :open and i + 1 < entries.size {
      is_safe_through(berth, layout, entries[i].weather, entries[i + 1].weather)
    }
  }

  // No row is open by luck, when any row has failed in a gentler wind from its bearing.
  claim every i, verdict in result {
    if verdict is :open {
      every other in entries {
        is_safe_below(berth, layout, other.weather, entries[i].weather)
      }
    }
  }

  // If a line parts or she leaves her berth in a row's wind, or in a lower one, that row says so.
  claim every i, verdict in result { verdict.warns_of(berth, layout, entries[i].weather) }

  failed = parallel.map(entries, entry => failures_in(berth, layout, entry.weather))
  parallel.filled_by(entries.size, i => {
    if failed[i] is some(failures) { return Verdict.fails_now(failures) }
    if i + 1 == entries.size { return :open }
    if failed[i + 1] is not none { return :fails_by_next }

    turning = forecast.winds_between(entries[i].weather, entries[i + 1].weather)
    if turning.all(each => limit.search(berth, layout, each) is :at_least(_)) {
      :open
    } else {
      :fails_while_turning
    }
  })
}

spec fn Verdict.warns_of(self, berth: Berth, layout: Layout, weather: Wind) -> Bool {
  every mean_kt in 0..=weather.mean_kt {
    every seed in berth.testing.seeds {
      every event in simulate(berth, layout, Wind { ..weather, mean_kt }, seed).events {
        self is :fails_now(named)
          and (event.failure is not :line_parts(_) or any each in named { each is :line_parts(_) })
          and (event.failure is not :swings_out | :adrift
            or any each in named { each is :swings_out | :adrift })
      }
    }
  }
}

spec fn is_safe_until_next(berth: Berth, layout: Layout, entries: [Entry], i: Int) -> Bool {
  now = entries.get(i) else return false
  next = entries.get(i + 1) else return is_safe(berth, layout, now.weather)
  is_safe(berth, layout, now.weather)
    and is_safe(berth, layout, next.weather)
    and is_safe_through(berth, layout, now.weather, next.weather)
}

// Each row's own mean and gust are safe from every other bearing of the turn between them.
spec fn is_safe_through(berth: Berth, layout: Layout, start: Wind, end: Wind) -> Bool {
  if start.from_deg == end.from_deg { return true }

  is_safe(berth, layout, Wind { ..start, from_deg: end.from_deg })
    and is_safe(berth, layout, Wind { ..end, from_deg: start.from_deg })
    and every from_deg in forecast.bearings_between(start.from_deg, end.from_deg) {
      is_safe(berth, layout, Wind { ..start, from_deg })
        and is_safe(berth, layout, Wind { ..end, from_deg })
    }
}

// Nothing fails at any of the tried wind's speeds that's gentler than this one, from its bearing.
spec fn is_safe_below(berth: Berth, layout: Layout, tried: Wind, weather: Wind) -> Bool {
  apart_deg = (tried.from_deg - weather.from_deg).abs()
  every knots in 0..=min(tried.mean_kt, weather.mean_kt) {
    if (apart_deg == 0.0 or apart_deg == 360.0)
        and F64(knots) * (tried.gust_factor - 1.0)
          <= F64(weather.mean_kt) * (weather.gust_factor - 1.0) {
      rides_out(berth, layout, tried, knots)
    }
  }
}

spec fn is_safe(berth: Berth, layout: Layout, weather: Wind) -> Bool {
  every knots in 0..=weather.mean_kt { rides_out(berth, layout, weather, knots) }
}

// What fails as the wind rises to this one, if anything. Lower speeds count too, so that a lucky
// run can't open the gangways above their limit, or hide a line that parts.
fn failures_in(berth: Berth, layout: Layout, weather: Wind) -> List<Failure>? {
  claim (result is none) == is_safe(berth, layout, weather)
  claim if result is some(failures) { Verdict.fails_now(failures).warns_of(berth, layout, weather) }

  finding = survey.as_wind_rises(berth, layout, weather)
  if finding.limit is :at_least(_) { none } else { finding.onsets.map(onset => onset.failure) }
}

pub type Order = close | reopen

// What staff must do at each entry's time, if anything.
pub fn orders(judged: [Verdict]) -> List<Order?> {
  claim result.size == judged.size

  // Staff who follow these have the gangways open at just the times that were judged open.
  claim every i, verdict in judged { are_open_after(result, i + 1) == (verdict is :open) }

  // No order repeats the one before it, and the first is to close.
  claim every i, order in result {
    if order is some(given) { are_open_after(result, i) == (given is :close) }
  }

  List.filled_by(judged.size, i => {
    was_open = i == 0 or judged[i - 1] is :open
    match (was_open, judged[i] is :open) {
      (true, false) => Order.close
      (false, true) => Order.reopen
      else => none
    }
  })
}

// Whether the gangways are open once the first `count` of these are carried out. They start open.
pub spec fn are_open_after(given: [Order?], count: Int) -> Bool {
  if count <= 0 or count > given.size { return true }
  if given[count - 1] is some(order) { order is :reopen } else { are_open_after(given, count - 1) }
}
