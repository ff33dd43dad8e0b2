// When the gangways may be open during a forecast.
import parallel
import ./berth { Berth }
import ./failure { Failure }
import ./forecast { Entry }
import ./layout { Layout }
import ./limit { rides_out }
import ./survey { names_the_worst }
import ./transition
import ./trial { any_fails_at, any_fails_below, fails_below, is_ruled_out, is_safe }
import ./wind { Wind }

// The verdict from one entry's time until the next. Every case but the first closes the gangways.
pub type Verdict =
  | open
  | fails_now(List<Failure>)
  | fails_in_gentler  // Its own runs hold, but that may be luck.
  | fails_by_next     // Nobody knows how soon the next entry's wind will arrive.
  | fails_while_turning
  | fails_while_passing  // Its speed passes through one that fails.

pub fn verdicts(berth: Berth, layout: Layout, entries: [Entry]) -> List<Verdict> {
  claim result.size == entries.size

  // The gangways are never open in a wind that fails, or in the time that leads up to it.
  claim every i, verdict in result {
    if verdict is :open {
      is_safe(berth, layout, entries[i].weather)
        and if i + 1 < entries.size { is_safe(berth, layout, entries[i + 1].weather) }
    }
  }

  // Nor while the wind turns or passes through one that fails. At any other time they're open.
  claim every i, verdict in result {
    (verdict is :open) == is_safe_until_next(berth, layout, entries, i)
  }

  // The wind may turn before its speed changes, or after. Neither fails while they're open.
  claim every i, verdict in result {
    if verdict is :open and i + 1 < entries.size {
      is_safe_through(berth, layout, entries[i].weather, entries[i + 1].weather)
    }
  } by {
    if result[i] is :open and i + 1 < entries.size { open_turn_is_safe(berth, layout, entries, i) }
  }

  // Nor does it fail at any whole knot on its way from one row's mean to the next.
  claim every i, verdict in result {
    if verdict is :open and i + 1 < entries.size {
      is_safe_while_passing(berth, layout, entries[i].weather, entries[i + 1].weather)
    }
  } by {
    if result[i] is :open and i + 1 < entries.size {
      prove every each in transition.passing_winds(entries[i].weather, entries[i + 1].weather) {
        rides_out(berth, layout, each, each.mean_kt)
      } by {
        prove each.is_gentler_than(each)
        prove not fails_between(berth, layout, entries[i].weather, entries[i + 1].weather, each)
      }
    }
  }

  // No row is open by luck, when any row has failed in a gentler wind from its bearing.
  claim every i, verdict in result {
    if verdict is :open {
      every other in entries {
        is_safe_below(berth, layout, other.weather, entries[i].weather)
      }
    }
  } by {
    none_gentler_fails(berth, layout, entries, entries[i].weather)
  }

  // If a line parts or she leaves her berth in a row's wind, or in a lower one, that row says so.
  // If a gangway falls, it names a fall or her loss.
  claim every i, verdict in result {
    if verdict is :fails_now(named) {
      every mean_kt in 0..=entries[i].weather.mean_kt {
        names_the_worst(named, berth, layout, Wind { ..entries[i].weather, mean_kt })
      }
    } else {
      is_safe(berth, layout, entries[i].weather)
    }
  }

  failing = failing_winds(berth, layout, entries)
  sequences = trial.sequences(berth, layout, entries.map(entry => entry.weather), failing)
  prove every weather: Wind {
    is_safe(berth, layout, weather) or fails_below(berth, layout, weather, weather)
  } by {
    own_failure_counts(berth, layout, weather)
  }

  parallel.filled_by(entries.size, i => {
    if sequences[i] is some(failures) { return Verdict.fails_now(failures) }
    if is_ruled_out(entries[i].weather, failing) { return :fails_in_gentler }
    if i + 1 == entries.size { return :open }
    if is_ruled_out(entries[i + 1].weather, failing) { return :fails_by_next }

    (now, next) = (entries[i].weather, entries[i + 1].weather)
    turning = transition.turning_winds(now, next)
    if turning.any(each => is_ruled_out(each, failing)) { return :fails_while_turning }

    passing = transition.passing_winds(now, next)
    if passing.any(each => is_ruled_out(each, failing)) { :fails_while_passing } else { :open }
  })
}

// More failures never open a row. A load only adds failures, so nor does adding or lowering one.
pub proof fn stricter_opens_no_row(
  berth: Berth,
  lenient: Layout,
  strict: Layout,
  entries: [Entry],
) {
  require every weather: Wind {
    every knots in 0..=wind.max_knots {
      if rides_out(berth, strict, weather, knots) { rides_out(berth, lenient, weather, knots) }
    }
  }

  claim if verdicts(berth, lenient, entries) returns before
      and verdicts(berth, strict, entries) returns after {
    every i, verdict in after {
      if verdict is :open { before[i] is :open }
    }
  }

  prove every tried: Wind {
    every weather: Wind {
      if fails_below(berth, lenient, tried, weather) { fails_below(berth, strict, tried, weather) }
    }
  }

  prove every weather: Wind {
    if counts_as_failing(berth, lenient, entries, weather) {
      counts_as_failing(berth, strict, entries, weather)
    }
  }
}

// The winds that rule out all that count as failing.
fn failing_winds(berth: Berth, layout: Layout, entries: [Entry]) -> List<Wind> {
  claim every weather: Wind {
    is_ruled_out(weather, result) == counts_as_failing(berth, layout, entries, weather)
  }

  claim every entry in entries { trial.stand_for(berth, layout, result, entry.weather) }

  var turning = List<Wind>(), passing = List<Wind>()
  for i in 1..entries.size {
    invariant every weather: Wind {
      (any_fails_below(berth, layout, turning, weather)
          or any_fails_at(berth, layout, passing, weather))
        == any j in 1..i {
          fails_between(berth, layout, entries[j - 1].weather, entries[j].weather, weather)
        }
    }

    turning += transition.turning_winds(entries[i - 1].weather, entries[i].weather)
    passing += transition.passing_winds(entries[i - 1].weather, entries[i].weather)
  }

  trial.failing_among(berth, layout, entries.map(entry => entry.weather) + turning, passing)
}

spec fn is_safe_until_next(berth: Berth, layout: Layout, entries: [Entry], i: Int) -> Bool {
  now = entries.get(i) else return false
  next = entries.get(i + 1) else return not counts_as_failing(berth, layout, entries, now.weather)
  not counts_as_failing(berth, layout, entries, now.weather)
    and not counts_as_failing(berth, layout, entries, next.weather)
    and every turning in transition.turning_winds(now.weather, next.weather) {
      not counts_as_failing(berth, layout, entries, turning)
    }
    and every passing in transition.passing_winds(now.weather, next.weather) {
      not counts_as_failing(berth, layout, entries, passing)
    }
}

// A run has failed in this wind or a gentler one, in a row or between two.
spec fn counts_as_failing(berth: Berth, layout: Layout, entries: [Entry], weather: Wind) -> Bool {
  any entry in entries { fails_below(berth, layout, entry.weather, weather) }
    or any i in 1..entries.size {
      fails_between(berth, layout, entries[i - 1].weather, entries[i].weather, weather)
    }
}

spec fn fails_between(berth: Berth, layout: Layout, start: Wind, end: Wind, weather: Wind) -> Bool {
  any_fails_below(berth, layout, transition.turning_winds(start, end), weather)
    or any_fails_at(berth, layout, transition.passing_winds(start, end), weather)
}

// Each row's own mean and gust are safe from every other bearing of the turn between them.
spec fn is_safe_through(berth: Berth, layout: Layout, start: Wind, end: Wind) -> Bool {
  if start.from_deg == end.from_deg { return true }

  is_safe(berth, layout, Wind { ..start, from_deg: end.from_deg })
    and is_safe(berth, layout, Wind { ..end, from_deg: start.from_deg })
    and every from_deg in transition.bearings_between(start.from_deg, end.from_deg) {
      is_safe(berth, layout, Wind { ..start, from_deg })
        and is_safe(berth, layout, Wind { ..end, from_deg })
    }
}

// Each mean between the rows' is safe from both of their bearings, and from those of the turn.
spec fn is_safe_while_passing(berth: Berth, layout: Layout, start: Wind, end: Wind) -> Bool {
  every knots in min(start.mean_kt, end.mean_kt) + 1..max(start.mean_kt, end.mean_kt) {
    every from_deg in transition.whole_turn(start, end) {
      rides_out(berth, layout, transition.passing_wind(start, end, from_deg, knots), knots)
    }
  }
}

// Nothing fails at any of the tried wind's speeds that's gentler than this one, from its bearing.
spec fn is_safe_below(berth: Berth, layout: Layout, tried: Wind, weather: Wind) -> Bool {
  apart_deg = (tried.from_deg - weather.from_deg).abs()
  every knots in 0..=min(tried.mean_kt, weather.mean_kt) {
    if (apart_deg == 0.0 or apart_deg == 360.0)
        and F64(knots) * (tried.gust_factor - 1.0)
          <= F64(weather.mean_kt) * (weather.gust_factor - 1.0) {
      rides_out(berth, layout, tried, knots)
    }
  }
}

proof fn own_failure_counts(berth: Berth, layout: Layout, weather: Wind) {
  claim is_safe(berth, layout, weather) or fails_below(berth, layout, weather, weather)
}

proof fn open_turn_is_safe(berth: Berth, layout: Layout, entries: [Entry], i: Int) {
  require 0 <= i < entries.size - 1, is_safe_until_next(berth, layout, entries, i)
  claim if transition.turning_winds(entries[i].weather, entries[i + 1].weather) returns _ {
    is_safe_through(berth, layout, entries[i].weather, entries[i + 1].weather)
  }

  own_failure_counts(berth, layout, entries[i].weather)
  own_failure_counts(berth, layout, entries[i + 1].weather)
  prove is_safe(berth, layout, entries[i].weather)
    and is_safe(berth, layout, entries[i + 1].weather)
  prove every each in transition.turning_winds(entries[i].weather, entries[i + 1].weather) {
    is_safe(berth, layout, each)
  } by {
    own_failure_counts(berth, layout, each)
    prove not fails_between(berth, layout, entries[i].weather, entries[i + 1].weather, each)
  }
}

proof fn none_gentler_fails(berth: Berth, layout: Layout, entries: [Entry], weather: Wind) {
  claim every other in entries {
    is_safe_below(berth, layout, other.weather, weather)
      or fails_below(berth, layout, other.weather, weather)
  }
}

pub type Order = close | reopen

// What staff must do at each entry's time, if anything.
pub fn orders(judged: [Verdict]) -> List<Order?> {
  claim result.size == judged.size

  // Staff who follow these have the gangways open at just the times that were judged open.
  claim every i, verdict in judged { are_open_after(result, i + 1) == (verdict is :open) }

  // No order repeats the one before it, and the first is to close.
  claim every i, order in result {
    if order is some(given) { are_open_after(result, i) == (given is :close) }
  }

  List.filled_by(judged.size, i => {
    was_open = i == 0 or judged[i - 1] is :open
    match (was_open, judged[i] is :open) {
      (true, false) => Order.close
      (false, true) => Order.reopen
      else => none
    }
  })
}

// Whether the gangways are open once the first `count` of these are carried out. They start open.
pub spec fn are_open_after(given: [Order?], count: Int) -> Bool {
  if count <= 0 or count > given.size { return true }
  if given[count - 1] is some(order) { order is :reopen } else { are_open_after(given, count - 1) }
}
