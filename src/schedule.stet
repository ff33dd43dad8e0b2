// When the gangways may be open during a forecast.
//
// Every wind of the forecast is tried first, in the rows and between them. One that fails rules out
// all that it's gentler than, itself included. A row is then open if no wind is ruled out from its
// own to the next row's.
import parallel
import ./berth { Berth }
import ./failure { Failure }
import ./layout { Layout }
import ./limit { rides_out }
import ./survey { names_the_worst }
import ./transition
import ./trial { Span, is_ruled_out, is_safe }
import ./wind { Wind }

// The verdict from one row's time until the next. Every case but the first closes the gangways.
pub type Verdict =
  | open
  | fails_now(List<Failure>)
  | fails_in_gentler  // Its own runs hold, but that may be luck.
  | fails_by_next     // Nobody knows how soon the next row's wind will arrive.
  | fails_while_turning
  | fails_while_passing  // Its speed passes through one that fails.

pub fn verdicts(berth: Berth, layout: Layout, rows: [Wind]) -> List<Verdict> {
  claim result.size == rows.size

  // The gangways are never open in a wind that fails, or in the time that leads up to it.
  claim every i, verdict in result {
    if verdict is :open {
      is_safe(berth, layout, rows[i])
        and if i + 1 < rows.size { is_safe(berth, layout, rows[i + 1]) }
    }
  }

  // Nor while the wind turns or passes through one that fails. At any other time they're open.
  claim every i, verdict in result {
    (verdict is :open) == is_safe_until_next(berth, layout, rows, i)
  }

  // The wind may turn before its speed changes, or after. Neither fails while they're open.
  claim every i, verdict in result {
    if verdict is :open and i + 1 < rows.size {
      is_safe_through(berth, layout, rows[i], rows[i + 1])
    }
  } by {
    if result[i] is :open and i + 1 < rows.size { open_turn_is_safe(berth, layout, rows, i) }
  }

  // Nor does it fail at any whole knot as it passes from one row's mean to the next.
  claim every i, verdict in result {
    if verdict is :open and i + 1 < rows.size {
      is_safe_while_passing(berth, layout, rows[i], rows[i + 1])
    }
  } by {
    if result[i] is :open and i + 1 < rows.size {
      prove every each in transition.passing_winds(rows[i], rows[i + 1]) {
        rides_out(berth, layout, each, each.mean_kt)
      } by {
        own_speed_counts(berth, layout, each)
        prove not transition_rules_out(berth, layout, rows[i], rows[i + 1], each)
      }
    }
  }

  // No row is open by luck, when any row has failed in a gentler wind from its bearing.
  claim every i, verdict in result {
    if verdict is :open {
      every other in rows { holds_where_gentler(berth, layout, other, rows[i]) }
    }
  } by {
    none_gentler_fails(berth, layout, rows, rows[i])
  }

  // If a line parts or she leaves her berth in a row's wind, or in a lower one, that row says so.
  // If a gangway falls, it names a fall or her loss.
  claim every i, verdict in result {
    if verdict is :fails_now(named) {
      every mean_kt in 0..=rows[i].mean_kt {
        names_the_worst(named, berth, layout, Wind { ..rows[i], mean_kt })
      }
    } else {
      is_safe(berth, layout, rows[i])
    }
  }

  failing = failing_winds(berth, layout, rows)
  sequences = trial.sequences(berth, layout, rows, failing)
  prove every weather: Wind {
    is_safe(berth, layout, weather) or rise_rules_out(berth, layout, weather, weather)
  } by {
    own_failure_counts(berth, layout, weather)
  }

  parallel.filled_by(rows.size, i => {
    if sequences[i] is some(failures) { return Verdict.fails_now(failures) }
    if is_ruled_out(rows[i], failing) { return :fails_in_gentler }
    if i + 1 == rows.size { return :open }
    if is_ruled_out(rows[i + 1], failing) { return :fails_by_next }

    (now, next) = (rows[i], rows[i + 1])
    turning = transition.turning_winds(now, next)
    if turning.any(each => is_ruled_out(each, failing)) { return :fails_while_turning }

    passing = transition.passing_winds(now, next)
    if passing.any(each => is_ruled_out(each, failing)) { :fails_while_passing } else { :open }
  })
}

// The winds that rule out all that count as failing.
fn failing_winds(berth: Berth, layout: Layout, rows: [Wind]) -> List<Wind> {
  claim every weather: Wind {
    is_ruled_out(weather, result) == counts_as_failing(berth, layout, rows, weather)
  }

  claim every row in rows { trial.tell_where_it_first_fails(berth, layout, result, row) }

  var spans = rows.map(row => Span.from_calm(row))
  for i in 1..rows.size {
    invariant spans.size >= rows.size
      and every j, row in rows { identical(spans[j], Span { lowest_kt: 0, weather: row }) }

    invariant every weather: Wind {
      (any span in spans { span.rules_out(berth, layout, weather) })
        == (any row in rows { rise_rules_out(berth, layout, row, weather) } or any j in 1..i {
          transition_rules_out(berth, layout, rows[j - 1], rows[j], weather)
        })
    }

    between = spans_between(rows[i - 1], rows[i])
    prove every weather: Wind {
      (any span in between { span.rules_out(berth, layout, weather) })
        == transition_rules_out(berth, layout, rows[i - 1], rows[i], weather)
    } by {
      spans_cover_transition(berth, layout, rows[i - 1], rows[i], weather)
    }

    spans += between
  }

  trial.failing_among(berth, layout, spans)
}

fn spans_between(start: Wind, end: Wind) -> List<Span> {
  claim every each in transition.turning_winds(start, end) {
    any span in result { identical(span, Span { lowest_kt: 0, weather: each }) }
  }

  claim every each in transition.passing_winds(start, end) {
    any span in result {
      identical(span, Span { lowest_kt: each.mean_kt, weather: each })
    }
  }

  transition.turning_winds(start, end).map(each => Span.from_calm(each))
    + transition.passing_winds(start, end).map(each => Span.at_own_speed(each))
}

pub type Order = close | reopen

// What staff must do at each row's time, if anything.
pub fn orders(judged: [Verdict]) -> List<Order?> {
  claim result.size == judged.size

  // Staff who follow these have the gangways open at just the times that were judged open.
  claim every i, verdict in judged { are_open_after(result, i + 1) == (verdict is :open) }

  // No order repeats the one before it, and the first is to close.
  claim every i, order in result {
    if order is some(given) { are_open_after(result, i) == (given is :close) }
  }

  List.filled_by(judged.size, i => {
    was_open = i == 0 or judged[i - 1] is :open
    match (was_open, judged[i] is :open) {
      (true, false) => Order.close
      (false, true) => Order.reopen
      else => none
    }
  })
}

// Whether the gangways are open once the first `count` of these are carried out. They start open.
pub spec fn are_open_after(given: [Order?], count: Int) -> Bool {
  if count <= 0 or count > given.size { return true }
  if given[count - 1] is some(order) { order is :reopen } else { are_open_after(given, count - 1) }
}

// Nothing counts as failing from this row's wind to the next row's.
spec fn is_safe_until_next(berth: Berth, layout: Layout, rows: [Wind], i: Int) -> Bool {
  now = rows.get(i) else return false
  next = rows.get(i + 1) else return not counts_as_failing(berth, layout, rows, now)
  not counts_as_failing(berth, layout, rows, now)
    and not counts_as_failing(berth, layout, rows, next)
    and every turning in transition.turning_winds(now, next) {
      not counts_as_failing(berth, layout, rows, turning)
    }
    and every passing in transition.passing_winds(now, next) {
      not counts_as_failing(berth, layout, rows, passing)
    }
}

// A run has failed in this wind or a gentler one, in a row or between two.
spec fn counts_as_failing(berth: Berth, layout: Layout, rows: [Wind], weather: Wind) -> Bool {
  any row in rows { rise_rules_out(berth, layout, row, weather) } or any i in 1..rows.size {
    transition_rules_out(berth, layout, rows[i - 1], rows[i], weather)
  }
}

// As the tried wind rises from calm, it fails at a speed at which it's gentler than this one.
spec fn rise_rules_out(berth: Berth, layout: Layout, tried: Wind, weather: Wind) -> Bool {
  Span { lowest_kt: 0, weather: tried }.rules_out(berth, layout, weather)
}

// A turning wind counts at its lower speeds too, and a passing wind at just its own.
spec fn transition_rules_out(
  berth: Berth,
  layout: Layout,
  start: Wind,
  end: Wind,
  weather: Wind,
) -> Bool {
  any turning in transition.turning_winds(start, end) {
    rise_rules_out(berth, layout, turning, weather)
  }
    or any passing in transition.passing_winds(start, end) {
      Span { lowest_kt: passing.mean_kt, weather: passing }.rules_out(berth, layout, weather)
    }
}

// Each row's own mean and gust are safe from every other bearing of the turn between them.
spec fn is_safe_through(berth: Berth, layout: Layout, start: Wind, end: Wind) -> Bool {
  if start.from_deg == end.from_deg { return true }

  is_safe(berth, layout, Wind { ..start, from_deg: end.from_deg })
    and is_safe(berth, layout, Wind { ..end, from_deg: start.from_deg })
    and every from_deg in transition.bearings_between(start.from_deg, end.from_deg) {
      is_safe(berth, layout, Wind { ..start, from_deg })
        and is_safe(berth, layout, Wind { ..end, from_deg })
    }
}

// Each mean between the rows' is safe from both of their bearings, and from those of the turn.
spec fn is_safe_while_passing(berth: Berth, layout: Layout, start: Wind, end: Wind) -> Bool {
  every knots in min(start.mean_kt, end.mean_kt) + 1..max(start.mean_kt, end.mean_kt) {
    every from_deg in transition.whole_turn(start, end) {
      rides_out(berth, layout, transition.passing_wind(start, end, from_deg, knots), knots)
    }
  }
}

// Nothing fails at any of the tried wind's speeds that's gentler than this one, from its bearing.
spec fn holds_where_gentler(berth: Berth, layout: Layout, tried: Wind, weather: Wind) -> Bool {
  apart_deg = (tried.from_deg - weather.from_deg).abs()
  every knots in 0..=min(tried.mean_kt, weather.mean_kt) {
    if (apart_deg == 0.0 or apart_deg == 360.0)
        and F64(knots) * (tried.gust_factor - 1.0)
          <= F64(weather.mean_kt) * (weather.gust_factor - 1.0) {
      rides_out(berth, layout, tried, knots)
    }
  }
}

// More failures never open a row. A load only adds failures, so nor does adding or lowering one.
pub proof fn stricter_opens_no_row(berth: Berth, lenient: Layout, strict: Layout, rows: [Wind]) {
  require every weather: Wind {
    every knots in 0..=wind.max_knots {
      if rides_out(berth, strict, weather, knots) { rides_out(berth, lenient, weather, knots) }
    }
  }

  claim if verdicts(berth, lenient, rows) returns before
      and verdicts(berth, strict, rows) returns after {
    every i, verdict in after {
      if verdict is :open { before[i] is :open }
    }
  }

  prove every span: Span {
    every weather: Wind {
      if span.rules_out(berth, lenient, weather) { span.rules_out(berth, strict, weather) }
    }
  } by {
    stricter_rules_out_more(berth, lenient, strict, span)
  }

  prove every weather: Wind {
    if counts_as_failing(berth, lenient, rows, weather) {
      counts_as_failing(berth, strict, rows, weather)
    }
  }
}

proof fn stricter_rules_out_more(berth: Berth, lenient: Layout, strict: Layout, span: Span) {
  require every knots in 0..=wind.max_knots {
    if rides_out(berth, strict, span.weather, knots) {
      rides_out(berth, lenient, span.weather, knots)
    }
  }

  claim every weather: Wind {
    if span.rules_out(berth, lenient, weather) { span.rules_out(berth, strict, weather) }
  }
}

proof fn spans_cover_transition(
  berth: Berth,
  layout: Layout,
  start: Wind,
  end: Wind,
  weather: Wind,
) {
  claim if spans_between(start, end) returns spans {
    (any span in spans { span.rules_out(berth, layout, weather) })
      == transition_rules_out(berth, layout, start, end, weather)
  }
}

proof fn own_failure_counts(berth: Berth, layout: Layout, weather: Wind) {
  claim is_safe(berth, layout, weather) or rise_rules_out(berth, layout, weather, weather)
}

proof fn own_speed_counts(berth: Berth, layout: Layout, weather: Wind) {
  claim rides_out(berth, layout, weather, weather.mean_kt)
    or Span { lowest_kt: weather.mean_kt, weather }.rules_out(berth, layout, weather)

  prove weather.is_gentler_than(weather)
}

proof fn open_turn_is_safe(berth: Berth, layout: Layout, rows: [Wind], i: Int) {
  require 0 <= i < rows.size - 1, is_safe_until_next(berth, layout, rows, i)
  claim if transition.turning_winds(rows[i], rows[i + 1]) returns _ {
    is_safe_through(berth, layout, rows[i], rows[i + 1])
  }

  own_failure_counts(berth, layout, rows[i])
  own_failure_counts(berth, layout, rows[i + 1])
  prove is_safe(berth, layout, rows[i]) and is_safe(berth, layout, rows[i + 1])
  prove every each in transition.turning_winds(rows[i], rows[i + 1]) {
    is_safe(berth, layout, each)
  } by {
    own_failure_counts(berth, layout, each)
    prove not transition_rules_out(berth, layout, rows[i], rows[i + 1], each)
  }
}

proof fn none_gentler_fails(berth: Berth, layout: Layout, rows: [Wind], weather: Wind) {
  claim every other in rows {
    holds_where_gentler(berth, layout, other, weather)
      or rise_rules_out(berth, layout, other, weather)
  }
}
