// When the gangways may be open during a forecast.
//
// Every wind of the forecast is tried first, in the rows and between them. One that fails rules out
// all that it's gentler than, itself included. A row is then open if no wind is ruled out from its
// own to the next row's.
part schedule_specs

import parallel
import ./berth { Berth }
import ./failure { Failure }
import ./layout { Layout }
import ./limit { rides_out }
import ./survey { names_the_worst }
import ./transition
import ./trial { Span, is_ruled_out, is_safe }
import ./wind { Wind }

// The verdict from one row's time until the next. Every case but the first closes the gangways.
pub type Verdict =
  | open
  | fails_now(List<Failure>)
  | fails_in_gentler  // Its own runs hold, but that may be luck.
  | fails_by_next     // Nobody knows how soon the next row's wind will arrive.
  | fails_while_turning
  | fails_while_passing  // Its speed passes through one that fails.

pub fn verdicts(berth: Berth, layout: Layout, rows: [Wind]) -> List<Verdict> {
  claim result.size == rows.size

  // The gangways are never open in a wind that fails, or in the time that leads up to it.
  claim every i, verdict in result {
    if verdict is :open {
      is_safe(berth, layout, rows[i])
        and if i + 1 < rows.size { is_safe(berth, layout, rows[i + 1]) }
    }
  }

  // Nor while the wind turns or passes through one that fails. At any other time they're open.
  claim every i, verdict in result {
    (verdict is :open) == is_safe_until_next(berth, layout, rows, i)
  }

  // The wind may turn before its speed changes, or after. Neither fails while they're open.
  claim every i, verdict in result {
    if verdict is :open and i + 1 < rows.size {
      is_safe_through(berth, layout, rows[i], rows[i + 1])
    }
  } by {
    if result[i] is :open and i + 1 < rows.size { open_turn_is_safe(berth, layout, rows, i) }
  }

  // Nor does it fail at any whole knot as it passes from one row's mean to the next.
  claim every i, verdict in result {
    if verdict is :open and i + 1 < rows.size {
      is_safe_while_passing(berth, layout, rows[i], rows[i + 1])
    }
  } by {
    if result[i] is :open and i + 1 < rows.size {
      prove every each in transition.passing_winds(rows[i], rows[i + 1]) {
        rides_out(berth, layout, each, each.mean_kt)
      } by {
        own_speed_counts(berth, layout, each)
        prove not transition_rules_out(berth, layout, rows[i], rows[i + 1], each)
      }
    }
  }

  // No row is open by luck, when any row has failed in a gentler wind from its bearing.
  claim every i, verdict in result {
    if verdict is :open {
      every other in rows { holds_where_gentler(berth, layout, other, rows[i]) }
    }
  } by {
    none_gentler_fails(berth, layout, rows, rows[i])
  }

  // If a line parts or she leaves her berth in a row's wind, or in a lower one, that row says so.
  // If a gangway falls, it names a fall or her loss.
  claim every i, verdict in result {
    if verdict is :fails_now(named) {
      every mean_kt in 0..=rows[i].mean_kt {
        names_the_worst(named, berth, layout, Wind { ..rows[i], mean_kt })
      }
    } else {
      is_safe(berth, layout, rows[i])
    }
  }

  failing = failing_winds(berth, layout, rows)
  sequences = trial.sequences(berth, layout, rows, failing)
  prove every weather: Wind {
    is_safe(berth, layout, weather) or rise_rules_out(berth, layout, weather, weather)
  } by {
    own_failure_counts(berth, layout, weather)
  }

  parallel.filled_by(rows.size, i => {
    if sequences[i] is some(failures) { return Verdict.fails_now(failures) }
    if is_ruled_out(rows[i], failing) { return :fails_in_gentler }
    if i + 1 == rows.size { return :open }
    if is_ruled_out(rows[i + 1], failing) { return :fails_by_next }

    (now, next) = (rows[i], rows[i + 1])
    turning = transition.turning_winds(now, next)
    if turning.any(each => is_ruled_out(each, failing)) { return :fails_while_turning }

    passing = transition.passing_winds(now, next)
    if passing.any(each => is_ruled_out(each, failing)) { :fails_while_passing } else { :open }
  })
}

// The winds that rule out all that count as failing.
fn failing_winds(berth: Berth, layout: Layout, rows: [Wind]) -> List<Wind> {
  claim every weather: Wind {
    is_ruled_out(weather, result) == counts_as_failing(berth, layout, rows, weather)
  }

  claim every row in rows { trial.tell_where_it_first_fails(berth, layout, result, row) }

  var spans = rows.map(row => Span.from_calm(row))
  for i in 1..rows.size {
    invariant spans.size >= rows.size
      and every j, row in rows { identical(spans[j], Span { lowest_kt: 0, weather: row }) }

    invariant every weather: Wind {
      (any span in spans { span.rules_out(berth, layout, weather) })
        == (any row in rows { rise_rules_out(berth, layout, row, weather) } or any j in 1..i {
          transition_rules_out(berth, layout, rows[j - 1], rows[j], weather)
        })
    }

    between = spans_between(rows[i - 1], rows[i])
    prove every weather: Wind {
      (any span in between { span.rules_out(berth, layout, weather) })
        == transition_rules_out(berth, layout, rows[i - 1], rows[i], weather)
    } by {
      spans_cover_transition(berth, layout, rows[i - 1], rows[i], weather)
    }

    spans += between
  }

  trial.failing_among(berth, layout, spans)
}

fn spans_between(start: Wind, end: Wind) -> List<Span> {
  claim every each in transition.turning_winds(start, end) {
    any span in result { identical(span, Span { lowest_kt: 0, weather: each }) }
  }

  claim every each in transition.passing_winds(start, end) {
    any span in result {
      identical(span, Span { lowest_kt: each.mean_kt, weather: each })
    }
  }

  transition.turning_winds(start, end).map(each => Span.from_calm(each))
    + transition.passing_winds(start, end).map(each => Span.at_own_speed(each))
}

pub type Order = close | reopen

// What staff must do at each row's time, if anything.
pub fn orders(judged: [Verdict]) -> List<Order?> {
  claim result.size == judged.size

  // Staff who follow these have the gangways open at just the times that were judged open.
  claim every i, verdict in judged { are_open_after(result, i + 1) == (verdict is :open) }

  // No order repeats the one before it, and the first is to close.
  claim every i, order in result {
    if order is some(given) { are_open_after(result, i) == (given is :close) }
  }

  List.filled_by(judged.size, i => {
    was_open = i == 0 or judged[i - 1] is :open
    match (was_open, judged[i] is :open) {
      (true, false) => Order.close
      (false, true) => Order.reopen
      else => none
    }
  })
}

// Whether the gangways are open once the first `count` of these are carried out. They start open.
pub spec fn are_open_after(given: [Order?], count: Int) -> Bool {
  if count <= 0 or count > given.size { return true }
  if given[count - 1] is some(order) { order is :reopen } else { are_open_after(given, count - 1) }
}
