// The terms in which schedule.stet's claims are written, and the lemmas about them.
part of schedule

// Nothing counts as failing from this row's wind to the next row's.
spec fn is_safe_until_next(berth: Berth, layout: Layout, rows: [Wind], i: Int) -> Bool {
  now = rows.get(i) else return false
  next = rows.get(i + 1) else return not counts_as_failing(berth, layout, rows, now)
  not counts_as_failing(berth, layout, rows, now)
    and not counts_as_failing(berth, layout, rows, next)
    and every turning in transition.turning_winds(now, next) {
      not counts_as_failing(berth, layout, rows, turning)
    }
    and every passing in transition.passing_winds(now, next) {
      not counts_as_failing(berth, layout, rows, passing)
    }
}

// A run has failed in this wind or a gentler one, in a row or between two.
spec fn counts_as_failing(berth: Berth, layout: Layout, rows: [Wind], weather: Wind) -> Bool {
  any row in rows { rise_rules_out(berth, layout, row, weather) } or any i in 1..rows.size {
    transition_rules_out(berth, layout, rows[i - 1], rows[i], weather)
  }
}

// As the tried wind rises from calm, it fails at a speed at which it's gentler than this one.
spec fn rise_rules_out(berth: Berth, layout: Layout, tried: Wind, weather: Wind) -> Bool {
  Span { lowest_kt: 0, weather: tried }.rules_out(berth, layout, weather)
}

// A turning wind counts at its lower speeds too, and a passing wind at just its own.
spec fn transition_rules_out(
  berth: Berth,
  layout: Layout,
  start: Wind,
  end: Wind,
  weather: Wind,
) -> Bool {
  any turning in transition.turning_winds(start, end) {
    rise_rules_out(berth, layout, turning, weather)
  }
    or any passing in transition.passing_winds(start, end) {
      Span { lowest_kt: passing.mean_kt, weather: passing }.rules_out(berth, layout, weather)
    }
}

// Each row's own mean and gust are safe from every other bearing of the turn between them.
spec fn is_safe_through(berth: Berth, layout: Layout, start: Wind, end: Wind) -> Bool {
  if start.from_deg == end.from_deg { return true }

  is_safe(berth, layout, Wind { ..start, from_deg: end.from_deg })
    and is_safe(berth, layout, Wind { ..end, from_deg: start.from_deg })
    and every from_deg in transition.bearings_between(start.from_deg, end.from_deg) {
      is_safe(berth, layout, Wind { ..start, from_deg })
        and is_safe(berth, layout, Wind { ..end, from_deg })
    }
}

// Each mean between the rows' is safe from both of their bearings, and from those of the turn.
spec fn is_safe_while_passing(berth: Berth, layout: Layout, start: Wind, end: Wind) -> Bool {
  every knots in min(start.mean_kt, end.mean_kt) + 1..max(start.mean_kt, end.mean_kt) {
    every from_deg in transition.whole_turn(start, end) {
      rides_out(berth, layout, transition.passing_wind(start, end, from_deg, knots), knots)
    }
  }
}

// Nothing fails at any of the tried wind's speeds that's gentler than this one, from its bearing.
spec fn holds_where_gentler(berth: Berth, layout: Layout, tried: Wind, weather: Wind) -> Bool {
  apart_deg = (tried.from_deg - weather.from_deg).abs()
  every knots in 0..=min(tried.mean_kt, weather.mean_kt) {
    if (apart_deg == 0.0 or apart_deg == 360.0)
        and F64(knots) * (tried.gust_factor - 1.0)
          <= F64(weather.mean_kt) * (weather.gust_factor - 1.0) {
      rides_out(berth, layout, tried, knots)
    }
  }
}

// More failures never open a row. A load only adds failures, so nor does adding or lowering one.
pub proof fn stricter_opens_no_row(berth: Berth, lenient: Layout, strict: Layout, rows: [Wind]) {
  require every weather: Wind {
    every knots in 0..=wind.max_knots {
      if rides_out(berth, strict, weather, knots) { rides_out(berth, lenient, weather, knots) }
    }
  }

  claim if verdicts(berth, lenient, rows) returns before
      and verdicts(berth, strict, rows) returns after {
    every i, verdict in after {
      if verdict is :open { before[i] is :open }
    }
  }

  prove every span: Span {
    every weather: Wind {
      if span.rules_out(berth, lenient, weather) { span.rules_out(berth, strict, weather) }
    }
  } by {
    stricter_rules_out_more(berth, lenient, strict, span)
  }

  prove every weather: Wind {
    if counts_as_failing(berth, lenient, rows, weather) {
      counts_as_failing(berth, strict, rows, weather)
    }
  }
}

proof fn stricter_rules_out_more(berth: Berth, lenient: Layout, strict: Layout, span: Span) {
  require every knots in 0..=wind.max_knots {
    if rides_out(berth, strict, span.weather, knots) {
      rides_out(berth, lenient, span.weather, knots)
    }
  }

  claim every weather: Wind {
    if span.rules_out(berth, lenient, weather) { span.rules_out(berth, strict, weather) }
  }
}

proof fn spans_cover_transition(
  berth: Berth,
  layout: Layout,
  start: Wind,
  end: Wind,
  weather: Wind,
) {
  claim if spans_between(start, end) returns spans {
    (any span in spans { span.rules_out(berth, layout, weather) })
      == transition_rules_out(berth, layout, start, end, weather)
  }
}

proof fn own_failure_counts(berth: Berth, layout: Layout, weather: Wind) {
  claim is_safe(berth, layout, weather) or rise_rules_out(berth, layout, weather, weather)
}

proof fn own_speed_counts(berth: Berth, layout: Layout, weather: Wind) {
  claim rides_out(berth, layout, weather, weather.mean_kt)
    or Span { lowest_kt: weather.mean_kt, weather }.rules_out(berth, layout, weather)

  prove weather.is_gentler_than(weather)
}

proof fn open_turn_is_safe(berth: Berth, layout: Layout, rows: [Wind], i: Int) {
  require 0 <= i < rows.size - 1, is_safe_until_next(berth, layout, rows, i)
  claim if transition.turning_winds(rows[i], rows[i + 1]) returns _ {
    is_safe_through(berth, layout, rows[i], rows[i + 1])
  }

  own_failure_counts(berth, layout, rows[i])
  own_failure_counts(berth, layout, rows[i + 1])
  prove is_safe(berth, layout, rows[i]) and is_safe(berth, layout, rows[i + 1])
  prove every each in transition.turning_winds(rows[i], rows[i + 1]) {
    is_safe(berth, layout, each)
  } by {
    own_failure_counts(berth, layout, each)
    prove not transition_rules_out(berth, layout, rows[i], rows[i + 1], each)
  }
}

proof fn none_gentler_fails(berth: Berth, layout: Layout, rows: [Wind], weather: Wind) {
  claim every other in rows {
    holds_where_gentler(berth, layout, other, weather)
      or rise_rules_out(berth, layout, other, weather)
  }
}
