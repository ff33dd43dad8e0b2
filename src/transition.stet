// The winds that are tried between two rows of a forecast.
//
// A turning wind is one row's own, from another bearing of the turn. A passing wind has a mean that
// lies between the two rows'.
import ./sharing { shared_bearing, shared_wind }
import ./wind { Bearing, Knots, Wind }

// A wind that turns between two rows is tried at least this often along the way.
const turn_step_deg = 15.0

// Rounding can put opposite bearings, such as 179.9 and 359.9, a hair more than 180 apart.
const half_turn_deg = 180.0 + 1e-9

// Nobody knows whether the wind will turn before its speed changes or after, so between two rows,
// each one's may come from any other bearing of the turn.
pub fn turning_winds(start: Wind, end: Wind) -> List<Wind> {
  if start.from_deg == end.from_deg { return [] }

  bearings = whole_turn(start, end)
  bearings[1..].map(from_deg => Wind { ..start, from_deg })
    + bearings[..bearings.size - 1].map(from_deg => Wind { ..end, from_deg })
}

// Each whole knot that's strictly between two rows' means, from every bearing of the turn.
pub fn passing_winds(start: Wind, end: Wind) -> List<Wind> {
  claim every knots in min(start.mean_kt, end.mean_kt) + 1..max(start.mean_kt, end.mean_kt) {
    every from_deg in whole_turn(start, end) {
      passing_wind(start, end, from_deg, knots) returns _
        and any each in result { identical(each, passing_wind(start, end, from_deg, knots)) }
    }
  }

  bearings = whole_turn(start, end)
  var winds = List<Wind>()
  for mean_kt in min(start.mean_kt, end.mean_kt) + 1..max(start.mean_kt, end.mean_kt) {
    winds += bearings.map(from_deg => passing_wind(start, end, from_deg, mean_kt))
  }

  winds
}

// The first row's bearing, then those that are tried between the rows, and then the second's.
pub fn whole_turn(start: Wind, end: Wind) -> List<Bearing> {
  claim result.has(start.from_deg) and result.has(end.from_deg)
  claim every from_deg in bearings_between(start.from_deg, end.from_deg) { result.has(from_deg) }

  [start.from_deg] + bearings_between(start.from_deg, end.from_deg) + [end.from_deg]
}

// The wind as it passes this mean, whose gust is the same share of the way between the two rows'.
pub fn passing_wind(start: Wind, end: Wind, from_deg: Bearing, mean_kt: Knots) -> Wind {
  require min(start.mean_kt, end.mean_kt) < mean_kt < max(start.mean_kt, end.mean_kt)
  claim result.from_deg == from_deg and result.mean_kt == mean_kt

  gust_kt = (
    start.gust_kt() * F64(end.mean_kt - mean_kt) + end.gust_kt() * F64(mean_kt - start.mean_kt)
  ) / F64(end.mean_kt - start.mean_kt)

  // Rows with one gust factor pass through just the stronger one's lower speeds.
  stronger = if start.mean_kt > end.mean_kt { start } else { end }
  shared_wind(Wind { ..stronger, from_deg, mean_kt }, gust_kt)
}

// The bearings that are passed through in turning from one to the other by the shorter way, or by
// either way if they're opposite.
pub fn bearings_between(start_deg: Bearing, end_deg: Bearing) -> List<Bearing> {
  clockwise_deg = (end_deg - start_deg).floor_mod(360.0)
  var bearings = List<Bearing>()
  for turn_deg in [clockwise_deg, clockwise_deg - 360.0] {
    if turn_deg.abs() > half_turn_deg { continue }

    steps =
      (min(turn_deg.abs(), 180.0) / turn_step_deg).ceil().to_int() else panic("bearings are finite")
    for step in 1..steps {
      share = F64(step) / F64(steps)
      bearings.push(shared_bearing((start_deg + turn_deg * share).floor_mod(360.0)))
    }
  }

  bearings
}
