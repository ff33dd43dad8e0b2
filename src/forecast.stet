// A forecast: a CSV file of winds, in order of time.
import csv
import time
import ./berth { GustFactor, Mistake }
import ./wind { Bearing, Knots, Wind, max_knots }

// A wind that turns between two rows is tried at least this often along the way.
const turn_step_deg = 15.0

// Rounding can put opposite bearings, such as 179.9 and 359.9, a hair more than 180 apart.
const half_turn_deg = 180.0 + 1e-9

// What's worked out between two rows is rounded to this many places, so that a wind is the same to
// the last bit however it's reached, and isn't run again.
const places = 10

type Speed = F64 where 0.0 <= it <= F64(max_knots), "must be from 0 to 200 knots"

data Row { time: Text, from_deg: Bearing, wind_kt: Speed, gust_kt: Speed? }
Row is csv.Csv

// The time is kept as it was written, so that reports are in the forecast's own zone.
pub data Entry { time: Text, weather: Wind }

// A row with no gust speed gets the usual gust factor.
pub fn parse(text: Str, usual_gust_factor: GustFactor) -> List<Entry> {
  rows = csv.decode<Row>(text, ',', csv.RecordOptions { trim_cells: true }) catch e {
    fail Mistake { message: "{e}" }
  }

  if rows.is_empty() { fail Mistake { message: "the forecast has no rows" } }
  check_times(rows)
  rows.map(row => Entry { time: row.time, weather: row.weather(usual_gust_factor) })
}

fn check_times(rows: [Row]) {
  var latest: Moment? = none
  for row in rows {
    moment =
      time.parse(row.time) else fail row.mistake("write the time like 2027-01-08T14:00:00+01:00")
    if latest is some(before) and moment <= before {
      fail row.mistake("it isn't later than the row above")
    }

    latest = moment
  }
}

fn Row.weather(self, usual_gust_factor: GustFactor) -> Wind {
  // The wind that's tried is never gentler than the row's.
  claim if succeeds {
    result.from_deg == @from_deg and F64(result.mean_kt) >= @wind_kt
  }

  claim if succeeds and @gust_kt is some(gust_kt) { result.gust_kt() >= gust_kt - 1e-9 }
  claim if succeeds and @gust_kt is none { result.gust_factor == usual_gust_factor }

  gust_kt = @gust_kt else return Wind {
    from_deg: @from_deg,
    mean_kt: rounded_up(@wind_kt),
    gust_factor: usual_gust_factor,
  }

  if gust_kt < @wind_kt { fail @mistake("gust_kt is below wind_kt") }
  gusting(@from_deg, @wind_kt, gust_kt)
}

fn Row.mistake(self, reason: Str) -> Mistake {
  Mistake { message: "the row for \"{@time}\": {reason}" }
}

// The gusts stay as far above the mean after it's rounded up. Gusts out of a calm get a mean of a
// knot, since no gust factor could describe them.
fn gusting(from_deg: Bearing, wind_kt: F64, gust_kt: F64) -> Wind {
  claim result.from_deg == from_deg
  claim if 0.0 <= wind_kt <= gust_kt <= 200.0 {
    F64(result.mean_kt) >= wind_kt and result.gust_kt() >= gust_kt - 1e-9
  }

  if gust_kt == 0.0 { return Wind { from_deg, mean_kt: 0, gust_factor: 1.0 } }

  mean_kt = max(rounded_up(wind_kt), 1)
  Wind { from_deg, mean_kt, gust_factor: (F64(mean_kt) + (gust_kt - wind_kt)) / F64(mean_kt) }
}

fn rounded_up(knots: F64) -> Int {
  claim 0 <= result <= max_knots and F64(result) >= knots

  knots.ceil().to_int(0, max_knots) else panic("speeds are checked as they're read")
}

// Nobody knows whether the wind will turn before its speed changes or after, so between two rows,
// each one's may come from any other bearing of the turn.
pub fn turning_winds(start: Wind, end: Wind) -> List<Wind> {
  if start.from_deg == end.from_deg { return [] }

  between = bearings_between(start.from_deg, end.from_deg)
  (between + [end.from_deg]).map(from_deg => Wind { ..start, from_deg })
    + ([start.from_deg] + between).map(from_deg => Wind { ..end, from_deg })
}

// Each whole knot that's strictly between two rows' means, from every bearing of the turn.
pub fn passing_winds(start: Wind, end: Wind) -> List<Wind> {
  claim every knots in min(start.mean_kt, end.mean_kt) + 1..max(start.mean_kt, end.mean_kt) {
    every from_deg in whole_turn(start, end) {
      on_the_way(start, end, from_deg, knots) returns _
        and any each in result { identical(each, on_the_way(start, end, from_deg, knots)) }
    }
  }

  bearings = whole_turn(start, end)
  var winds = List<Wind>()
  for mean_kt in min(start.mean_kt, end.mean_kt) + 1..max(start.mean_kt, end.mean_kt) {
    winds += bearings.map(from_deg => on_the_way(start, end, from_deg, mean_kt))
  }

  winds
}

// Both rows' bearings, and those that are tried between them.
pub fn whole_turn(start: Wind, end: Wind) -> List<Bearing> {
  claim result.has(start.from_deg) and result.has(end.from_deg)
  claim every from_deg in bearings_between(start.from_deg, end.from_deg) { result.has(from_deg) }

  [start.from_deg] + bearings_between(start.from_deg, end.from_deg) + [end.from_deg]
}

// The wind as it passes this mean, whose gust is the same share of the way between the two rows'.
pub fn on_the_way(start: Wind, end: Wind, from_deg: Bearing, mean_kt: Knots) -> Wind {
  require min(start.mean_kt, end.mean_kt) < mean_kt < max(start.mean_kt, end.mean_kt)
  claim result.from_deg == from_deg and result.mean_kt == mean_kt

  gust_kt = (
    start.gust_kt() * F64(end.mean_kt - mean_kt) + end.gust_kt() * F64(mean_kt - start.mean_kt)
  ) / F64(end.mean_kt - start.mean_kt)

  // Rows with one gust factor pass through just the stronger one's lower speeds.
  stronger = if start.mean_kt > end.mean_kt { start } else { end }
  lower = Wind { ..stronger, from_deg, mean_kt }
  if lower.gust_kt().is_near(gust_kt, 1e-10) { return lower }

  Wind { from_deg, mean_kt, gust_factor: gust_kt.round_to(places) / F64(mean_kt) }
}

// The bearings that are passed through in turning from one to the other by the shorter way, or by
// either way if they're opposite.
pub fn bearings_between(start_deg: Bearing, end_deg: Bearing) -> List<Bearing> {
  clockwise_deg = (end_deg - start_deg).floor_mod(360.0)
  var bearings = List<Bearing>()
  for turn_deg in [clockwise_deg, clockwise_deg - 360.0] {
    if turn_deg.abs() > half_turn_deg { continue }

    steps =
      (min(turn_deg.abs(), 180.0) / turn_step_deg).ceil().to_int() else panic("bearings are finite")
    for step in 1..steps {
      share = F64(step) / F64(steps)
      bearings.push((start_deg + turn_deg * share).floor_mod(360.0).round_to(places))
    }
  }

  bearings
}
