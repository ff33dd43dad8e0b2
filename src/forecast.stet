// A forecast: a CSV file of winds, in order of time.
import csv
import time
import ./berth { GustFactor, Mistake }
import ./wind { Bearing, Knots, Wind, max_knots }

type Speed = F64 where 0.0 <= it <= F64(max_knots), "must be from 0 to 200 knots"

data Row { time: Text, from_deg: Bearing, wind_kt: Speed, gust_kt: Speed? }
Row is csv.Csv

// The time is kept as it was written, so that reports are in the forecast's own zone.
pub data Entry { time: Text, weather: Wind }

// A row with no gust speed gets the usual gust factor.
pub fn parse(text: Str, usual_gust_factor: GustFactor) -> List<Entry> {
  rows = csv.decode<Row>(text, ',', csv.RecordOptions { trim_cells: true }) catch e {
    fail Mistake { message: "{e}" }
  }

  if rows.is_empty() { fail Mistake { message: "the forecast has no rows" } }
  check_times(rows)
  rows.map(row => Entry { time: row.time, weather: row.weather(usual_gust_factor) })
}

fn check_times(rows: [Row]) {
  var latest: Moment? = none
  for row in rows {
    moment =
      time.parse(row.time) else fail row.mistake("write the time like 2027-01-08T14:00:00+01:00")
    if latest is some(before) and moment <= before {
      fail row.mistake("it isn't later than the row above")
    }

    latest = moment
  }
}

fn Row.weather(self, usual_gust_factor: GustFactor) -> Wind {
  // The wind that's tried is never gentler than the row's.
  claim if succeeds {
    result.from_deg == @from_deg and F64(result.mean_kt) >= @wind_kt
  }

  claim if succeeds and @gust_kt is some(gust_kt) { result.gust_kt() >= gust_kt - 1e-9 }
  claim if succeeds and @gust_kt is none { result.gust_factor == usual_gust_factor }

  gust_kt = @gust_kt else return Wind {
    from_deg: @from_deg,
    mean_kt: rounded_up(@wind_kt),
    gust_factor: usual_gust_factor,
  }

  if gust_kt < @wind_kt { fail @mistake("gust_kt is below wind_kt") }
  gusting(@from_deg, @wind_kt, gust_kt)
}

fn Row.mistake(self, reason: Str) -> Mistake {
  Mistake { message: "the row for \"{@time}\": {reason}" }
}

// The gusts stay as far above the mean after it's rounded up. Gusts out of a calm get a mean of a
// knot, since no gust factor could describe them.
fn gusting(from_deg: Bearing, wind_kt: F64, gust_kt: F64) -> Wind {
  claim result.from_deg == from_deg
  claim if 0.0 <= wind_kt <= gust_kt <= 200.0 {
    F64(result.mean_kt) >= wind_kt and result.gust_kt() >= gust_kt - 1e-9
  }

  if gust_kt == 0.0 { return Wind { from_deg, mean_kt: 0, gust_factor: 1.0 } }

  mean_kt = max(rounded_up(wind_kt), 1)
  Wind { from_deg, mean_kt, gust_factor: (F64(mean_kt) + (gust_kt - wind_kt)) / F64(mean_kt) }
}

fn rounded_up(knots: F64) -> Int {
  claim 0 <= result <= max_knots and F64(result) >= knots

  knots.ceil().to_int(0, max_knots) else panic("speeds are checked as they're read")
}
