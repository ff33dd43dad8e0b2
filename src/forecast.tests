const header = "time,from_deg,wind_kt,gust_kt\n"

// The wind of a row that's written as "from_deg,wind_kt,gust_kt".
pub fn wind_in(cells: Str) -> Wind {
  parse("{header}2027-01-08T12:00:00Z,{cells}", 1.4)[0].weather
}

fn mistake_in(rows: Str) -> Text {
  _ = parse("{header}{rows}", 1.4) catch e { return e.message }
  "nothing"
}

test "a row's wind is never made gentler than it's written" {
  expect wind_in("90,20,30") == Wind { from_deg: 90.0, mean_kt: 20, gust_factor: 1.5 }
  expect wind_in("90, 19.25, 29.25") == wind_in("90,20,30")
  expect wind_in("90,20,") == wind_in("90,20,28")
  expect wind_in("90,0,30") == wind_in("90,1,31")
  expect wind_in("90,0,0").mean_kt == 0
}

// A gust factor can't hold most of these exactly.
test "one row's wind is gentler than another's just when their written speeds say so" {
  for mean_kt in 1..=60 {
    for tenths in 0..=300 by 7 {
      weather = wind_in("90,{mean_kt},{F64(10 * mean_kt + tenths) / 10.0}")
      for other_kt in max(mean_kt - 1, 1)..=mean_kt + 2 {
        for other_tenths in max(tenths - 1, 0)..=tenths + 1 {
          other = wind_in("90,{other_kt},{F64(10 * other_kt + other_tenths) / 10.0}")
          expect weather.is_gentler_than(other) == (mean_kt <= other_kt and tenths <= other_tenths)
        }
      }
    }
  }
}

test "times are compared across a change of the clocks" {
  expect mistake_in("2027-10-31T02:30:00+02:00,0,5,\n2027-10-31T02:00:00+01:00,0,5,") == "nothing"
}

test "a forecast that makes no sense is refused" {
  noon = "2027-01-08T12:00:00Z"
  expect mistake_in("") == "the forecast has no rows"
  expect mistake_in("noon,0,5,")
    == `the row for "noon": write the time like 2027-01-08T14:00:00+01:00`
  expect mistake_in("{noon},0,5,\n{noon},0,5,").ends_with("it isn't later than the row above")
  expect mistake_in("{noon},0,20,10").ends_with("gust_kt is below wind_kt")
  expect mistake_in("{noon},0,{each("201", "-1", "NaN", "")},").contains("wind_kt")
  expect mistake_in("{noon},361,5,").contains("from_deg")
}
