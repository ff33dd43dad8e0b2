const header = "time,from_deg,wind_kt,gust_kt\n"

fn wind_in(cells: Str) -> Wind {
  parse("{header}2027-01-08T12:00:00Z,{cells}", 1.4)[0].weather
}

fn mistake_in(rows: Str) -> Text {
  _ = parse("{header}{rows}", 1.4) catch e { return e.message }
  "nothing"
}

test "a row's wind is never made gentler than it's written" {
  expect wind_in("90,20,30") == Wind { from_deg: 90.0, mean_kt: 20, gust_factor: 1.5 }
  expect wind_in("90, 19.25, 29.25") == wind_in("90,20,30")
  expect wind_in("90,20,") == wind_in("90,20,28")
  expect wind_in("90,0,30") == wind_in("90,1,31")
  expect wind_in("90,0,0").mean_kt == 0
}

test "times are compared across a change of the clocks" {
  expect mistake_in("2027-10-31T02:30:00+02:00,0,5,\n2027-10-31T02:00:00+01:00,0,5,") == "nothing"
}

test "a forecast that makes no sense is refused" {
  noon = "2027-01-08T12:00:00Z"
  expect mistake_in("") == "the forecast has no rows"
  expect mistake_in("noon,0,5,")
    == `the row for "noon": write the time like 2027-01-08T14:00:00+01:00`
  expect mistake_in("{noon},0,5,\n{noon},0,5,").ends_with("it isn't later than the row above")
  expect mistake_in("{noon},0,20,10").ends_with("gust_kt is below wind_kt")
  expect mistake_in("{noon},0,{each("201", "-1", "NaN", "")},").contains("wind_kt")
  expect mistake_in("{noon},361,5,").contains("from_deg")
}

fn bearings_between(start: Int, end: Int) -> List<F64> {
  winds_between(wind_in("{start},20,"), wind_in("{end},20,")).map(each => each.from_deg.round())
}

test "a wind turns the shorter way, or both ways if neither is shorter" {
  expect bearings_between(0, each(0, 15, 345, 360)).is_empty()
  expect bearings_between(340, 25) == [355.0, 10.0]
  expect bearings_between(25, 340) == [10.0, 355.0]
  expect bearings_between(0, 180).has(each(90.0, 270.0))
}

test "a wind's speed changes evenly as it turns" {
  expect winds_between(wind_in("0,10,20"), wind_in("30,20,40")) == [wind_in("15,15,30")]
}
