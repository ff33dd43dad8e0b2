import ./forecast { wind_in }

test "a wind turns the shorter way, or both ways if neither is shorter" {
  expect bearings_between(0.0, each(0.0, 15.0, 345.0, 360.0)).is_empty()
  expect bearings_between(340.0, 25.0) == [355.0, 10.0]
  expect bearings_between(25.0, 340.0) == [10.0, 355.0]
  expect bearings_between(0.0, 180.0).has(each(90.0, 270.0))
}

// Some of these, such as 179.9 and 359.9, aren't quite 180 apart in floating point.
test "any two opposite bearings are tried both ways" {
  for tenths in 0..3600 {
    expect bearings_between(F64(tenths) / 10.0, F64((tenths + 1800) % 3600) / 10.0).size == 22
  }
}

test "a bearing in a turn is the same as a row's that's written for it, and no other's" {
  for tenths in 0..3600 {
    start = Wind { from_deg: F64(tenths) / 10.0, mean_kt: 20, gust_factor: 1.4 }
    halfway = turning_winds(start, Wind { ..start, from_deg: F64((tenths + 298) % 3600) / 10.0 })[0]
    for offset in 148..=150 {
      row = Wind { ..start, from_deg: F64((tenths + offset) % 3600) / 10.0 }
      expect row.is_gentler_than(halfway) == (offset == 149)
    }
  }
}

type Tenths = Int where 0 <= it <= 3600

fn degrees_apart(a: F64, b: F64) -> F64 { min((a - b).abs(), 360.0 - (a - b).abs()) }

test "a turn keeps to the shorter way, and leaves no gap of over 15°" (
  start_tenths: Tenths,
  end_tenths: Tenths,
) {
  (start_deg, end_deg) = (F64(start_tenths) / 10.0, F64(end_tenths) / 10.0)
  turn_deg = degrees_apart(start_deg, end_deg)
  bearings = bearings_between(start_deg, end_deg)

  for each in bearings {
    expect (degrees_apart(start_deg, each) + degrees_apart(each, end_deg)).is_near(turn_deg, 1e-6)
  }

  for degrees in List.filled_by(360, whole => F64(whole)) {
    by_way_of = degrees_apart(start_deg, degrees) + degrees_apart(degrees, end_deg)
    if by_way_of.is_near(turn_deg, 1e-6) {
      expect (bearings + [start_deg, end_deg]).any(each => degrees_apart(each, degrees) <= 7.500001)
    }
  }
}

test "each row's own mean and gust are tried from every other bearing of a turn" {
  expect turning_winds(wind_in("0,10,20"), wind_in("30,20,30"))
    == ["15,10,20", "30,10,20", "0,20,30", "15,20,30"].map(cells => wind_in(cells))
  expect turning_winds(wind_in("0,10,20"), wind_in("1,20,30"))
    == [wind_in("1,10,20"), wind_in("0,20,30")]
  expect turning_winds(wind_in("0,10,20"), wind_in("0,20,30")).is_empty()
}

test "each mean that's strictly between two rows' is tried from every bearing of the turn" {
  expect passing_winds(wind_in("0,13,20"), wind_in("30,10,26"))
    == ["0,11,24", "15,11,24", "30,11,24", "0,12,22", "15,12,22", "30,12,22"].map(
      cells => wind_in(cells)
    )
  expect passing_winds(wind_in("0,9.5,20"), wind_in(each("30,11,20", "30,10,30", "30,9,9")))
    .is_empty()
}

test "a passing wind's gust is the same share of the way as its mean" {
  (low, high) = (wind_in("0,10,20"), wind_in("30,20,25"))
  (start, end) = each((low, high), (high, low))
  expect passing_wind(start, end, 15.0, 12) == wind_in("15,12,21")
  expect passing_wind(wind_in("0,0,"), high, 0.0, 4) == wind_in("0,4,5")
}

// A wind that differed in its last bit would be run all over again.
test "a wind between two rows is exactly the same, however it's reached" {
  for low_kt in 0..40 {
    for high_kt in low_kt + 2..=40 {
      for weather in passing_winds(wind_in("0,{low_kt},"), wind_in("0,{high_kt},")) {
        expect weather == wind_in("0,{weather.mean_kt},")
      }

      if low_kt == 0 { continue }
      for weather in passing_winds(wind_in("0,{high_kt},45.3"), wind_in("0,{low_kt},45.3")) {
        expect weather == wind_in("0,{weather.mean_kt},45.3")
      }
    }
  }

  for turn_deg in 1..180 {
    (start_deg, end_deg) = (310.0, F64((310 + turn_deg) % 360))
    expect bearings_between(start_deg, end_deg) == bearings_between(end_deg, start_deg).reversed()
  }
}

type SpeedTenths = Int where 0 <= it <= 2000

test "any two rows have a wind at each mean between theirs, with its gust in line with theirs" (
  speeds: [[SpeedTenths; 2]; 2],
) {
  rows = speeds
    .map(pair => pair.sorted().map(tenths => F64(tenths) / 10.0))
    .map(pair => wind_in("0,{pair[0]},{pair[1]}"))
  (start, end) = (rows[0], rows[1])
  for mean_kt in min(start.mean_kt, end.mean_kt) + 1..max(start.mean_kt, end.mean_kt) {
    share = F64(mean_kt - start.mean_kt) / F64(end.mean_kt - start.mean_kt)
    expect passing_wind(start, end, 0.0, mean_kt)
      .gust_kt()
      .is_near(start.gust_kt() + share * (end.gust_kt() - start.gust_kt()), 1e-9)
  }
}
