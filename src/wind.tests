import ./samples { small_ship }

// The bow points north, and the quay is to the east.
const north = Orientation { heading_deg: 0.0, quay_side: :starboard }
const easterly = Wind { from_deg: 90.0, mean_kt: 30, gust_factor: 1.5 }

// The wind off the quay, in knots, for ten minutes after it has built up.
fn ten_minutes(wind: Wind, seed: Int) -> List<F64> {
  var air = Air.new(wind, north, seed), speeds = List<F64>()
  for second in 0..build_up_s + 600 {
    air.next_second()
    if second >= build_up_s { speeds.push(air.velocity().y / 0.514444) }
  }

  speeds
}

test "a wind from the quay's side blows the ship off, whichever way she lies" {
  south = Orientation { heading_deg: 180.0, quay_side: :port }
  expect north.downwind(90.0).y.is_near(1.0, 1e-12)
  expect south.downwind(90.0).y.is_near(1.0, 1e-12)
  expect north.downwind(0.0).x.is_near(-1.0, 1e-12)
  expect south.downwind(0.0).x.is_near(1.0, 1e-12)
}

test "a seed repeats its gusts, and another seed has others" {
  expect ten_minutes(easterly, 1) == ten_minutes(easterly, 1)
  expect ten_minutes(easterly, 1) != ten_minutes(easterly, 2)
}

test "over many seeds, the mean and the peak are those that were asked for" {
  var means = 0.0, peaks = 0.0
  for seed in 0..200 {
    speeds = ten_minutes(easterly, seed)
    means += speeds.sum() / 600.0
    peaks += speeds.max() else panic("there are 600")
  }

  expect (means / 200.0).is_near(30.0, 0.3)
  expect (peaks / 200.0).is_near(45.0, 1.0)
}

test "the wind starts calm, and a gust factor of 1 makes it steady" {
  expect Air.new(easterly, north, 1).velocity().length() == 0.0
  expect ten_minutes(Wind { ..easterly, gust_factor: 1.0 }, 1).all(kt => kt.is_near(30.0, 1e-3))
}

test "a wind on the beam or the bow gives the textbook drag" {
  // At 20 m/s the pressure is 0.245 kPa.
  beam = load_on(Ship { ..small_ship, side_area_centre_m: -10.0 }, vec2(0.0, 20.0))
  expect beam.surge == 0.0 and beam.sway.is_near(490.0, 1e-9) and beam.yaw.is_near(-4900.0, 1e-9)
  expect load_on(small_ship, vec2(-20.0, 0.0)).surge.is_near(-78.4, 1e-9)
}

test "a slanting wind pushes the windward end hardest" {
  expect load_on(small_ship, vec2(-10.0, 10.0)).yaw > 0.0
  expect load_on(small_ship, vec2(10.0, 10.0)).yaw < 0.0
}
