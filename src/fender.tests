import ./samples { plain_fender, small_ship }

fn pressed_in(metres: F64) -> Pose { Pose.new(vec2(0.0, -metres), 0.0) }

test "a fender pushes the hull off, and lets go when it leaves" {
  var fender = Fender.new("a", plain_fender, 30.0)
  expect fender.push(small_ship, pressed_in(0.5)) == Motions { sway: 500.0, yaw: 15_000.0 }
  expect fender.push(small_ship, pressed_in(each(0.0, -0.5))) == Motions {}
  expect fender.peak_pct() == 50.0 and not fender.has_bottomed_out()
}

test "a fender that bottoms out still pushes" {
  var fender = Fender.new("a", plain_fender, 0.0)
  expect fender.push(small_ship, pressed_in(1.25)).sway == 1250.0
  expect fender.push(small_ship, pressed_in(0.5)).sway == 500.0
  expect fender.has_bottomed_out()
}

test "turning the bow out presses only the after fender" {
  var forward = Fender.new("a", plain_fender, 30.0), aft = Fender.new("b", plain_fender, -30.0)
  pose = Pose.new(vec2(0.0, 0.0), 0.01)
  expect forward.push(small_ship, pose) == Motions {}
  expect aft.push(small_ship, pose).sway.is_near(300.0, 1.0)
}

test "a fender beside the bow's curve, or beyond the ship, isn't touched" {
  var fender = Fender.new("a", plain_fender, each(45.0, -60.0))
  expect fender.push(small_ship, pressed_in(0.9)) == Motions {}
}
