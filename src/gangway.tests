import ./samples { midship_gangway, small_ship }

fn after_moving(x_m: F64, pose: Pose, at_rest: Pose = Pose.on_marks()) -> (Bool, Bool) {
  var gangway = Gangway.new("a", GangwayPlan { ..midship_gangway, x_m })
  gangway.follow(small_ship, at_rest, pose)
  gangway.follow(small_ship, at_rest, at_rest)  // Coming back undoes nothing.
  (gangway.must_close(), gangway.has_fallen())
}

test "a gangway closes and then falls as the ship slides either way" {
  sign = each(1.0, -1.0)
  expect after_moving(0.0, Pose.new(vec2(1.0, 0.5) * sign, 0.0)) == (false, false)
  expect after_moving(0.0, Pose.new(vec2(1.1, 0.0) * sign, 0.0)) == (true, false)
  expect after_moving(0.0, Pose.new(vec2(0.0, 0.6) * sign, 0.0)) == (true, false)
  expect after_moving(0.0, Pose.new(vec2(1.6, 0.0) * sign, 0.0)) == (true, true)
  expect after_moving(0.0, Pose.new(vec2(0.0, 1.6) * sign, 0.0)) == (true, true)
}

test "a turn closes a gangway near the bow before one amidships" {
  turned = Pose.new(vec2(0.0, 0.0), 0.02)
  expect after_moving(0.0, turned) == (false, false)
  expect after_moving(30.0, turned) == (true, false)
}

test "a door is measured from where it lay at rest, along and across" {
  at_rest = Pose.new(vec2(2.0, -2.0), 0.02)
  expect after_moving(30.0, at_rest, at_rest) == (false, false)
  expect after_moving(30.0, Pose.new(vec2(2.9, -1.6), 0.02), at_rest) == (false, false)
  expect after_moving(30.0, Pose.new(vec2(0.9, -2.0), 0.02), at_rest) == (true, false)
  expect after_moving(30.0, Pose.new(vec2(2.0, -2.0), 0.0), at_rest) == (true, false)
  expect after_moving(30.0, Pose.on_marks(), at_rest) == (true, true)
}

test "a position that isn't a number closes a gangway" {
  expect after_moving(0.0, Pose.new(vec2(0.0, F64.nan()), 0.0)) == (true, true)
}
