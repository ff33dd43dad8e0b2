import math { pi }
import ./samples { small_ship }

fn after_pushing(load: Motions, steps: Int, seconds: F64) -> Body {
  var body = Body {}
  for _ in 0..steps { body.advance(small_ship, load, seconds) }
  body
}

test "a load accelerates the ship and the water that moves with her" {
  // From rest, she covers half her acceleration times the time squared.
  pose = after_pushing(Motions { surge: 110.0, sway: 200.0, yaw: 1250.0 }, 2, 0.0005).pose
  expect pose.centre.x.is_near(5e-9, 5e-13)
  expect pose.centre.y.is_near(5e-9, 5e-13)
  expect pose.turn.is_near(5e-11, 5e-15)
}

test "a drifting ship reaches the speed at which the water balances the load" {
  // At 1 m/s, damping takes 20,000 / 100 kN, and drag takes 0.5 * 1.025 * 100 * 5 kN.
  body = after_pushing(Motions { sway: 200.0 + 256.25 }, 5000, 0.1)
  expect body.velocity.sway.is_near(1.0, 1e-6)
}

test "a push on the bow turns it away from the quay, and the stern toward it" {
  pose = after_pushing(load_at(vec2(50.0, 0.0), vec2(0.0, 100.0)), 10, 0.1).pose
  expect pose.displacement_of(vec2(50.0, 0.0)).y > 0.0
  expect pose.displacement_of(vec2(-50.0, 0.0)).y < 0.0
}

test "a point of the berth is seen in the ship's own axes" {
  seen = Pose.new(vec2(1.0, 2.0), pi / 2.0).seen_from_ship(vec2(0.0, 5.0))
  expect seen.x.is_near(3.0, 1e-12) and seen.y.is_near(1.0, 1e-12)
}

test "the hull narrows from its flat side to its ends" {
  expect small_ship.half_width_at(each(0.0, 40.0, -40.0)) == 10.0
  expect small_ship.half_width_at(-45.0) == 7.5
  expect small_ship.half_width_at(50.0) == 0.0
  expect small_ship.half_width_at(51.0) is none
}
