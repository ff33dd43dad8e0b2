import ./samples { plain_rope }

// Twenty metres long, square to the quay, and 30 m ahead of the ship's centre.
const breast = Lead { fairlead: vec2(30.0, -10.0), bollard: vec2(30.0, -30.0) }

fn off_quay(metres: F64) -> Pose { Pose.new(vec2(0.0, metres), 0.0) }

test "a line holds its pretension when the ship is on her marks" {
  var line = Line.new("a", plain_rope, breast, 150.0)
  expect line.pull(Pose.on_marks()).sway.is_near(-150.0, 1e-9)
}

test "a stretched line pulls the ship back, and turns her" {
  var line = Line.new("a", plain_rope, breast, 0.0)
  load = line.pull(off_quay(1.0))
  expect load.surge == 0.0 and load.sway.is_near(-500.0, 1e-9) and load.yaw.is_near(-15_000.0, 1e-6)
  expect line.peak_pct().is_near(50.0, 1e-9)
  expect line.max_kn_per_m() == 500.0
}

test "a slack line does nothing, and pulls again once it's taut" {
  var line = Line.new("a", plain_rope, breast, 100.0)
  expect line.pull(off_quay(-1.0)) == Motions {}
  expect line.pull(off_quay(0.5)).sway < 0.0
}

test "a steep line loses the upright part of its tension" {
  var line = Line.new("a", plain_rope, Lead { ..breast, rise_m: 15.0 }, 100.0)
  expect line.pull(Pose.on_marks()).sway.is_near(-80.0, 1e-9)
}

test "rope on deck makes a line softer" {
  var line = Line.new("a", plain_rope, Lead { ..breast, on_deck_m: 20.0 }, 0.0)
  expect line.pull(off_quay(1.0)).sway.is_near(-250.0, 1e-9)
}

test "a line that has parted doesn't hold when the ship comes back" {
  var line = Line.new("a", plain_rope, breast, 0.0)
  expect line.pull(off_quay(1.99)).sway < -990.0
  expect line.pull(off_quay(2.01)) == Motions {}
  expect line.pull(off_quay(1.0)) == Motions {}
  expect line.is_broken and line.peak_pct() == 100.0
}

test "wherever the ship lies, giving way to a line shortens it" (x: i8, y: i8, turn: i8) {
  var line = Line.new("a", plain_rope, Lead { ..breast, rise_m: 5.0 }, 300.0)
  pose = Pose.new(vec2(F64(x), F64(y)) / 50.0, F64(turn) / 2000.0)
  load = line.pull(pose)
  if load == Motions {} { return }

  slid = Pose.new(pose.centre + pose.to_berth_axes(vec2(load.surge, load.sway)) * 1e-5, pose.turn)
  turned = Pose.new(pose.centre, pose.turn + load.yaw * 1e-8)
  expect line.stretch_pct(slid) < line.stretch_pct(pose)
  expect line.stretch_pct(turned) < line.stretch_pct(pose)
}

test "a line that can't be rigged is refused" {
  expect Line.new("a", plain_rope, breast, 1000.0) fails :too_tight
  expect Line.new("a", plain_rope, Lead { ..breast, bollard: breast.fairlead }, 0.0) fails :no_span
}
