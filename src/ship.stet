// The ship as a rigid body that slides and turns on the water.
//
// The berth's axes: x runs along the quay toward the bow, y runs away from the quay, and z is up
// from the quay's deck. The origin is the ship's centre when she is on her marks, where her side
// just touches the fenders. The ship's own axes are the same ones, carried along with her.
import json { Json }
import vectors { Vec2, vec2 }
import ./numbers { Coordinate, NonNegative, Positive }

const seawater_t_per_m3 = 1.025

// Drag coefficients of the hull under water, end on and broadside on.
const surge_drag = 0.1
const sway_drag = 1.0

pub data Ship {
  name: Text,
  mass_t: Positive,
  length_m: Positive,
  beam_m: Positive,
  draft_m: Positive,
  flat_side_m: Positive,  // the length of the straight part of the hull, centred amidships
  side_area_m2: Positive,
  front_area_m2: Positive,
  side_area_centre_m: Coordinate = 0.0,
  side_wind_coefficient: Positive = 1.0,
  front_wind_coefficient: Positive = 0.8,
  surge_added_mass: NonNegative = 0.1,  // water that moves with her, as a share of her mass
  sway_added_mass: NonNegative = 0.8,
  damping_time_s: Positive = 100.0,  // how long a slow drift takes to fall to 1/e of its speed
}
  where flat_side_m < length_m, "flat_side_m must be less than length_m",
    side_area_centre_m.abs() < length_m / 2.0, "side_area_centre_m must be within the ship's length"

pub Ship is Json

// One number for each way that the ship can move: ahead, sideways from the quay, and turning her
// bow away from the quay. It holds a velocity, or a load of two forces and a moment.
pub data Motions { surge: F64 = 0.0, sway: F64 = 0.0, yaw: F64 = 0.0 }
pub Motions is vector

// The load of a force at a point, both in the ship's axes.
pub fn load_at(point: Vec2<F64>, force: Vec2<F64>) -> Motions {
  claim identical(result.surge, force.x) and identical(result.sway, force.y)
  claim identical(result.yaw, point.x * force.y - point.y * force.x)

  Motions { surge: force.x, sway: force.y, yaw: point.cross(force) }
}

// Where the ship lies. Her turn's sine and cosine are kept, since every line and fender needs them.
pub type Pose { pub readonly centre: Vec2<F64>, pub readonly turn: F64, sin: F64, cos: F64 }

pub fn Pose.new(centre: Vec2<F64>, turn: F64) -> Pose {
  Pose { centre, turn, sin: turn.sin(), cos: turn.cos() }
}

pub fn Pose.on_marks() -> Pose { Pose.new(vec2(0.0, 0.0), 0.0) }

pub fn Pose.to_berth_axes(self, vector: Vec2<F64>) -> Vec2<F64> {
  vec2(@cos * vector.x - @sin * vector.y, @sin * vector.x + @cos * vector.y)
}

pub fn Pose.to_ship_axes(self, vector: Vec2<F64>) -> Vec2<F64> {
  vec2(@cos * vector.x + @sin * vector.y, @cos * vector.y - @sin * vector.x)
}

// Where a point of the berth is, as seen from the ship.
pub fn Pose.seen_from_ship(self, point: Vec2<F64>) -> Vec2<F64> { @to_ship_axes(point - @centre) }

// How far a point of the ship has moved from where it is when she's on her marks.
pub fn Pose.displacement_of(self, point: Vec2<F64>) -> Vec2<F64> {
  @centre + (@to_berth_axes(point) - point)
}

// How she moved in the step that has just ended. As a run starts, she hasn't moved.
pub data Step { from: Pose, to: Pose, end_s: F64, duration_s: F64 }

// Where she lay when she was this far into the step, from 0 to 1.
pub fn Step.pose_at(self, share: F64) -> Pose {
  if share >= 1.0 { return @to }
  Pose.new(@from.centre.mix(@to.centre, share), @from.turn + (@to.turn - @from.turn) * share)
}

// The time when she was this far into the step, which is never before the run's start.
pub fn Step.seconds_at(self, share: F64) -> F64 { max(@end_s - (1.0 - share) * @duration_s, 0.0) }

// Her mass and moment of inertia, with the water that she carries along. Her radius of gyration is
// taken as a quarter of her length.
pub fn Ship.inertia(self) -> Motions {
  sway = @mass_t * (1.0 + @sway_added_mass)
  Motions {
    surge: @mass_t * (1.0 + @surge_added_mass),
    sway,
    yaw: sway * (@length_m / 4.0).powi(2),
  }
}

// The most that a kilonewton can accelerate the point where it acts, this far from her centre.
pub fn Ship.mobility(self, arm_m: F64) -> F64 {
  inertia = @inertia()
  1.0 / min(inertia.surge, inertia.sway) + arm_m * arm_m / inertia.yaw
}

// Half the hull's width at this distance ahead of her centre, or none beyond her ends. The hull
// curves in from the ends of the flat side, so that it meets a fender gradually.
pub fn Ship.half_width_at(self, x: F64) -> F64? {
  past_flat = (2.0 * x.abs() - @flat_side_m) / (@length_m - @flat_side_m)
  if past_flat > 1.0 { return none }
  @beam_m / 2.0 * (1.0 - max(past_flat, 0.0).powi(2))
}

// The water's resistance, for each unit of speed squared.
fn Ship.water_drag(self) -> Motions {
  per_metre = 0.5 * seawater_t_per_m3 * @draft_m
  sway = per_metre * sway_drag * @length_m
  Motions { surge: per_metre * surge_drag * @beam_m, sway, yaw: sway * @length_m.powi(3) / 32.0 }
}

pub data Body {
  pose: Pose = Pose.on_marks(),
  velocity: Motions = Motions {},
  last_step_s: F64 = 0.0,
}

// One leapfrog step, which doesn't feed energy into a swing. The velocity is the one at the middle
// of a step, so the first step accelerates her for only half its length. A moored ship turns so
// slowly that the coupling between her three motions is left out.
pub fn Body.advance(edit self, ship: Ship, load: Motions, seconds: F64) {
  inertia = ship.inertia()
  drag = ship.water_drag()
  kick_s = (@last_step_s + seconds) / 2.0
  @last_step_s = seconds
  @velocity = Motions {
    surge: ship.next_speed(@velocity.surge, load.surge, drag.surge, inertia.surge, kick_s),
    sway: ship.next_speed(@velocity.sway, load.sway, drag.sway, inertia.sway, kick_s),
    yaw: ship.next_speed(@velocity.yaw, load.yaw, drag.yaw, inertia.yaw, kick_s),
  }

  moved = @velocity * seconds
  @pose = Pose.new(
    @pose.centre + @pose.to_berth_axes(vec2(moved.surge, moved.sway)),
    @pose.turn + moved.yaw,
  )
}

// The water's resistance divides the speed, so however strong it is, it can't reverse the motion.
fn Ship.next_speed(self, speed: F64, force: F64, drag: F64, inertia: F64, seconds: F64) -> F64 {
  slowing = 1.0 / @damping_time_s + drag * speed.abs() / inertia
  (speed + force / inertia * seconds) / (1.0 + slowing * seconds)
}
