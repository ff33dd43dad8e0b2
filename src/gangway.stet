// A gangway from the quay to a door in the ship's side.
import json { Json }
import vectors { Vec2, vec2 }
import ./numbers { Coordinate, Positive }
import ./ship { Pose, Ship }

// Where the door is, and how far it may move from there in either direction.
pub data GangwayPlan {
  x_m: Coordinate,
  closes_along_m: Positive,
  closes_across_m: Positive,
  falls_at_m: Positive,
}
  where falls_at_m > closes_along_m and falls_at_m > closes_across_m,
    "falls_at_m must be more than closes_along_m and closes_across_m"

pub GangwayPlan is Json

pub type Gangway {
  pub readonly name: Text,
  pub readonly peak_along_m: F64 = 0.0,
  pub readonly peak_across_m: F64 = 0.0,
  plan: GangwayPlan,
}

pub fn Gangway.new(name: Str, plan: GangwayPlan) -> Gangway { Gangway { name, plan } }

pub fn Gangway.follow(edit self, ship: Ship, pose: Pose) {
  shift = pose.shift_of(vec2(@plan.x_m, -ship.beam_m / 2.0))
  @peak_along_m = max(@peak_along_m, shift.x.abs())
  @peak_across_m = max(@peak_across_m, shift.y.abs())
}

pub fn Gangway.must_close(self) -> Bool {
  @peak_along_m > @plan.closes_along_m or @peak_across_m > @plan.closes_across_m
}

pub fn Gangway.has_fallen(self) -> Bool {
  // No gangway falls while it's still open.
  claim if result { @must_close() }

  @peak_along_m > @plan.falls_at_m or @peak_across_m > @plan.falls_at_m
}
