// A gangway from the quay to a door in the ship's side.
import json { Json }
import vectors { Vec2, vec2 }
import ./numbers { Coordinate, Positive }
import ./ship { Pose, Ship }

// Where the door is, and how far it may move in either direction once the gangway is landed.
pub data GangwayPlan {
  x_m: Coordinate,
  closes_along_m: Positive,
  closes_across_m: Positive,
  falls_at_m: Positive,
}
  where falls_at_m > closes_along_m and falls_at_m > closes_across_m,
    "falls_at_m must be more than closes_along_m and closes_across_m"

pub GangwayPlan is Json

pub type Gangway {
  pub readonly name: Text,
  pub readonly peak_along_m: F64 = 0.0,
  pub readonly peak_across_m: F64 = 0.0,
  pub readonly plan: GangwayPlan,
}
  claim every method { @name == old @name and identical(@plan, old @plan) }

pub fn Gangway.new(name: Str, plan: GangwayPlan) -> Gangway { Gangway { name, plan } }

// With the ship here, the door is no further than these distances from where it lay at rest.
pub spec fn GangwayPlan.door_is_within(
  self,
  ship: Ship,
  at_rest: Pose,
  pose: Pose,
  along_m: F64,
  across_m: F64,
) -> Bool {
  door = vec2(@x_m, -ship.beam_m / 2.0)
  moved = pose.displacement_of(door) - at_rest.displacement_of(door)
  -along_m <= moved.x <= along_m and -across_m <= moved.y <= across_m
}

pub spec fn GangwayPlan.allows(self, ship: Ship, at_rest: Pose, pose: Pose) -> Bool {
  @door_is_within(ship, at_rest, pose, @closes_along_m, @closes_across_m)
}

// Staff land the gangway with the ship at rest in a calm, so the door is measured from there.
pub fn Gangway.follow(edit self, ship: Ship, at_rest: Pose, pose: Pose) {
  // It closes or falls just when its door goes too far, and coming back undoes nothing.
  claim @must_close() == ((old self).must_close() or not @plan.allows(ship, at_rest, pose))
  claim @has_fallen()
    == ((old self).has_fallen()
      or not @plan.door_is_within(ship, at_rest, pose, @plan.falls_at_m, @plan.falls_at_m))

  // Its peaks are the least distances that cover the old ones and the door.
  claim every along_m: F64 {
    every across_m: F64 {
      @stayed_within(along_m, across_m)
        == ((old self).stayed_within(along_m, across_m)
          and @plan.door_is_within(ship, at_rest, pose, along_m, across_m))
    }
  }

  door = vec2(@plan.x_m, -ship.beam_m / 2.0)
  moved = pose.displacement_of(door) - at_rest.displacement_of(door)
  @peak_along_m = max(@peak_along_m, moved.x.abs())
  @peak_across_m = max(@peak_across_m, moved.y.abs())
}

// This is false if a peak isn't a number, so a run whose arithmetic broke down can't pass as safe.
fn Gangway.stayed_within(self, along_m: F64, across_m: F64) -> Bool {
  @peak_along_m <= along_m and @peak_across_m <= across_m
}

pub fn Gangway.must_close(self) -> Bool {
  not @stayed_within(@plan.closes_along_m, @plan.closes_across_m)
}

pub fn Gangway.has_fallen(self) -> Bool {
  // No gangway falls while it's still open.
  claim if result { @must_close() }

  not @stayed_within(@plan.falls_at_m, @plan.falls_at_m)
}
