// A rubber fender on the quay's face. It has no friction, so it never holds the ship fore and aft.
import json { Json }
import vectors { Vec2, vec2 }
import ./curve { Curve }
import ./ship { Motions, Pose, Ship, load_at }

// A kind of fender. Its curve may dip where the rubber buckles, and ends at full compression.
pub data FenderType { compression_m_to_kn: Curve }
pub FenderType is Json

pub type Fender {
  pub readonly name: Text,
  pub readonly x_m: F64,
  pub readonly kind: FenderType,
  peak_compression_m: F64 = 0.0,
}
  claim @peak_compression_m >= 0.0

  // Once a fender is mounted, only its peak changes.
  claim every method { @is_same_mount(old self) }

pub spec fn Fender.is_same_mount(self, other: Fender) -> Bool {
  identical(self, Fender { ..other, peak_compression_m: @peak_compression_m })
}

pub fn Fender.new(name: Str, kind: FenderType, x_m: F64) -> Fender { Fender { name, kind, x_m } }

// Compresses the fender to where the ship lies, and returns its load on her.
pub fn Fender.push(edit self, ship: Ship, pose: Pose) -> Motions {
  // Fenders only push, and only while the hull is against them.
  claim result.sway >= 0.0 and result.surge == 0.0
  claim if depth_in_hull(ship, @face(ship, pose)) is none { result == Motions {} }

  // The force acts at the fender's face, and gives no other turning moment.
  claim result == Motions {}
    or identical(result, load_at(@face(ship, pose), vec2(0.0, result.sway)))

  // A pressed fender pushes with the force that its curve gives, or more once it has bottomed out.
  claim identical(result, (old self).load(ship, pose))
  claim if depth_in_hull(ship, @face(ship, pose)) is some(depth_m) {
    result.sway >= curve.force_at(@kind.compression_m_to_kn, depth_m)
      and if curve.resists(@kind.compression_m_to_kn, depth_m) { result.sway > 0.0 }
  }

  // Its peak follows the hull, so it bottoms out just when the hull has pressed it too far.
  claim @peak_compression_m
    == max(old @peak_compression_m, depth_in_hull(ship, @face(ship, pose)) else 0.0)
  claim @has_bottomed_out() == ((old self).has_bottomed_out() or @is_crushed(ship, pose))

  face = @face(ship, pose)
  compression_m = depth_in_hull(ship, face) else return Motions {}
  @peak_compression_m = max(@peak_compression_m, compression_m)

  // A fender that has bottomed out goes on resisting, as stiffly as it does anywhere on its curve.
  reaction_kn = curve.force_at(@kind.compression_m_to_kn, compression_m)
  excess_kn = (compression_m - @full_compression_m()) * @max_kn_per_m()
  load_at(face, vec2(0.0, if excess_kn > 0.0 { reaction_kn + excess_kn } else { reaction_kn }))
}

// The load that a fender should put on a ship that lies here.
pub spec fn Fender.load(self, ship: Ship, pose: Pose) -> Motions {
  face = @face(ship, pose)
  depth_m = depth_in_hull(ship, face) else return Motions {}
  on_curve_kn = curve.force_at(@kind.compression_m_to_kn, depth_m)
  beyond_kn = (depth_m - @full_compression_m()) * @max_kn_per_m()
  load_at(face, vec2(0.0, if beyond_kn > 0.0 { on_curve_kn + beyond_kn } else { on_curve_kn }))
}

// The hull is further in than the fender can give.
pub spec fn Fender.is_crushed(self, ship: Ship, pose: Pose) -> Bool {
  depth_in_hull(ship, @face(ship, pose)) is some(depth_m)
    and depth_m > curve.end(@kind.compression_m_to_kn).0
}

// Where the fender's face would be if nothing pressed it, in the ship's axes.
fn Fender.face(self, ship: Ship, pose: Pose) -> Vec2<F64> {
  pose.seen_from_ship(vec2(@x_m, -ship.beam_m / 2.0))
}

// How far the hull's quay side has come past this point, or none if it hasn't reached it.
fn depth_in_hull(ship: Ship, point: Vec2<F64>) -> F64? {
  // No part of the hull is wider than her beam.
  claim if ship.beam_m / 2.0 + point.y <= 0.0 { result is none }

  // Along the flat side, the hull is half her beam from her centre line.
  claim if 2.0 * point.x.abs() <= ship.flat_side_m and ship.length_m - ship.flat_side_m >= 0.001 {
    if ship.beam_m / 2.0 + point.y > 0.0 {
      result == ship.beam_m / 2.0 + point.y
    } else {
      result is none
    }
  }

  half_width_m = try ship.half_width_at(point.x)
  depth_m = half_width_m + point.y
  if depth_m > 0.0 { depth_m } else { none }
}

fn Fender.full_compression_m(self) -> F64 { curve.end(@kind.compression_m_to_kn).0 }

pub fn Fender.has_bottomed_out(self) -> Bool { @peak_compression_m > @full_compression_m() }

// The deepest compression so far, as a percentage of full compression.
pub fn Fender.peak_pct(self) -> F64 { 100.0 * @peak_compression_m / @full_compression_m() }

pub fn Fender.max_kn_per_m(self) -> F64 { curve.steepest_slope(@kind.compression_m_to_kn) }
