// A rubber fender on the quay's face. It has no friction, so it never holds the ship fore and aft.
import json { Json }
import vectors { Vec2, vec2 }
import ./curve { Curve }
import ./ship { Motions, Pose, Ship, load_at }

// A kind of fender. Its curve may dip where the rubber buckles, and ends at full compression.
pub data FenderType { compression_m_to_kn: Curve }
pub FenderType is Json

pub type Fender {
  pub readonly name: Text,
  pub readonly x_m: F64,
  kind: FenderType,
  peak_compression_m: F64 = 0.0,
}

pub fn Fender.new(name: Str, kind: FenderType, x_m: F64) -> Fender { Fender { name, kind, x_m } }

// Compresses the fender to where the ship lies, and returns its load on her.
pub fn Fender.push(edit self, ship: Ship, pose: Pose) -> Motions {
  // Fenders only push, and only while the hull is against them.
  claim result.sway >= 0.0 and result.surge == 0.0
  claim if depth_in_hull(ship, @face(ship, pose)) is none { result == Motions {} }

  face = @face(ship, pose)
  compression_m = depth_in_hull(ship, face) else return Motions {}
  @peak_compression_m = max(@peak_compression_m, compression_m)

  // A fender that has bottomed out goes on resisting, as stiffly as it does anywhere on its curve.
  reaction_kn = curve.force_at(@kind.compression_m_to_kn, compression_m)
  excess_kn = (compression_m - @full_compression_m()) * @max_kn_per_m()
  load_at(face, vec2(0.0, if excess_kn > 0.0 { reaction_kn + excess_kn } else { reaction_kn }))
}

// Where the fender's face would be if nothing pressed it, in the ship's axes.
fn Fender.face(self, ship: Ship, pose: Pose) -> Vec2<F64> {
  pose.seen_from_ship(vec2(@x_m, -ship.beam_m / 2.0))
}

// How far the hull's quay side has come past this point, or none if it hasn't reached it.
fn depth_in_hull(ship: Ship, point: Vec2<F64>) -> F64? {
  half_width_m = try ship.half_width_at(point.x)
  depth_m = half_width_m + point.y
  if depth_m > 0.0 { depth_m } else { none }
}

fn Fender.full_compression_m(self) -> F64 { curve.end(@kind.compression_m_to_kn).0 }

pub fn Fender.has_bottomed_out(self) -> Bool { @peak_compression_m > @full_compression_m() }

// The deepest compression so far, as a percentage of full compression.
pub fn Fender.peak_pct(self) -> F64 { 100.0 * @peak_compression_m / @full_compression_m() }

pub fn Fender.max_kn_per_m(self) -> F64 { curve.steepest_slope(@kind.compression_m_to_kn) }
