// A bollard on the quay, as the berth file gives it. rated_bollard.stet follows its load in a run.
import json { Json }
import vectors { Vec2, vec2 }
import ./numbers { Coordinate, NonNegative }

pub type Places = Int where it >= 0, "can't be negative"

pub type SafeLoad = F64 where it > 0.0, "must be above 0"

pub data Bollard {
  x_m: Coordinate,
  setback_m: NonNegative,  // from the fenders' faces, into the land
  places: Places,
  safe_load_kn: SafeLoad? = none,
}

pub Bollard is Json

// In the berth's axes, beside a ship of this beam.
pub fn Bollard.position(self, beam_m: F64) -> Vec2<F64> { vec2(@x_m, -beam_m / 2.0 - @setback_m) }

pub fn Bollard.distance_m(self, other: Bollard) -> F64 {
  vec2(@x_m - other.x_m, @setback_m - other.setback_m).length()
}
