// A maker's curve of force against deformation, read along straight lines between its points.
import ./numbers { NonNegative }

// A deformation, and the force that it takes.
pub type Point = (NonNegative, NonNegative)

pub type Curve = List<Point>
  where it.size >= 2 and it[0].0 == 0.0 and it[0].1 == 0.0,
    "must start at [0, 0], and have at least one more point",
    every i in 1..it.size { it[i].0 - it[i - 1].0 >= 1e-6 },
    "must have each point further along than the one before",
    every i in 1..it.size { it[i].1 > 0.0 }, "must have a force above 0 at each point but the first"

// Past the curve's end this is the last point's force. What happens there is up to the caller.
pub fn force_at(curve: Curve, deformation: F64) -> F64 {
  claim 0.0 <= result <= 1e8
  claim if deformation <= 0.0 { result == 0.0 }
  claim if resists(curve, deformation) { result >= 1e-20 }

  if deformation <= 0.0 { return 0.0 }
  for i in 1..curve.size {
    if deformation <= curve[i].0 { return between(curve[i - 1], curve[i], deformation) }
  }

  end(curve).1
}

// The deformation and the curve's forces aren't so tiny that rounding could lose the force.
pub spec fn resists(curve: Curve, deformation: F64) -> Bool {
  deformation >= 1e-9 and every i in 1..curve.size { curve[i].1 >= 0.001 }
}

fn between(low: Point, high: Point, deformation: F64) -> F64 {
  proved require high.0 - low.0 >= 1e-6 and low.0 < deformation <= high.0
  claim 0.0 <= result <= 1e8
  claim if high.1 >= 0.001 and (low.1 >= 0.001 or deformation - low.0 >= 1e-9) { result >= 1e-20 }

  ((high.0 - deformation) * low.1 + (deformation - low.0) * high.1) / (high.0 - low.0)
}

// The least deformation that takes this force, or none if the curve never reaches it.
pub fn deformation_at(curve: Curve, force: NonNegative) -> F64? {
  for i in 1..curve.size {
    low = curve[i - 1]
    high = curve[i]
    if force <= high.1 {
      return low.0 + (high.0 - low.0) * ((force - low.1) / (high.1 - low.1))
    }
  }

  none
}

pub fn end(curve: Curve) -> Point { curve[curve.size - 1] }

// The fastest that the force changes with deformation, whether it rises or falls.
pub fn steepest_slope(curve: Curve) -> F64 {
  var steepest = 0.0
  for i in 1..curve.size {
    steepest = max(steepest, (curve[i].1 - curve[i - 1].1).abs() / (curve[i].0 - curve[i - 1].0))
  }

  steepest
}
