// The ranges of the numbers that come in. They are far wider than any berth needs, and are there to
// keep the arithmetic finite. The program works in tonnes, kilonewtons, metres and seconds, which
// fit together with no conversion.

pub type Positive = F64 where 0.001 <= it <= 1e7, "must be from 0.001 to 10,000,000"
pub type NonNegative = F64 where 0.0 <= it <= 1e7, "must be from 0 to 10,000,000"
pub type Coordinate = F64 where -1e7 <= it <= 1e7, "must be from -10,000,000 to 10,000,000"

// A load this close to its limit is equal to it, but for the arithmetic that gave it.
pub const rounding_kn = 1e-6

// How far into a steady change a value passes this mark, from 0 to 1.
pub fn share_to_pass(mark: F64, start: F64, end: F64) -> F64 {
  if start >= mark { 0.0 } else if end > mark { (mark - start) / (end - start) } else { 1.0 }
}
