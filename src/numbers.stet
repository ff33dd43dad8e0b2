// The ranges of the numbers that come in. They are far wider than any berth needs, and are there to
// keep the arithmetic finite. The program works in tonnes, kilonewtons, metres and seconds, which
// fit together with no conversion.

pub type Positive = F64 where 0.001 <= it <= 1e7, "must be from 0.001 to 10,000,000"
pub type NonNegative = F64 where 0.0 <= it <= 1e7, "must be from 0 to 10,000,000"
pub type Coordinate = F64 where -1e7 <= it <= 1e7, "must be from -10,000,000 to 10,000,000"
