// Which of a forecast's winds share their runs.
//
// Winds are of one kind if they differ only in their mean, and each kind is run just once at each
// speed. Kinds are compared bit for bit, since even the last bit can change a run. So a wind that's
// worked out between two rows has to come out the same however it's reached, which is the job of
// `shared_bearing` and `shared_wind`. Without them, a repeated wind would be run all over again.
import ./wind { Wind }

// This is coarse enough to hide the arithmetic's errors, and finer than the billionth within which
// `Wind.is_gentler_than` takes two winds to be equal.
const decimals = 10
const last_decimal = 1e-10

pub fn kind_of(weather: Wind) -> (u64, u64) {
  (weather.from_deg.bits(), weather.gust_factor.bits())
}

pub fn shared_bearing(from_deg: F64) -> F64 { from_deg.round_to(decimals) }

// The known wind, with this gust. If that's its gust already but for rounding, it keeps its kind.
pub fn shared_wind(known: Wind, gust_kt: F64) -> Wind {
  if known.gust_kt().is_near(gust_kt, last_decimal) { return known }
  Wind { ..known, gust_factor: gust_kt.round_to(decimals) / F64(known.mean_kt) }
}
