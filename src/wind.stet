// Seeded gusts, and the load that they put on a ship.
import json { Json }
import random
import vectors { Vec2, vec2 }
import ./ship { Motions, Ship }

const m_per_s_per_knot = 1852.0 / 3600.0
const air_t_per_m3 = 0.001225

// A run's wind rises from calm over this time, so that its start doesn't snatch at the lines.
pub const build_up_s = 120

// Gusts are Gaussian noise that forgets its past over this time.
const gust_memory_s = 15.0

// The strongest such gust in ten minutes is, on average, this many standard deviations.
const peak_deviations = 2.5

// Gusts across the wind, which make it veer and back, are weaker than those along it.
const crosswise_share = 0.75

// The side force acts up to this share of the ship's length toward her windward end.
const windward_shift = 0.2

// Bearings or speeds that are this close are equal, but for the arithmetic that gave them.
const rounding = 1e-9

pub const max_knots = 200
pub type Knots = Int where 0 <= it <= max_knots, "must be from 0 to 200 knots"
pub type Bearing = F64 where 0.0 <= it <= 360.0, "must be from 0 to 360 degrees"

// The peak gust's speed over the mean speed. It's highest for a forecast of gusts out of a calm.
type GustRatio = F64 where 1.0 <= it <= F64(1 + max_knots)

pub data Wind { from_deg: Bearing, mean_kt: Knots, gust_factor: GustRatio }

pub fn Wind.gust_kt(self) -> F64 { F64(@mean_kt) * @gust_factor }

// It's from the same bearing, its mean is no higher, and its gust is no further above its mean.
pub fn Wind.is_gentler_than(self, other: Wind) -> Bool {
  apart_deg = (@from_deg - other.from_deg).abs()
  (apart_deg <= rounding or apart_deg >= 360.0 - rounding)
    and @mean_kt <= other.mean_kt
    and @gust_above_mean_kt() <= other.gust_above_mean_kt() + rounding
}

fn Wind.gust_above_mean_kt(self) -> F64 { F64(@mean_kt) * (@gust_factor - 1.0) }

pub type Side = port | starboard
pub Side is Json

// How the berth lies: where the bow points, and which side of the ship is against the quay.
pub data Orientation { heading_deg: Bearing, quay_side: Side }

// The way that a wind from this bearing blows, as a unit vector in the berth's axes.
pub fn Orientation.downwind(self, from_deg: Bearing) -> Vec2<F64> {
  off_bow = (from_deg - @heading_deg).to_radians()
  match @quay_side {
    :starboard => vec2(-off_bow.cos(), off_bow.sin())
    :port => vec2(-off_bow.cos(), -off_bow.sin())
  }
}

// One run's wind, a second at a time. The pattern of gusts depends on the seed alone, so every
// layout, direction and speed meets the same one.
pub type Air {
  rng: random.Rng,
  downwind: Vec2<F64>,
  mean_m_per_s: F64,
  deviation_m_per_s: F64,
  gust: Vec2<F64> = vec2(0.0, 0.0),  // along and across the wind, in standard deviations
  second: Int = 0,
}

pub fn Air.new(wind: Wind, orientation: Orientation, seed: Int) -> Air {
  mean_m_per_s = F64(wind.mean_kt) * m_per_s_per_knot
  Air {
    rng: random.new(seed),
    downwind: orientation.downwind(wind.from_deg),
    mean_m_per_s,
    deviation_m_per_s: mean_m_per_s * (wind.gust_factor - 1.0) / peak_deviations,
  }
}

pub fn Air.next_second(edit self) {
  kept = (-1.0 / gust_memory_s).exp()
  along = @rng.normal()
  across = @rng.normal()
  @gust = @gust * kept + vec2(along, across) * (1.0 - kept * kept).sqrt()
  @second += 1
}

// In metres a second, in the berth's axes.
pub fn Air.velocity(self) -> Vec2<F64> {
  along = @mean_m_per_s + @deviation_m_per_s * @gust.x
  across = crosswise_share * @deviation_m_per_s * @gust.y
  risen = F64(min(@second, build_up_s)) / F64(build_up_s)
  strength = risen * risen * (3.0 - 2.0 * risen)
  (@downwind * along + vec2(-@downwind.y, @downwind.x) * across) * strength
}

// The load of air that moves at this velocity, in the ship's axes.
pub fn load_on(ship: Ship, velocity: Vec2<F64>) -> Motions {
  speed = velocity.length()
  front = 0.5 * air_t_per_m3 * ship.front_wind_coefficient * ship.front_area_m2 * velocity.x
  side = 0.5 * air_t_per_m3 * ship.side_wind_coefficient * ship.side_area_m2 * velocity.y
  Motions {
    surge: front * speed,
    sway: side * speed,
    yaw: side * (ship.side_area_centre_m * speed - windward_shift * ship.length_m * velocity.x),
  }
}
