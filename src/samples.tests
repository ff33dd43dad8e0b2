// Samples that several modules' tests share. Their numbers are round, for answers worked by hand.
import ./ship { Ship }

pub const small_ship = Ship {
  name: "Sample",
  mass_t: 10_000.0,
  length_m: 100.0,
  beam_m: 20.0,
  draft_m: 5.0,
  flat_side_m: 80.0,
  side_area_m2: 2000.0,
  front_area_m2: 400.0,
  sway_added_mass: 1.0,
}
