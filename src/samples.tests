// Samples that several modules' tests share. Their numbers are round, for answers worked by hand.
import ./berth { Berth }
import ./edits { changed, edited }
import ./fender { FenderType }
import ./gangway { GangwayPlan }
import ./layout { Layout }
import ./line { Rope }
import ./ship { Ship }

pub const small_ship = Ship {
  name: "Sample",
  mass_t: 10_000.0,
  length_m: 100.0,
  beam_m: 20.0,
  draft_m: 5.0,
  flat_side_m: 80.0,
  side_area_m2: 2000.0,
  front_area_m2: 400.0,
  sway_added_mass: 1.0,
}

// Takes 100 kN for each 1% of stretch, and breaks at 1,000 kN.
pub const plain_rope = Rope { stretch_pct_to_kn: [(0.0, 0.0), (10.0, 1000.0)] }

pub const plain_fender = FenderType { compression_m_to_kn: [(0.0, 0.0), (1.0, 1000.0)] }

pub const midship_gangway = GangwayPlan {
  x_m: 0.0,
  closes_along_m: 1.0,
  closes_across_m: 0.5,
  falls_at_m: 1.5,
}

// The same ship and gear as a berth file, with the quay to the east. Her breast lines are 20 m
// long, and no line is tight. Its layouts are sound, and worn, whose aft breast line is weak.
pub const small_file: Str = embed "../examples/small.json"

// A real-sized ship, with the layouts standard, mixed and storm.
pub const north_quay_file: Str = embed "../examples/north-quay.json"

// The small ship with her fairleads 9 m up, so that lines lift their bollards. It has working loads
// and safe loads, and a bollard that no layout uses. Layout mixed adds two stiff lines to soft's.
pub const rated_file: Str = embed "../examples/working-loads.json"

pub fn unrated_file() -> Text {
  edited(rated_file, [:remove("ropes.*.working_load_pct"), :remove("bollards.*.safe_load_kn")])
}

// The small berth, with this pretension on every line, and none of them worn.
pub fn tightened(pretension_kn: Int) -> Text {
  edited(small_file, [
    :set("layouts.*.*.pretension_kn", "{pretension_kn}"),
    :set("layouts.worn.aft breast.rope", `"plain"`),
  ])
}

pub fn with_springs_at(file: Str, pretension_kn: Int) -> Text {
  edited(file, [
    :set("layouts.*.fore spring.pretension_kn", "{pretension_kn}"),
    :set("layouts.*.aft spring.pretension_kn", "{pretension_kn}"),
  ])
}

// The small berth's fenders, cut down so that they bottom out at 0.4 m.
pub fn with_thin_fenders(file: Str) -> Text {
  changed(file, "fender_types.plain.compression_m_to_kn", "[[0, 0], [0.4, 400]]")
}

// The same berth, with the bow on this heading and the quay on this side.
pub fn turned(file: Str, heading_deg: Int, quay_side: Str) -> Text {
  edited(file, [
    :set("orientation.heading_deg", "{heading_deg}"),
    :set("orientation.quay_side", "\"{quay_side}\""),
  ])
}

// The same berth, with this working load on every rope.
pub fn with_working_load(file: Str, pct: F64) -> Text {
  edited(file, [:add("ropes.*.working_load_pct", "{pct}")])
}

// The same berth, with this safe load on every bollard.
pub fn with_safe_load(file: Str, kn: F64) -> Text {
  edited(file, [:add("bollards.*.safe_load_kn", "{kn}")])
}

pub type WholePct = Int where 1 <= it <= 99
pub type WholeLoad = Int where 1 <= it <= 600  // These straddle the small berth's bollard loads.

// The same berth, with whichever of these loads are given.
pub fn with_loads(file: Str, working_pct: Int?, safe_kn: Int?) -> Text {
  var rated = "{file}"
  if working_pct is some(pct) { rated = with_working_load(rated, F64(pct)) }
  if safe_kn is some(kn) { rated = with_safe_load(rated, F64(kn)) }
  rated
}

pub fn layout_of(sample: Berth, name: Str) -> Layout {
  sample.layouts.first_where(layout => layout.name == name)
    else panic("the sample lacks this layout")
}
