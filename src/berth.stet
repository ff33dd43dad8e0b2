// The berth file, which has all that the staff know of the ship, the quay and the layouts.
import json { Json }
import ./bollard { Bollard }
import ./fender { Fender, FenderType }
import ./gangway { Gangway, GangwayPlan }
import ./layout { BadLine, Fairlead, Gear, Layout, LinePlan, Overfull }
import ./line { Rope }
import ./numbers { Coordinate }
import ./ship { Ship }
import ./time_step
import ./wind { Bearing, Knots, Orientation, Wind }

type Seeds = List<Int> where it.size > 0, "needs at least one seed"
type Minutes = Int where 1 <= it <= 1440, "must be from 1 to 1,440"
pub type GustFactor = F64 where 1.0 <= it <= 10.0, "must be from 1 to 10"
type DirectionCount = Int where 1 <= it <= 360, "must be from 1 to 360"

// How thoroughly each wind is tried, and which winds a search for limits covers.
pub data Testing {
  seeds: Seeds = [1, 2, 3, 4, 5],
  minutes: Minutes = 10,
  gust_factor: GustFactor = 1.4,
  directions: DirectionCount = 12,
  top_speed_kt: Knots = 80,
}

data FenderPlan { x_m: Coordinate, kind: Text }
FenderPlan is Json { kind as "type" }

data BerthFile {
  ship: Ship,
  orientation: Orientation,
  ropes: Map<Text, Rope>,
  fender_types: Map<Text, FenderType>,
  fenders: Map<Text, FenderPlan>,
  bollards: Map<Text, Bollard>,
  fairleads: Map<Text, Fairlead>,
  gangways: Map<Text, GangwayPlan>,
  layouts: Map<Text, Map<Text, LinePlan>>,
  testing: Testing = Testing {},
}

BerthFile is Json

pub type Berth {
  pub readonly ship: Ship,
  pub readonly orientation: Orientation,
  pub readonly fenders: List<Fender>,
  pub readonly bollards: Map<Text, Bollard>,
  pub readonly gangways: List<Gangway>,
  pub layouts: List<Layout>,
  pub testing: Testing,
}
  // Every run starts from these, and only a change from intact is recorded as a failure.
  claim every fender in @fenders { not fender.has_bottomed_out() }
  claim every gangway in @gangways { not gangway.must_close() }
  claim @gangways.size > 0

pub fn Berth.wind_of(self, from_deg: Bearing, mean_kt: Knots) -> Wind {
  Wind { from_deg, mean_kt, gust_factor: @testing.gust_factor }
}

// A mistake in what the user supplied.
pub data Mistake { message: Text }

pub fn parse(source: [u8]) -> Berth {
  file = json.decode_strict<BerthFile>(source) catch e {
    fail Mistake { message: if e.path.is_empty() { "{e}" } else { "{e.path}: {e.reason}" } }
  }

  file.check_positions()
  file.check_loads()
  berth = file.assemble()
  berth.check_stiffness()
  berth
}

pub fn Berth.check_stiffness(self) {
  if @layouts.first_where(each => time_step.steps_per_second(@ship, @fenders, each) is none)
      is some(stiff) {
    fail Mistake {
      message: "layouts.{stiff.name}: the lines or fenders are too stiff to simulate for a ship "
        + "of this mass (check the units)",
    }
  }
}

fn BerthFile.assemble(self) -> Berth {
  // Nothing in the file is left out or changed.
  claim if succeeds {
    identical(result.ship, @ship)
      and identical(result.orientation, @orientation)
      and identical(result.bollards, @bollards)
      and identical(result.testing, @testing)
  }

  claim if succeeds {
    result.gangways.size == @gangways.size and every i, entry in @gangways.entry_list() {
      result.gangways[i].name == entry.key and identical(result.gangways[i].plan, entry.value)
    }
  }

  claim if succeeds {
    result.fenders.size == @fenders.size and every i, entry in @fenders.entry_list() {
      result.fenders[i].name == entry.key
        and result.fenders[i].x_m == entry.value.x_m
        and @fender_types.get(entry.value.kind) is some(kind)
        and identical(result.fenders[i].kind, kind)
    }
  }

  claim if succeeds {
    result.layouts.size == @layouts.size and every i, entry in @layouts.entry_list() {
      result.layouts[i].name == entry.key and result.layouts[i].follows(entry.value, Gear {
        beam_m: @ship.beam_m,
        fairleads: @fairleads,
        bollards: @bollards,
        ropes: @ropes,
      })
    }
  }

  if @gangways.is_empty() { fail Mistake { message: "gangways: needs at least one" } }
  if @layouts.is_empty() { fail Mistake { message: "layouts: needs at least one" } }

  Berth {
    ship: @ship,
    orientation: @orientation,
    fenders: @fenders.map((name, plan) => @mount_fender(name, plan)),
    bollards: @bollards,
    gangways: @gangways.map((name, plan) => Gangway.new(name, plan)),
    layouts: @layouts.map((name, plans) => @rig_layout(name, plans)),
    testing: @testing,
  }
}

// These catch positions that were measured from the stern, or from the quay's end.
fn BerthFile.check_positions(self) {
  for name, fairlead in @fairleads { @check_aboard("fairleads.{name}", fairlead.x_m) }
  for name, plan in @gangways { @check_aboard("gangways.{name}", plan.x_m) }
  if not @fenders.any((_, plan) => plan.x_m.abs() <= @ship.flat_side_m / 2.0) {
    fail Mistake { message: "fenders: none is beside the ship's flat side" }
  }
}

fn BerthFile.check_aboard(self, path: Str, x_m: F64) {
  if x_m.abs() > @ship.length_m / 2.0 {
    fail Mistake { message: "{path}: x_m is beyond the ship's end (measure it from amidships)" }
  }
}

// A rope or a bollard that was forgotten would be the one with no margin.
fn BerthFile.check_loads(self) {
  claim succeeds
    == ((every _, rope in @ropes { rope.working_load_pct is none }
        or every _, rope in @ropes { rope.working_load_pct is not none })
      and (every _, bollard in @bollards { bollard.safe_load_kn is none }
        or every _, bollard in @bollards { bollard.safe_load_kn is not none }))

  if @ropes.any((_, rope) => rope.working_load_pct is not none) {
    for name, rope in @ropes {
      if rope.working_load_pct is none {
        fail Mistake { message: "ropes.{name}: needs a working_load_pct, as another rope has one" }
      }
    }
  }

  if @bollards.any((_, bollard) => bollard.safe_load_kn is not none) {
    for name, bollard in @bollards {
      if bollard.safe_load_kn is none {
        fail Mistake {
          message: "bollards.{name}: needs a safe_load_kn, as another bollard has one",
        }
      }
    }
  }
}

fn BerthFile.mount_fender(self, name: Str, plan: FenderPlan) -> Fender {
  kind = @fender_types.get(plan.kind)
    else fail Mistake { message: "fenders.{name}: there's no fender type named \"{plan.kind}\"" }
  Fender.new(name, kind, plan.x_m)
}

fn BerthFile.rig_layout(self, name: Str, plans: Map<Text, LinePlan>) -> Layout {
  if plans.is_empty() {
    fail Mistake { message: "layouts.{name}: needs at least one line" }
  }

  gear = Gear { beam_m: @ship.beam_m, fairleads: @fairleads, bollards: @bollards, ropes: @ropes }
  Layout.new(name, plans, gear) catch e {
    message = match e {
      BadLine(bad) => "layouts.{name}.{bad.line}: {bad.reason}"
      Overfull(full) => "layouts.{name}: bollard \"{full.bollard}\" has "
        + "{full.places.with_noun("place", "places")}, "
        + "but gets {full.lines.with_noun("line", "lines")}"
    }

    fail Mistake { message }
  }
}
