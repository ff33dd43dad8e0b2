// A plain second model of a moored ship, for the simulation to be compared with. It reads the berth
// file and makes the gusts for itself, and takes tiny steps. It works on a map, with x to the east,
// y to the north and turns clockwise, so it has none of the simulation's mirrored axes.
import json { Node }
import random
import vectors { Vec2, Vec3, vec2, vec3 }

const ticks_per_second = 100

// Before a run she's left in a calm, in water so thick that she creeps to her place.
const settling_ticks = 20_000
const settling_tick_s = 0.1
const settling_damping_s = 3.0

pub data Weather { from_deg: F64, mean_kt: F64, gust_factor: F64, seed: Int, seconds: Int }

pub data Outcome {
  peak_kn: Map<Text, F64> = Map(),
  peak_bollard_kn: Map<Text, F64> = Map(),
  peak_fender_pct: Map<Text, F64> = Map(),
  peak_door_m: Map<Text, Vec2<F64>> = Map(),  // along and across the quay
  failures: Map<Text, F64> = Map(),           // when each first happened, in that order
}

fn Outcome.note(edit self, failure: Str, tick: Int) {
  _ = @failures.get_or_insert(failure, seconds_at(tick))
}

fn seconds_at(tick: Int) -> F64 { F64(tick) / F64(ticks_per_second) }

fn toward(bearing_deg: F64) -> Vec2<F64> {
  vec2(bearing_deg.to_radians().sin(), bearing_deg.to_radians().cos())
}

// Where the ship is on the map, and how fast she moves ahead, to starboard and clockwise.
data Hull {
  centre: Vec2<F64> = vec2(0.0, 0.0),
  bow: Vec2<F64>,
  starboard: Vec2<F64>,
  heading_deg: F64,
  u: F64 = 0.0,
  v: F64 = 0.0,
  r: F64 = 0.0,
}

fn Hull.heading(heading_deg: F64) -> Hull {
  Hull { heading_deg, bow: toward(heading_deg), starboard: toward(heading_deg + 90.0) }
}

// The place on the map that's this far ahead of her centre, and this far to starboard.
fn Hull.place(self, aboard: Vec2<F64>) -> Vec2<F64> {
  @centre + @bow * aboard.x + @starboard * aboard.y
}

// The peaks stop at `peaks_until_s` if it's given, while the failures go on.
pub fn outcome(file: Str, layout_name: Str, weather: Weather, peaks_until_s: F64?) -> Outcome {
  doc = json.parse(file)
  ship = doc.at("ship")
  length = ship.at("length_m").float()
  beam = ship.at("beam_m").float()
  flat = ship.at("flat_side_m").float()
  mass = ship.at("mass_t").float()
  surge_mass = mass * (1.0 + float_or(ship, "surge_added_mass", 0.1))
  sway_mass = mass * (1.0 + float_or(ship, "sway_added_mass", 0.8))
  usual_damping_s = float_or(ship, "damping_time_s", 100.0)
  water = 0.5 * 1.025 * ship.at("draft_m").float()
  front_area = ship.at("front_area_m2").float() * float_or(ship, "front_wind_coefficient", 0.8)
  side_area = ship.at("side_area_m2").float() * float_or(ship, "side_wind_coefficient", 1.0)
  side_centre = float_or(ship, "side_area_centre_m", 0.0)

  quay_side = if doc.at("orientation").at("quay_side").text() == "starboard" { 1.0 } else { -1.0 }
  marks = Hull.heading(doc.at("orientation").at("heading_deg").float())
  air = gusts(weather, quay_side)
  var cables = read_cables(doc.root(), layout_name, marks, quay_side)
  buffers = doc.at("fenders").entries().map(member => {
    kind = doc.at("fender_types").at(member.value.at("type").text())
    face = marks.place(vec2(member.value.at("x_m").float(), quay_side * beam / 2.0))
    ("{member.name}", face, kind.at("compression_m_to_kn").decode<Points>())
  })

  safe_loads = doc.at("bollards")
    .entries()
    .map(member => ("{member.name}", member.value.at("safe_load_kn").opt_float()))

  doors = doc.at("gangways").entries().map(member => ("{member.name}", member.value.decode<Door>()))

  var found = Outcome {}, cut_off: Outcome? = none, hull = copy marks, landed = copy marks
  for tick in -settling_ticks..weather.seconds * ticks_per_second {
    // Staff land the gangways once she has settled.
    if tick == 0 {
      found = Outcome {}
      landed = hull
    }

    wind = if tick < 0 { vec2(0.0, 0.0) } else { wind_at(air, tick) }
    angle = wind.dot(hull.starboard).atan2(wind.dot(hull.bow))
    pressure = 0.5 * 1.225 * wind.dot(wind) / 1000.0
    abeam = pressure * side_area * angle.sin()
    var force = hull.bow * (pressure * front_area * angle.cos()) + hull.starboard * abeam
    var moment = abeam * (side_centre - 0.2 * length * angle.cos())

    var on_bollards = List.filled(safe_loads.size, vec3(0.0, 0.0, 0.0))
    for edit cable in cables {
      if cable.has_parted { continue }
      fairlead = hull.place(cable.fairlead)
      reach = (cable.bollard - fairlead).length().hypot(cable.height)
      edit peak = found.peak_kn.get_or_insert(cable.name, 0.0)
      tension = look_up(
        cable.points,
        100.0 * (reach + cable.on_deck - cable.cut) / cable.cut,
      ) else {
        peak = cable.points[cable.points.size - 1].1
        cable.has_parted = true
        if cable.working is not none { found.note("{cable.name} is overloaded", tick) }
        found.note("{cable.name} parts", tick)
        continue
      }

      peak = max(peak, tension)
      if cable.working is some(most) and tension > most {
        found.note("{cable.name} is overloaded", tick)
      }

      pull = (cable.bollard - fairlead) * (tension / reach)
      force += pull
      moment += pull.cross(fairlead - hull.centre)
      on_bollards[cable.bollard_index] += Vec3.of(-pull, tension * cable.height / reach)
    }

    for i, (name, safe_load) in safe_loads {
      most = safe_load else continue
      edit peak = found.peak_bollard_kn.get_or_insert(name, 0.0)
      peak = max(peak, on_bollards[i].length())
      if on_bollards[i].length() > most { found.note("bollard {name} is overloaded", tick) }
    }

    for (name, face, points) in buffers {
      ahead = (face - hull.centre).dot(hull.bow)
      round_the_end = max(ahead.abs() - flat / 2.0, 0.0) / (length / 2.0 - flat / 2.0)
      pressed = beam / 2.0 * (1.0 - round_the_end * round_the_end)
        - quay_side * (face - hull.centre).dot(hull.starboard)
      (full_m, full_kn) = points[points.size - 1]
      edit peak = found.peak_fender_pct.get_or_insert(name, 0.0)
      peak = max(peak, 100.0 * pressed / full_m)
      if pressed > full_m { found.note("{name} bottoms out", tick) }

      reaction = look_up(points, pressed) else (full_kn + (pressed - full_m) * stiffest(points))
      force -= hull.starboard * (quay_side * reaction)
      moment -= quay_side * reaction * ahead
    }

    for (name, door) in doors {
      aboard = vec2(door.x_m, quay_side * beam / 2.0)
      shift = hull.place(aboard) - landed.place(aboard)
      moved = vec2(shift.dot(marks.bow), shift.dot(marks.starboard)).abs()
      edit peak = found.peak_door_m.get_or_insert(name, moved)
      peak = peak.max(moved)
      if moved.x > door.closes_along_m or moved.y > door.closes_across_m {
        found.note("{name} closes", tick)
      }

      if max(moved.x, moved.y) > door.falls_at_m { found.note("{name} falls", tick) }
    }

    if cut_off is none and peaks_until_s is some(until_s) and seconds_at(tick) >= until_s {
      cut_off = found
    }

    if cables.all(cable => cable.has_parted) {
      found.note("adrift", tick)
      break
    }

    if (hull.heading_deg - marks.heading_deg).abs() > 10.0 {
      found.note("swings out", tick)
      break
    }

    dt = if tick < 0 { settling_tick_s } else { 1.0 / F64(ticks_per_second) }
    damping_s = if tick < 0 { settling_damping_s } else { usual_damping_s }
    Hull { u, v, r, .. } = hull
    moment -= water * length.powi(4) / 32.0 * r * r.abs()
    ahead = force.dot(hull.bow) - 0.1 * water * beam * u * u.abs()
    sideways = force.dot(hull.starboard) - water * length * v * v.abs()
    hull.u += dt * (ahead / surge_mass - u / damping_s)
    hull.v += dt * (sideways / sway_mass - v / damping_s)
    hull.r += dt * (moment / (sway_mass * length * length / 16.0) - r / damping_s)
    hull = Hull {
      ..Hull.heading(hull.heading_deg + (dt * hull.r).to_degrees()),
      centre: hull.place(vec2(hull.u, hull.v) * dt),
      u: hull.u,
      v: hull.v,
      r: hull.r,
    }
  }

  Outcome { ..(cut_off else found), failures: found.failures }
}

fn wind_at(air: [Vec2<F64>], tick: Int) -> Vec2<F64> {
  (before, after) = (air[tick / ticks_per_second], air[tick / ticks_per_second + 1])
  before + (after - before) * (F64(tick % ticks_per_second) / F64(ticks_per_second))
}

// The wind's velocity at each second. A berth's mirror image gets the mirror image of its gusts.
fn gusts(weather: Weather, quay_side: F64) -> List<Vec2<F64>> {
  mean = weather.mean_kt * 0.514444
  deviation = mean * (weather.gust_factor - 1.0) / 2.5
  var rng = random.new(weather.seed), along = 0.0, across = 0.0, air = List<Vec2<F64>>()
  for second in 0..=weather.seconds {
    risen = min(F64(second) / 120.0, 1.0)
    full = toward(weather.from_deg + 180.0) * (mean + deviation * along)
      + toward(weather.from_deg + 90.0) * (0.75 * deviation * across * quay_side)
    air.push(full * (3.0 * risen.powi(2) - 2.0 * risen.powi(3)))

    fresh = (1.0 - (-2.0 / 15.0).exp()).sqrt()
    along = along * (-1.0 / 15.0).exp() + fresh * rng.normal()
    across = across * (-1.0 / 15.0).exp() + fresh * rng.normal()
  }

  air
}

type Points = List<(F64, F64)>

data Door { x_m: F64, closes_along_m: F64, closes_across_m: F64, falls_at_m: F64 }
Door is json.Json

data Cable {
  name: Text,
  fairlead: Vec2<F64>,  // ahead and to starboard
  bollard: Vec2<F64>,   // on the map
  bollard_index: Int,
  height: F64,
  on_deck: F64,
  cut: F64,
  points: Points,
  working: F64?,
  has_parted: Bool = false,
}

fn read_cables(root: Node, layout_name: Str, marks: Hull, quay_side: F64) -> List<Cable> {
  half_beam = root.at("ship").at("beam_m").float() / 2.0
  root.at("layouts").at(layout_name).entries().map(member => {
    plan = member.value
    aboard = root.at("fairleads").at(plan.at("fairlead").text())
    ashore = root.at("bollards").at(plan.at("bollard").text())
    rope = root.at("ropes").at(plan.at("rope").text())
    points = rope.at("stretch_pct_to_kn").decode<Points>()
    working_pct = rope.at("working_load_pct").opt_float()
    fairlead =
      vec2(aboard.at("x_m").float(), quay_side * (half_beam - float_or(aboard, "inboard_m", 0.0)))
    bollard = marks.place(
      vec2(ashore.at("x_m").float(), quay_side * (half_beam + ashore.at("setback_m").float()))
    )
    height = aboard.at("height_m").float()
    on_deck = float_or(aboard, "on_deck_m", 0.0)
    taut = (bollard - marks.place(fairlead)).length().hypot(height) + on_deck
    stretch = look_up(points.map(point => (point.1, point.0)), plan.at("pretension_kn").float())
      else panic("the pretension is on the curve")
    bollard_index = root.at("bollards")
        .entries()
        .list()
        .find_where(each => each.name == plan.at("bollard").text())
      else panic("the bollard is in the file")
    Cable {
      name: member.name,
      fairlead,
      bollard,
      bollard_index,
      height,
      on_deck,
      cut: taut * 100.0 / (100.0 + stretch),
      points,
      working: working_pct.map(pct => pct / 100.0 * points[points.size - 1].1),
    }
  })
}

fn float_or(object: Node, name: Str, usual: F64) -> F64 {
  if object.get(name) is some(value) { value.float() } else { usual }
}

fn stiffest(points: Points) -> F64 {
  slopes = List.filled_by(
    points.size - 1,
    i => (points[i + 1].1 - points[i].1) / (points[i + 1].0 - points[i].0),
  )
  slopes.map(slope => slope.abs()).max() else panic("a curve has two points")
}

// This is none past the last point.
fn look_up(points: Points, at: F64) -> F64? {
  i = try points.find_where(point => point.0 >= at)
  if i == 0 { return 0.0 }
  slope = (points[i].1 - points[i - 1].1) / (points[i].0 - points[i - 1].0)
  points[i].1 - slope * (points[i].0 - at)
}
