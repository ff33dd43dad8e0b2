// A plain second model of a moored ship, for the simulation to be compared with. It reads the berth
// file for itself, works in the quay's axes with tiny steps, and assumes that the ship turns
// little.
import json { Node }

pub data Outcome { peak_kn: Map<Text, F64> = Map(), first_parting: (Text, F64)? = none }

// `air` is the wind's velocity along and off the quay at each second. This stops when a line parts.
pub fn outcome(file: Str, layout_name: Str, air: [(F64, F64)]) -> Outcome {
  doc = json.parse(file)
  hull = doc.at("ship")
  length = hull.at("length_m").float()
  beam = hull.at("beam_m").float()
  mass = hull.at("mass_t").float()
  water = 0.5 * 1.025 * hull.at("draft_m").float()
  front_area = hull.at("front_area_m2").float()
  side_area = hull.at("side_area_m2").float()
  side_centre = hull.at("side_area_centre_m").float()
  cables = read_cables(doc.root(), layout_name)
  buffers = doc.at("fenders").entries().map(member => {
    kind = doc.at("fender_types").at(member.value.at("type").text())
    (member.value.at("x_m").float(), kind.at("compression_m_to_kn").decode<Points>())
  })

  var found = Outcome {}, x = 0.0, y = 0.0, turn = 0.0, u = 0.0, v = 0.0, r = 0.0
  for tick in 0..(air.size - 1) * 100 {
    (before, after) = (air[tick / 100], air[tick / 100 + 1])
    wind_x = before.0 + (after.0 - before.0) * F64(tick % 100) / 100.0
    wind_y = before.1 + (after.1 - before.1) * F64(tick % 100) / 100.0
    angle = wind_y.atan2(wind_x) - turn
    pressure = 0.5 * 1.225 * (wind_x * wind_x + wind_y * wind_y) / 1000.0
    ahead = pressure * 0.8 * front_area * angle.cos()
    abeam = pressure * side_area * angle.sin()
    (sin, cos) = (turn.sin(), turn.cos())
    var force_x = ahead * cos - abeam * sin, force_y = ahead * sin + abeam * cos
    var moment = abeam * (side_centre - 0.2 * length * angle.cos())

    for cable in cables {
      arm_x = cable.fairlead.0 * cos - cable.fairlead.1 * sin
      arm_y = cable.fairlead.0 * sin + cable.fairlead.1 * cos
      (dx, dy) = (cable.bollard.0 - x - arm_x, cable.bollard.1 - y - arm_y)
      reach = dx.hypot(dy).hypot(cable.height)
      tension = look_up(cable.points, 100.0 * (reach + cable.on_deck - cable.cut) / cable.cut)
        else return Outcome { ..found, first_parting: (cable.name, F64(tick) / 100.0) }

      edit peak = found.peak_kn.get_or_insert(cable.name, 0.0)
      peak = max(peak, tension)
      force_x += tension * dx / reach
      force_y += tension * dy / reach
      moment += tension * (arm_x * dy - arm_y * dx) / reach
    }

    for (position, points) in buffers {
      reaction = look_up(points, -(y + (position - x) * turn)) else panic("a fender bottomed out")
      force_x -= reaction * turn
      force_y += reaction
      moment += reaction * (position - x)
    }

    u += 0.01 * ((force_x - 0.1 * water * beam * u * u.abs()) / (1.1 * mass) - u / 100.0)
    v += 0.01 * ((force_y - water * length * v * v.abs()) / (1.8 * mass) - v / 100.0)
    moment -= water * length.powi(4) / 32.0 * r * r.abs()
    r += 0.01 * (moment / (1.8 * mass * length * length / 16.0) - r / 100.0)
    x += 0.01 * u
    y += 0.01 * v
    turn += 0.01 * r
  }

  found
}

type Points = List<(F64, F64)>

data Cable {
  name: Text,
  fairlead: (F64, F64),
  bollard: (F64, F64),
  height: F64,
  on_deck: F64,
  cut: F64,
  points: Points,
}

fn read_cables(root: Node, layout_name: Str) -> List<Cable> {
  side = -root.at("ship").at("beam_m").float() / 2.0
  root.at("layouts").at(layout_name).entries().map(member => {
    plan = member.value
    aboard = root.at("fairleads").at(plan.at("fairlead").text())
    ashore = root.at("bollards").at(plan.at("bollard").text())
    points = root.at("ropes").at(plan.at("rope").text()).at("stretch_pct_to_kn").decode<Points>()
    fairlead = (aboard.at("x_m").float(), side + aboard.at("inboard_m").float())
    bollard = (ashore.at("x_m").float(), side - ashore.at("setback_m").float())
    height = aboard.at("height_m").float()
    on_deck = aboard.at("on_deck_m").float()
    taut = (bollard.0 - fairlead.0).hypot(bollard.1 - fairlead.1).hypot(height) + on_deck
    stretch = look_up(points.map(point => (point.1, point.0)), plan.at("pretension_kn").float())
      else panic("the pretension is on the curve")
    Cable {
      name: member.name,
      fairlead,
      bollard,
      height,
      on_deck,
      cut: taut * 100.0 / (100.0 + stretch),
      points,
    }
  })
}

// This is none past the last point.
fn look_up(points: Points, at: F64) -> F64? {
  i = try points.find_where(point => point.0 >= at)
  if i == 0 { return 0.0 }
  slope = (points[i].1 - points[i - 1].1) / (points[i].0 - points[i - 1].0)
  points[i].1 - slope * (points[i].0 - at)
}
