// Where a moored ship lies in a calm, once her lines have hauled her in against the fenders.
import ./berth { Berth }
import ./layout { Layout }
import ./ship { Body, Motions, Pose, Ship }
import ./wind

// A ship that swings once in ten minutes has under a millimetre to go at this acceleration.
const still_m_per_s2 = 1e-7

const max_settling_s = 3600

// If a line parts before she's at rest, or she's still creeping after an hour, this is as far as
// she got, and a run that starts here plays out the rest.
pub fn resting_pose(berth: Berth, layout: Layout, steps_per_second: Int) -> Pose {
  first = let_go(berth, layout, steps_per_second, Pose.on_marks(), free_s: 0)
  if not first.would_part { return first.pose }

  // The line may hold once she has been stopped there. It has to last a whole run in a calm.
  run_s = wind.build_up_s + 60 * berth.testing.minutes
  second = let_go(berth, layout, steps_per_second, first.pose, free_s: run_s)
  if second.would_part { first.pose } else { second.pose }
}

// The last place at which every line was whole, and whether one would part just beyond it.
data Progress { pose: Pose, would_part: Bool }

// She swings freely at first. After that she's stopped whenever the load on her turns against her
// motion, so that she never swings past her place.
fn let_go(
  berth: Berth,
  layout: Layout,
  steps_per_second: Int,
  from: Pose,
  free_s: Int,
) -> Progress {
  step_s = 1.0 / F64(steps_per_second)
  var lines = layout.ties.map(tie => tie.line), fenders = copy berth.fenders
  var body = Body { pose: from }, reached = from
  for step in 0..(free_s + max_settling_s) * steps_per_second {
    var load = Motions {}
    for edit line in lines { load += line.pull(body.pose) }
    for edit fender in fenders { load += fender.push(berth.ship, body.pose) }
    if lines.any(line => line.is_broken) { return Progress { pose: reached, would_part: true } }

    reached = body.pose
    if is_balanced(berth.ship, load) { break }

    is_free = step < free_s * steps_per_second
    if not is_free and power(load, body.velocity) <= 0.0 { body = Body { pose: reached } }
    body.advance(berth.ship, load, step_s)
  }

  Progress { pose: reached, would_part: false }
}

fn is_balanced(ship: Ship, load: Motions) -> Bool {
  inertia = ship.inertia()
  load.surge.abs() / inertia.surge < still_m_per_s2
    and load.sway.abs() / inertia.sway < still_m_per_s2
    and load.yaw.abs() / inertia.yaw * ship.length_m / 2.0 < still_m_per_s2
}

fn power(load: Motions, velocity: Motions) -> F64 {
  load.surge * velocity.surge + load.sway * velocity.sway + load.yaw * velocity.yaw
}
