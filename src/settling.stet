// Where a moored ship lies in a calm, once her lines have hauled her in against the fenders.
import ./berth { Berth }
import ./layout { Layout }
import ./ship { Body, Motions, Pose, Ship }

// A ship that swings once in ten minutes has under a millimetre to go at this acceleration.
const still_m_per_s2 = 1e-7

const max_settling_s = 3600

// She's let go from her marks, and stopped whenever the load on her turns against her motion, so
// that she never swings past her place. If a line would part first, or she's still creeping after
// an hour, this is as far as she got, and a run that starts here plays out the rest.
pub fn resting_pose(berth: Berth, layout: Layout, steps_per_second: Int) -> Pose {
  step_s = 1.0 / F64(steps_per_second)
  var lines = layout.ties.map(tie => tie.line), fenders = copy berth.fenders
  var body = Body {}, reached = body.pose
  for _ in 0..max_settling_s * steps_per_second {
    var load = Motions {}
    for edit line in lines { load += line.pull(body.pose) }
    for edit fender in fenders { load += fender.push(berth.ship, body.pose) }
    if lines.any(line => line.is_broken) { break }

    reached = body.pose
    if is_balanced(berth.ship, load) { break }
    if power(load, body.velocity) <= 0.0 { body = Body { pose: reached } }
    body.advance(berth.ship, load, step_s)
  }

  reached
}

fn is_balanced(ship: Ship, load: Motions) -> Bool {
  inertia = ship.inertia()
  load.surge.abs() / inertia.surge < still_m_per_s2
    and load.sway.abs() / inertia.sway < still_m_per_s2
    and load.yaw.abs() / inertia.yaw * ship.length_m / 2.0 < still_m_per_s2
}

fn power(load: Motions, velocity: Motions) -> F64 {
  load.surge * velocity.surge + load.sway * velocity.sway + load.yaw * velocity.yaw
}
