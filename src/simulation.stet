// Steps a moored ship through one seed's gusts, and records what fails.
part simulation_specs

import vectors { Vec2 }
import ./berth { Berth }
import ./failure { Failure }
import ./fender { Fender }
import ./gangway { Gangway }
import ./layout { Layout }
import ./line { Line }
import ./rated_bollard { RatedBollard }
import ./settling
import ./ship { Body, Motions, Pose, Ship, Step }
import ./time_step
import ./wind { Air, Wind }

// Past this turn, one of her ends may be against the quay wall, which isn't modelled.
const max_turn_deg = 10.0

pub data Event { seconds: F64, failure: Failure }

pub type Run {
  pub readonly seed: Int,
  pub readonly lines: List<Line>,
  pub readonly bollards: List<RatedBollard>,
  pub readonly fenders: List<Fender>,
  pub readonly gangways: List<Gangway>,
  pub readonly events: List<Event> = [],
  pub readonly track: ProofOnly<List<Pose>> = proof_only([]),  // where she lay as each step began
  at_rest: Pose,  // where she lay as the gangways were landed
  body: Body,
  previous_pose: Pose,
}
  // A broken rope stays broken.
  claim every method { stay_broken(old @lines, @lines) }

  // Nothing fails without an event. The limits rely on this, since they look only at the events.
  claim every method {
    if (old self).hides_nothing() { @hides_nothing() }
  }

  // Its bollards keep their safe loads, and their lines until something fails.
  claim every method { @has_same_bollards(old self) }

  // Its lines, fenders and gangways stay the ones that it started with, landed where they were.
  claim every method { @has_same_gear(old self) }

pub fn simulate(berth: Berth, layout: Layout, weather: Wind, seed: Int) -> Run uses nothing {
  // It records a failure just when there's a cause for one.
  claim result.hides_nothing()
  claim time_step.steps_per_second(berth.ship, berth.fenders, layout) is some(steps)
    and result.is_judged_rightly(berth, layout, steps)

  steps = time_step.steps_per_second(berth.ship, berth.fenders, layout)
    else panic("a berth that's too stiff is refused when it's read")
  simulate_in_steps(berth, layout, weather, seed, steps)
}

fn simulate_in_steps(
  berth: Berth,
  layout: Layout,
  weather: Wind,
  seed: Int,
  steps_per_second: Int,
) -> Run {
  require steps_per_second > 0
  claim result.hides_nothing()
  claim result.is_judged_rightly(berth, layout, steps_per_second)
  claim before Run.step(_, _, _, _, seconds) { seconds == 1.0 / F64(steps_per_second) }

  at_rest = settling.resting_pose(berth, layout, steps_per_second)
  var run = Run {
    seed,
    lines: layout.ties.map(tie => tie.line),
    bollards: rated_bollard.rated_in(layout),
    fenders: berth.fenders,
    gangways: berth.gangways,
    at_rest,
    body: Body { pose: at_rest },
    previous_pose: at_rest,
  }

  spec start = run
  var air = Air.new(weather, berth.orientation, seed)
  step_s = 1.0 / F64(steps_per_second)
  for second in 0..wind.build_up_s + 60 * berth.testing.minutes {
    invariant run.track.size == steps_per_second * second

    at_start = air.velocity()
    air.next_second()
    at_end = air.velocity()
    for step in 0..steps_per_second {
      invariant run.has_same_gear(start) and run.has_same_bollards(start) and run.hides_nothing()
      invariant run.events.is_empty()
        == every pose in run.track { is_secure(berth, layout, at_rest, pose) }
      invariant run.track.size == 0 or not run.body.pose.turn.abs() > (10.0).to_radians()
      invariant run.track.size == steps_per_second * second + step

      fraction = F64(step) * step_s
      now = F64(second) + fraction
      prove if run.events.is_empty() {
        run.is_secure(berth.ship, run.body.pose) == is_secure(berth, layout, at_rest, run.body.pose)
      } by {
        gear_is_judged_alike(run, start, berth, layout, run.body.pose)
      }

      run.step(berth.ship, at_start.mix(at_end, fraction), now, step_s)
      if run.ending() is some(failure) {
        prove if run.events.is_empty() and run.lines.size > 0 { not run.lines[0].is_broken }
        record(edit run.events, now, failure)
        return run
      }
    }
  }

  run
}

fn Run.step(edit self, ship: Ship, air_velocity: Vec2<F64>, now: F64, step_s: F64) {
  // She's moved once, by the wind, every line and every fender, and by nothing else.
  claim Body.advance.calls.size == 1
  claim before Body.advance(body, moved, load, seconds) {
    identical(body, old @body)
      and identical(moved, ship)
      and identical(seconds, step_s)
      and identical(
        load,
        wind.load_on(ship, body.pose.to_ship_axes(air_velocity))
          + total_pull(old @lines, body.pose)
          + total_push(old @fenders, ship, body.pose),
      )
  }

  // The first failure is recorded at the first step at which she isn't secure.
  claim identical(@track, old @track + [old @body.pose])
  claim if (old self).hides_nothing() {
    @events.is_empty() == ((old @events).is_empty() and (old self).is_secure(ship, old @body.pose))
  }

  pose = @body.pose
  @track = proof_only(@track + [pose])
  step = Step { from: @previous_pose, to: pose, end_s: now, duration_s: step_s }
  lines_load = @stretch_lines(step)
  prove every rated in @bollards {
    rated.is_past_safe_load(@lines, pose) == rated.is_past_safe_load(old @lines, pose)
  } by {
    rated_bollard.same_rigs_pull_alike(@lines, old @lines, rated.holds, pose)
  }

  @load_bollards(step)
  fenders_load = @press_fenders(ship, pose, now)
  @move_gangways(ship, pose, now)

  wind_load = wind.load_on(ship, pose.to_ship_axes(air_velocity))
  @previous_pose = pose
  @body.advance(ship, wind_load + lines_load + fenders_load, step_s)
}

fn Run.stretch_lines(edit self, step: Step) -> Motions {
  claim identical(result, total_pull(old @lines, step.to))
  claim if (old self).hides_nothing() {
    @events.is_empty()
      == ((old @events).is_empty() and every line in old @lines { not is_strained(line, step.to) })
  }

  // Broken lines never hold her, and lines that lead toward the quay never push her off it.
  claim if every line in @lines { line.is_broken } { result == Motions {} }
  claim if every line in @lines { line.lead.span(step.to).y < 0.0 } { not result.sway > 0.0 }

  var load = Motions {}
  for i, edit line in @lines {
    invariant if (old self).hides_nothing() {
      @events.is_empty()
        == ((old @events).is_empty()
          and every j in 0..i { not is_strained((old @lines)[j], step.to) })
    }

    was_overloaded = line.is_overloaded()
    was_broken = line.is_broken
    load += line.pull(step.to)

    // Several lines may fail in one step, and it matters which went first.
    if line.is_overloaded() and not was_overloaded {
      seconds = step.seconds_at(line.share_of_step_until_overload(step))
      record(edit @events, seconds, :line_overloaded(line.name))
    }

    if line.is_broken and not was_broken {
      seconds = step.seconds_at(line.share_of_step_survived(step))
      record(edit @events, seconds, :line_parts(line.name))
    }
  }

  load
}

fn Run.load_bollards(edit self, step: Step) {
  // Bollards only watch. They change no line, and so can't change how she moves.
  claim identical(self, Run { ..old self, bollards: @bollards, events: @events })
  claim if (old self).hides_nothing() {
    @events.is_empty() == ((old @events).is_empty() and hold(old @bollards, @lines, step.to))
  }

  for i, edit rated in @bollards {
    invariant if (old self).hides_nothing() {
      @events.is_empty()
        == ((old @events).is_empty()
          and every j in 0..i { not (old @bollards)[j].is_past_safe_load(@lines, step.to) })
    }

    was_overloaded = rated.overloaded_s is not none
    rated.follow(@lines, step)
    if rated.overloaded_s is some(seconds) and not was_overloaded {
      record(edit @events, seconds, :bollard_overloaded(rated.name))
    }
  }
}

fn Run.press_fenders(edit self, ship: Ship, pose: Pose, now: F64) -> Motions {
  claim identical(result, total_push(old @fenders, ship, pose))
  claim if (old self).hides_nothing() {
    @events.is_empty()
      == ((old @events).is_empty()
        and every fender in old @fenders { not fender.is_crushed(ship, pose) })
  }

  // Together, the fenders never draw her in or hold her fore and aft.
  claim result.sway >= 0.0 and result.surge == 0.0

  var load = Motions {}
  for i, edit fender in @fenders {
    invariant identical(load, total_push((old @fenders)[..i], ship, pose))

    had_bottomed_out = fender.has_bottomed_out()
    load += fender.push(ship, pose)
    if fender.has_bottomed_out() and not had_bottomed_out {
      record(edit @events, now, :fender_bottoms_out(fender.name))
    }
  }

  load
}

fn Run.move_gangways(edit self, ship: Ship, pose: Pose, now: F64) {
  claim if (old self).hides_nothing() {
    @events.is_empty()
      == ((old @events).is_empty()
        and every gangway in old @gangways { gangway.plan.allows(ship, @at_rest, pose) })
  }

  for edit gangway in @gangways {
    was_closed = gangway.must_close()
    had_fallen = gangway.has_fallen()
    gangway.follow(ship, @at_rest, pose)
    if gangway.must_close() and not was_closed {
      record(edit @events, now, :gangway_closes(gangway.name))
    }

    if gangway.has_fallen() and not had_fallen {
      record(edit @events, now, :gangway_falls(gangway.name))
    }
  }
}

// The failure that ends the run early, if there is one.
fn Run.ending(self) -> Failure? {
  if @lines.all(line => line.is_broken) { return :adrift }
  if @body.pose.turn.abs() > max_turn_deg.to_radians() { :swings_out } else { none }
}

// Keeps the events in order of time.
fn record(edit events: List<Event>, seconds: F64, take failure: Failure) {
  events.insert(events.partition_point(event => event.seconds <= seconds), Event {
    seconds,
    failure,
  })
}
