// The terms in which simulation.stet's claims are written, and the lemma that they need.
part of simulation

// A run with no failure lasted two minutes of build-up and all of its own, and she was secure at
// every step. A run with a failure had a cause for one.
spec fn Run.is_judged_rightly(self, berth: Berth, layout: Layout, steps_per_second: Int) -> Bool {
  at_rest = settling.resting_pose(berth, layout, steps_per_second)
  was_secure = every pose in @track { is_secure(berth, layout, at_rest, pose) }
  has_swung_out = @body.pose.turn.abs() > (10.0).to_radians()
  if @events.is_empty() {
    was_secure
      and not has_swung_out
      and @track.size == steps_per_second * 60 * (2 + berth.testing.minutes)
  } else {
    not was_secure or has_swung_out or layout.ties.is_empty()
  }
}

spec fn Run.hides_nothing(self) -> Bool {
  if @events.is_empty() {
    are_intact(@lines, @fenders, @gangways)
      and every rated in @bollards { rated.overloaded_s is none }
  }
}

spec fn are_intact(lines: [Line], fenders: [Fender], gangways: [Gangway]) -> Bool {
  every line in lines { line.is_intact() }
    and every fender in fenders { not fender.has_bottomed_out() }
    and every gangway in gangways { not gangway.must_close() }
}

spec fn stay_broken(before: [Line], after: [Line]) -> Bool {
  after.size == before.size and every i, line in before {
    if line.is_broken { after[i].is_broken }
  }
}

spec fn Run.has_same_gear(self, other: Run) -> Bool {
  identical(@at_rest, other.at_rest)
    and @lines.size == other.lines.size
    and @fenders.size == other.fenders.size
    and @gangways.size == other.gangways.size
    and every i, line in @lines { line.is_same_rig(other.lines[i]) }
    and every i, fender in @fenders { fender.is_same_mount(other.fenders[i]) }
    and every i, gangway in @gangways { identical(gangway.plan, other.gangways[i].plan) }
}

spec fn Run.has_same_bollards(self, other: Run) -> Bool {
  @bollards.size == other.bollards.size
    and if @events.is_empty() {
      other.events.is_empty()
        and if other.hides_nothing() {
          every i, rated in @bollards {
            identical(rated.safe_load_kn, other.bollards[i].safe_load_kn)
              and rated.holds == other.bollards[i].holds
          }
        }
    }
}

spec fn is_strained(line: Line, pose: Pose) -> Bool {
  line.is_overstretched(pose) or line.is_past_working_load(pose)
}

spec fn hold(bollards: [RatedBollard], lines: [Line], pose: Pose) -> Bool {
  every rated in bollards { not rated.is_past_safe_load(lines, pose) }
}

// With the ship here, no line is past its working load or its curve's end, no bollard is past its
// safe load, no fender is pressed past its curve, and each door is in its gangway's range of where
// it lay at rest.
spec fn is_secure(berth: Berth, layout: Layout, at_rest: Pose, pose: Pose) -> Bool {
  opaque
  every tie in layout.ties { not is_strained(tie.line, pose) }
    and hold(rated_bollard.rated_in(layout), layout.ties.map(tie => tie.line), pose)
    and every fender in berth.fenders { not fender.is_crushed(berth.ship, pose) }
    and every gangway in berth.gangways { gangway.plan.allows(berth.ship, at_rest, pose) }
}

// The same, of the run's own copies of the gear.
spec fn Run.is_secure(self, ship: Ship, pose: Pose) -> Bool {
  every line in @lines { not is_strained(line, pose) }
    and hold(@bollards, @lines, pose)
    and every fender in @fenders { not fender.is_crushed(ship, pose) }
    and every gangway in @gangways { gangway.plan.allows(ship, @at_rest, pose) }
}

spec fn total_pull(lines: [Line], pose: Pose) -> Motions {
  last = lines.last() else return Motions {}
  total_pull(lines[..lines.size - 1], pose) + last.load(pose)
}

spec fn total_push(fenders: [Fender], ship: Ship, pose: Pose) -> Motions {
  last = fenders.last() else return Motions {}
  total_push(fenders[..fenders.size - 1], ship, pose) + last.load(ship, pose)
}

proof fn gear_is_judged_alike(run: Run, start: Run, berth: Berth, layout: Layout, pose: Pose) {
  require run.has_same_gear(start), identical(start.lines, layout.ties.map(tie => tie.line))
  require identical(start.fenders, berth.fenders), identical(start.gangways, berth.gangways)
  require run.has_same_bollards(start), identical(start.bollards, rated_bollard.rated_in(layout))
  require start.hides_nothing()
  claim if run.events.is_empty() {
    run.is_secure(berth.ship, pose) == is_secure(berth, layout, run.at_rest, pose)
  }

  prove every rated in run.bollards {
    rated.is_past_safe_load(run.lines, pose) == rated.is_past_safe_load(start.lines, pose)
  } by {
    rated_bollard.same_rigs_pull_alike(run.lines, start.lines, rated.holds, pose)
  }

  prove every i, line in run.lines {
    is_strained(line, pose) == is_strained(layout.ties[i].line, pose)
  }

  prove every i, fender in run.fenders {
    fender.is_crushed(berth.ship, pose) == berth.fenders[i].is_crushed(berth.ship, pose)
  }
}
