// A mooring line: a rope from a winch, through a fairlead on the ship, to a bollard on the quay.
import json { Json }
import vectors { Vec2, Vec3, vec2, vec3 }
import ./curve { Curve }
import ./numbers { NonNegative, rounding_kn, share_to_pass }
import ./ship { Motions, Pose, Step, load_at }

// A share of a rope's breaking load.
pub type WorkingLoadPct = F64 where 0.0 < it < 100.0, "must be above 0 and below 100"

// A kind of rope. Its curve gives kilonewtons by percent of stretch, and ends where it breaks.
pub data Rope { stretch_pct_to_kn: Curve, working_load_pct: WorkingLoadPct? = none }
  where every i in 1..stretch_pct_to_kn.size {
    stretch_pct_to_kn[i].1 > stretch_pct_to_kn[i - 1].1
  }, "a rope's load must rise as it stretches"

pub Rope is Json

pub fn Rope.breaking_kn(self) -> F64 { curve.end(@stretch_pct_to_kn).1 }

pub fn Rope.working_kn(self) -> F64? { @working_load_pct.map(pct => @breaking_kn() * pct / 100.0) }

// The path that a line takes.
pub data Lead {
  fairlead: Vec2<F64>,   // in the ship's axes
  bollard: Vec2<F64>,    // in the berth's axes
  rise_m: F64 = 0.0,     // from the bollard up to the fairlead
  on_deck_m: F64 = 0.0,  // from the fairlead to the winch, which stretches too
}

// From the fairlead to the bollard as seen from above, in the ship's axes.
pub fn Lead.span(self, pose: Pose) -> Vec2<F64> { pose.seen_from_ship(@bollard) - @fairlead }

fn Lead.outboard_m(self, span: Vec2<F64>) -> F64 {
  (span.length_squared() + @rise_m * @rise_m).sqrt()
}

pub type Line {
  pub readonly name: Text,
  pub readonly lead: Lead,
  pub readonly is_broken: Bool = false,
  pub readonly peak_kn: F64 = 0.0,
  pub readonly rope: Rope,
  unstretched_m: F64,
}
  claim @peak_kn >= 0.0

  // A broken rope stays broken.
  claim every method {
    if old @is_broken { @is_broken }
  }

  // Once a line is rigged, it isn't moved, lengthened or swapped for another.
  claim every method { @is_same_rig(old self) }

pub spec fn Line.is_same_rig(self, other: Line) -> Bool {
  identical(self, Line { ..other, is_broken: @is_broken, peak_kn: @peak_kn })
}

pub table RiggingError | message: Str {
  no_span              | "its fairlead and its bollard are in the same place"
  too_tight            | "its pretension would break its rope"
}

// The winch hauls in to the pretension while the ship is on her marks, and is then braked.
pub fn Line.new(name: Str, rope: Rope, lead: Lead, pretension_kn: NonNegative) -> Line {
  claim if succeeds {
    result.name == name and identical(result.rope, rope) and identical(result.lead, lead)
  }

  // A line that's just been rigged is whole, and won't part until the ship moves.
  claim if succeeds {
    result.is_intact() and not result.is_overstretched(Pose.on_marks())
  }

  outboard_m = lead.outboard_m(lead.span(Pose.on_marks()))
  if outboard_m < 0.001 { fail RiggingError.no_span }
  if pretension_kn >= rope.breaking_kn() { fail RiggingError.too_tight }

  stretch_pct = curve.deformation_at(rope.stretch_pct_to_kn, pretension_kn)
    else panic("a curve reaches every load below its last")
  rigged = Line {
    name,
    lead,
    rope,
    unstretched_m: (outboard_m + lead.on_deck_m) / (1.0 + stretch_pct / 100.0),
  }

  // Rounding can take a pretension that's just under the breaking load past it.
  if rigged.is_overstretched(Pose.on_marks()) { fail RiggingError.too_tight }
  rigged
}

// The line as it was rigged, but with this working load in place of its rope's.
pub fn Line.with_working_load(self, pct: WorkingLoadPct) -> Line {
  claim result.is_intact()
  claim result.is_same_rig(Line { ..self, rope: Rope { ..@rope, working_load_pct: pct } })

  Line { ..self, rope: Rope { ..@rope, working_load_pct: pct }, is_broken: false, peak_kn: 0.0 }
}

// Stretches the line to where the ship lies, which may break it, and returns its load on her.
pub fn Line.pull(edit self, pose: Pose) -> Motions {
  // Ropes only pull: no part of the force points away from the bollard.
  claim not opposes(result.surge, @lead.span(pose).x)
  claim not opposes(result.sway, @lead.span(pose).y)

  // The force acts at the fairlead, and gives no other turning moment.
  claim result == Motions {}
    or identical(result.yaw, @lead.fairlead.x * result.sway - @lead.fairlead.y * result.surge)

  // A taut rope pulls straight toward its bollard, with the tension that its curve gives.
  claim identical(result, (old self).load(pose))
  claim if @is_taut(pose) and @lead.span(pose).x.abs() >= 0.001 { result.surge.abs() > 0.0 }
  claim if @is_taut(pose) and @lead.span(pose).y.abs() >= 0.001 { result.sway.abs() > 0.0 }

  // A rope breaks just when it's stretched past its curve. Slack or broken, it does nothing.
  claim @is_broken == (old @is_broken or @stretch_pct(pose) > curve.end(@rope.stretch_pct_to_kn).0)
  claim if @is_broken or @stretch_pct(pose) <= 0.0 { result == Motions {} }

  // It's overloaded just when it passes its working load, and easing it undoes nothing.
  claim @is_overloaded() == ((old self).is_overloaded() or @is_past_working_load(pose))

  if @is_broken { return Motions {} }
  stretch_pct = @stretch_pct(pose)
  if stretch_pct <= 0.0 { return Motions {} }
  if stretch_pct > curve.end(@rope.stretch_pct_to_kn).0 {
    @is_broken = true
    @peak_kn = @rope.breaking_kn()
    return Motions {}
  }

  tension_kn = curve.force_at(@rope.stretch_pct_to_kn, stretch_pct)
  @peak_kn = max(@peak_kn, tension_kn)

  // The upright part of the tension is taken by her buoyancy, so a steep line holds her less.
  span = @lead.span(pose)
  outboard_m = @lead.outboard_m(span)
  if outboard_m > 0.0 {
    load_at(@lead.fairlead, span * (tension_kn / outboard_m))
  } else {
    Motions {}
  }
}

// The load that a line should put on a ship that lies here.
pub spec fn Line.load(self, pose: Pose) -> Motions {
  span = @lead.span(pose)
  outboard_m = @lead.outboard_m(span)
  is_idle = @is_broken or @is_overstretched(pose) or @stretch_pct(pose) <= 0.0
  if is_idle or not outboard_m > 0.0 { return Motions {} }

  kn_per_m = curve.force_at(@rope.stretch_pct_to_kn, @stretch_pct(pose)) / outboard_m
  load_at(@lead.fairlead, vec2(span.x * kn_per_m, span.y * kn_per_m))
}

// A working load changes neither a line's load on the ship nor where it parts.
pub proof fn working_load_moves_nothing(line: Line, pct: WorkingLoadPct?, pose: Pose) {
  spec other = Line { ..line, rope: Rope { ..line.rope, working_load_pct: pct } }
  claim identical(other.load(pose), line.load(pose))
  claim other.is_overstretched(pose) == line.is_overstretched(pose)
}

// How the line would pull on its bollard if it were whole, in the ship's axes with z up.
pub fn Line.pull_on_bollard(self, pose: Pose) -> Vec3<F64> {
  // A slack line adds nothing.
  claim if @stretch_pct(pose) <= 0.0 { result == vec3(0.0, 0.0, 0.0) }

  span = @lead.span(pose)
  outboard_m = @lead.outboard_m(span)
  tension_kn = curve.force_at(@rope.stretch_pct_to_kn, @stretch_pct(pose))
  if not (tension_kn > 0.0 and outboard_m > 0.0) { return vec3(0.0, 0.0, 0.0) }
  vec3(-span.x, -span.y, @lead.rise_m) * (tension_kn / outboard_m)
}

// The line is whole and measurably stretched, and its length is a real one.
spec fn Line.is_taut(self, pose: Pose) -> Bool {
  not @is_broken
    and curve.resists(@rope.stretch_pct_to_kn, @stretch_pct(pose))
    and 0.001 <= @lead.outboard_m(@lead.span(pose)) <= 1e9
}

spec fn opposes(a: F64, b: F64) -> Bool { (a > 0.0 and b < 0.0) or (a < 0.0 and b > 0.0) }

fn Line.stretch_pct(self, pose: Pose) -> F64 {
  100.0 * ((@lead.outboard_m(@lead.span(pose)) + @lead.on_deck_m) / @unstretched_m - 1.0)
}

pub fn Line.is_overstretched(self, pose: Pose) -> Bool {
  @stretch_pct(pose) > curve.end(@rope.stretch_pct_to_kn).0
}

// With the ship here, the line would bear more than its working load, if it has one.
pub spec fn Line.is_past_working_load(self, pose: Pose) -> Bool {
  pct = @rope.working_load_pct else return false
  tension_kn = curve.force_at(@rope.stretch_pct_to_kn, @stretch_pct(pose))
  @is_overstretched(pose) or tension_kn > curve.end(@rope.stretch_pct_to_kn).1 * pct / 100.0 + 1e-6
}

pub fn Line.is_overloaded(self) -> Bool {
  // No line with a working load parts without being overloaded.
  claim if @is_broken and @rope.working_load_pct is not none { result }

  @rope.working_kn() is some(working_kn) and (@is_broken or @peak_kn > working_kn + rounding_kn)
}

pub spec fn Line.is_intact(self) -> Bool { not @is_broken and not @is_overloaded() }

// The highest tension so far, as a percentage of the breaking load.
pub fn Line.peak_pct(self) -> F64 { 100.0 * @peak_kn / @rope.breaking_kn() }

// The same, of the working load.
pub fn Line.peak_pct_of_working(self) -> F64? { 100.0 * @peak_kn / (try @rope.working_kn()) }

pub fn Line.max_kn_per_m(self) -> F64 {
  curve.steepest_slope(@rope.stretch_pct_to_kn) * 100.0 / @unstretched_m
}

// For a line that broke in this step, how far into the step it broke.
pub fn Line.share_of_step_survived(self, step: Step) -> F64 {
  share_to_pass(
    curve.end(@rope.stretch_pct_to_kn).0,
    @stretch_pct(step.from),
    @stretch_pct(step.to),
  )
}

// For a line that was first overloaded in this step, how far into the step that was.
pub fn Line.share_of_step_until_overload(self, step: Step) -> F64 {
  working_kn = @rope.working_kn() else panic("an overloaded line has a working load")
  breaking_pct = curve.end(@rope.stretch_pct_to_kn).0

  // Rounding mustn't put a working load that's a hair under the breaking load beyond it.
  working_pct = curve.deformation_at(@rope.stretch_pct_to_kn, min(working_kn, @rope.breaking_kn()))
    else panic("a curve reaches its last load")
  share_to_pass(min(working_pct, breaking_pct), @stretch_pct(step.from), @stretch_pct(step.to))
}
