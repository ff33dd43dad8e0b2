// A bollard that has a safe load, and the pull of the lines that are made fast to it.
import vectors { Vec3, vec3 }
import ./layout { Layout }
import ./line { Line }
import ./numbers { rounding_kn, share_to_pass }
import ./ship { Pose, Step }

// It only watches its lines, and never gives way.
pub type RatedBollard {
  pub readonly name: Text,
  pub readonly safe_load_kn: F64,
  pub readonly holds: List<Int>,  // its lines that haven't parted, by their places in the layout
  pub readonly peak_kn: F64 = 0.0,
  pub readonly overloaded_s: F64? = none,  // when that first happened
}
  claim every method {
    @name == old @name and identical(@safe_load_kn, old @safe_load_kn)
  }

// The bollards that have a safe load and that the layout uses, in the file's order.
pub fn rated_in(layout: Layout) -> List<RatedBollard> {
  claim every rated in result { rated.overloaded_s is none }

  // Each has its own safe load and its own lines, and no line's bollard is left out.
  claim every rated in result {
    layout.bollards.get(rated.name) is some(plan)
      and plan.safe_load_kn == rated.safe_load_kn
      and rated.holds == lines_on(layout, rated.name)
  }

  claim every name, plan in layout.bollards {
    if plan.safe_load_kn is not none and not lines_on(layout, name).is_empty() {
      any rated in result { rated.name == name }
    }
  }

  layout.bollards.filter_map((name, plan) => {
    holds = lines_on(layout, name)
    if holds.is_empty() { return none }
    RatedBollard { name, safe_load_kn: try plan.safe_load_kn, holds }
  })
}

fn lines_on(layout: Layout, name: Str) -> List<Int> {
  // Each line that's made fast to it comes once, and no other does.
  claim every i in result { 0 <= i < layout.ties.size and layout.ties[i].bollard == name }
  claim every i, tie in layout.ties {
    if tie.bollard == name { result.has(i) }
  }

  claim every i in 1..result.size { result[i - 1] < result[i] }

  var found = List<Int>()
  for i, tie in layout.ties {
    if tie.bollard == name { found.push(i) }
  }

  found
}

pub spec fn combined_pull(lines: [Line], holds: [Int], pose: Pose) -> Vec3<F64> {
  last = holds.last() else return vec3(0.0, 0.0, 0.0)
  line = lines.get(last) else return vec3(0.0, 0.0, 0.0)
  combined_pull(lines, holds[..holds.size - 1], pose) + line.pull_on_bollard(pose)
}

// With the ship here, its lines together pull with more than its safe load.
pub spec fn RatedBollard.is_past_safe_load(self, lines: [Line], pose: Pose) -> Bool {
  combined_pull(lines, @holds, pose).length() > @safe_load_kn + 1e-6
}

// A line's pull doesn't depend on what it has been through.
pub proof fn same_rigs_pull_alike(lines: [Line], others: [Line], holds: [Int], pose: Pose) {
  require lines.size == others.size, every i, line in lines { line.is_same_rig(others[i]) }
  claim identical(combined_pull(lines, holds, pose), combined_pull(others, holds, pose))

  if holds.size > 0 {
    same_rigs_pull_alike(lines, others, holds[..holds.size - 1], pose)
  }
}

// Takes the pull of lines that have just been stretched through this step.
pub fn RatedBollard.follow(edit self, lines: [Line], step: Step) {
  // Easing its lines undoes nothing, and only a line that has parted is left out of its load.
  claim if old @overloaded_s is not none { identical(@overloaded_s, old @overloaded_s) }
  claim every i in old @holds { lines[i].is_broken or @holds.has(i) }
  claim every i in @holds { not lines[i].is_broken }
  claim if @is_past_safe_load(lines, step.to) { @overloaded_s is not none }

  // Unless a line parts, it's overloaded only then.
  claim if every line in lines { not line.is_broken } {
    @holds == old @holds
      and (@overloaded_s is none)
        == (old @overloaded_s is none and not @is_past_safe_load(lines, step.to))
  }

  // A line pulls hardest as it parts, which the pull at the end of the step wouldn't show.
  var start = 0.0
  while @first_parting(lines, step) is some(share) {
    invariant if old @overloaded_s is not none { identical(@overloaded_s, old @overloaded_s) }
    invariant every i in old @holds {
      @holds.has(i) or (0 <= i < lines.size and lines[i].is_broken)
    }

    @bear(lines, step, start, share)
    @holds.retain(i => not lines[i].is_broken or lines[i].share_of_step_survived(step) > share)
    start = share
  }

  @bear(lines, step, start, 1.0)
}

// How far into the step the first of its lines parted, if one did.
fn RatedBollard.first_parting(self, lines: [Line], step: Step) -> F64? {
  claim (result is none) == every i in @holds { not lines[i].is_broken }

  @holds.filter(i => lines[i].is_broken).map(i => lines[i].share_of_step_survived(step)).min()
}

// The start and the end are shares of the step, and no line parts between them.
fn RatedBollard.bear(edit self, lines: [Line], step: Step, start: F64, end: F64) {
  claim @holds == old @holds
  claim if old @overloaded_s is not none { identical(@overloaded_s, old @overloaded_s) }
  claim if end == 1.0 {
    (@overloaded_s is none)
      == (old @overloaded_s is none and not @is_past_safe_load(lines, step.to))
  }

  load_kn = @load_kn(lines, step.pose_at(end))
  @peak_kn = max(@peak_kn, load_kn)
  if @overloaded_s is none and load_kn > @safe_load_kn + rounding_kn {
    passed = share_to_pass(@safe_load_kn, @load_kn(lines, step.pose_at(start)), load_kn)
    @overloaded_s = step.seconds_at(start + passed * (end - start))
  }
}

// Pulls add with their directions, so opposed lines partly cancel.
fn RatedBollard.load_kn(self, lines: [Line], pose: Pose) -> F64 {
  claim identical(result, combined_pull(lines, @holds, pose).length())

  var total = vec3(0.0, 0.0, 0.0)
  for done, i in @holds {
    invariant identical(total, combined_pull(lines, @holds[..done], pose))

    total += lines[i].pull_on_bollard(pose)
  }

  total.length()
}

// The highest load so far, as a percentage of the safe load.
pub fn RatedBollard.peak_pct(self) -> F64 { 100.0 * @peak_kn / @safe_load_kn }
