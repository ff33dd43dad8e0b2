// A bollard that has a safe load, and the pull of the lines that are made fast to it.
import vectors { Vec3, vec3 }
import ./layout { Layout }
import ./line { Line }
import ./numbers { rounding_kn, share_to_pass }
import ./ship { Move, Pose }

// It only watches its lines, and never gives way.
pub type RatedBollard {
  pub readonly name: Text,
  pub readonly safe_load_kn: F64,
  pub readonly holds: List<Int>,  // its lines that haven't parted, by their places in the layout
  pub readonly peak_kn: F64 = 0.0,
  pub readonly overloaded_s: F64? = none,  // when that first happened
}
  claim every method {
    @name == old @name and identical(@safe_load_kn, old @safe_load_kn)
  }

// The bollards that have a safe load and that the layout uses, in the file's order.
pub fn rated_in(layout: Layout) -> List<RatedBollard> {
  layout.bollards.filter_map((name, plan) => {
    holds = List.filled_by(layout.ties.size, i => i).filter(i => layout.ties[i].bollard == name)
    if holds.is_empty() { return none }
    RatedBollard { name, safe_load_kn: try plan.safe_load_kn, holds }
  })
}

// Takes the pull of lines that have just been stretched through this move.
pub fn RatedBollard.follow(edit self, lines: [Line], move: Move) {
  // A line pulls hardest as it parts, which the pull at the end of the move wouldn't show.
  var start = 0.0
  while @first_parting(lines, move) is some(share) {
    @bear(lines, move, start, share)
    @holds.retain(i => not lines[i].is_broken or lines[i].share_of_move_survived(move) > share)
    start = share
  }

  @bear(lines, move, start, 1.0)
}

// How far into the move the first of its lines parted, if one did.
fn RatedBollard.first_parting(self, lines: [Line], move: Move) -> F64? {
  @holds.filter(i => lines[i].is_broken).map(i => lines[i].share_of_move_survived(move)).min()
}

// The start and the end are shares of the move, and no line parts between them.
fn RatedBollard.bear(edit self, lines: [Line], move: Move, start: F64, end: F64) {
  load_kn = @load_kn(lines, move.pose_at(end))
  @peak_kn = max(@peak_kn, load_kn)
  if @overloaded_s is none and load_kn > @safe_load_kn + rounding_kn {
    passed = share_to_pass(@safe_load_kn, @load_kn(lines, move.pose_at(start)), load_kn)
    @overloaded_s = move.seconds_at(start + passed * (end - start))
  }
}

// Pulls add with their directions, so opposed lines partly cancel.
fn RatedBollard.load_kn(self, lines: [Line], pose: Pose) -> F64 {
  var total = vec3(0.0, 0.0, 0.0)
  for i in @holds { total += lines[i].pull_on_bollard(pose) }
  total.length()
}

// The highest load so far, as a percentage of the safe load.
pub fn RatedBollard.peak_pct(self) -> F64 { 100.0 * @peak_kn / @safe_load_kn }
