// Runs one wind with every seed, and puts the worst run first.
import ./berth { Berth }
import ./layout { Layout }
import ./simulation { Run, simulate }
import ./wind { Wind }

// Runs that are equally bad stay in their seeds' order.
pub fn simulate_each_seed(berth: Berth, layout: Layout, weather: Wind) -> List<Run> {
  claim every seed in berth.testing.seeds {
    any run in result { identical(run, simulate(berth, layout, weather, seed)) }
  }

  // If any seed loses the ship, so does the one that's shown as the worst.
  claim every run in result {
    if any event in run.events { event.failure is :swings_out | :adrift } {
      any event in result[0].events { event.failure is :swings_out | :adrift }
    }
  }

  var runs = berth.testing.seeds.map(seed => simulate(berth, layout, weather, seed))
  runs.sort_by(rank)
  runs
}

// A worse run has a lower rank. Losing the ship counts most, since it ends a run before more lines
// can part. The peak is never negative, so its bits sort as it does, and unlike floats they have
// the total order that the claim above needs.
fn rank(run: Run) -> (Bool, Int, Int, u64) {
  is_lost = run.events.any(event => event.failure.is_loss())
  peak_pct = run.lines.map(line => line.peak_pct()).max() else panic("a layout has a line")
  (not is_lost, -run.lines.count(line => line.is_broken), -run.events.size, ~peak_pct.bits())
}
