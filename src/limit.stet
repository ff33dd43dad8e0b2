// The wind limit in one direction.
//
// A ship can ride out one speed and fail in a lower one, since slack lines make her motion
// irregular. So the search never bisects. It climbs from calm, a knot at a time.
import ./berth { Berth }
import ./layout { Layout }
import ./simulation { simulate }
import ./wind { Knots, Wind }

pub type Limit =
  | fails_in_calm
  | up_to(Knots)     // One knot more fails.
  | at_least(Knots)  // Nothing faster was tried.

// The highest mean wind that the limit allows, which is -1 if it doesn't allow even a calm.
pub fn Limit.knots(self) -> Int {
  match self {
    :fails_in_calm => -1
    :up_to(knots) | :at_least(knots) => knots
  }
}

// With this wind's direction and gust factor, but at this speed, no seed has a failure.
pub spec fn rides_out(berth: Berth, layout: Layout, weather: Wind, mean_kt: Knots) -> Bool {
  every seed in berth.testing.seeds {
    simulate(berth, layout, Wind { ..weather, mean_kt }, seed).events.is_empty()
  }
}

// Tries each speed from calm up to the strongest wind's, with that wind's direction and gust
// factor.
pub fn search(berth: Berth, layout: Layout, strongest: Wind) -> Limit {
  // A limit never lies above a speed that fails, and is no lower than it has to be.
  claim -1 <= result.knots() <= strongest.mean_kt
  claim every knots in 0..=result.knots() { rides_out(berth, layout, strongest, knots) }
  claim (result is :at_least(_)) == (result.knots() == strongest.mean_kt)
  claim if result.knots() < strongest.mean_kt {
    not rides_out(berth, layout, strongest, result.knots() + 1)
  }

  for mean_kt in 0..strongest.mean_kt + 1 {
    if has_failure(berth, layout, Wind { ..strongest, mean_kt }) {
      return if mean_kt == 0 { :fails_in_calm } else { :up_to(mean_kt - 1) }
    }
  }

  :at_least(strongest.mean_kt)
}

pub fn has_failure(berth: Berth, layout: Layout, weather: Wind) -> Bool {
  berth.testing.seeds.any(seed => not simulate(berth, layout, weather, seed).events.is_empty())
}

// The limit for a wind that may come from any of several directions.
pub fn lowest(limits: [Limit]) -> Limit {
  require limits.size > 0
  claim limits.has(result) and every other in limits { result.knots() <= other.knots() }

  limits.min_by(each => each.knots()) else panic("there's at least one")
}
