// How short a step the simulation of a mooring needs.
import ./fender { Fender }
import ./layout { Layout }
import ./ship { Ship }

const swing_radians_per_step = 0.2
const min_steps_per_second = 5.0

// Enough steps to follow the ship's fastest swing, with every line and fender at its stiffest.
// This is none if that takes over 1,000, as it would for a ship that shook 30 times a second.
pub fn steps_per_second(ship: Ship, fenders: [Fender], layout: Layout) -> Int? {
  rate_squared = layout.ties.sum(
    tie => tie.line.max_kn_per_m() * ship.mobility(tie.line.lead.fairlead.length())
  )
    + fenders.sum(
      fender => fender.max_kn_per_m() * ship.mobility(min(fender.x_m.abs(), ship.length_m / 2.0))
    )
  max(rate_squared.sqrt() / swing_radians_per_step, min_steps_per_second).ceil().to_int(1, 1000)
}
