# Notes

## Rules that must always hold
1. Ropes only pull. A slack rope does nothing.
2. Fenders only push. A fender that the hull has left does nothing.
3. A broken rope stays broken, and never holds the ship again.
4. No bollard receives more lines than it has places for.
5. A stated wind limit never includes, or lies above, a tested speed that failed. Here and in rule 6,
   a line past its working load or a bollard past its safe load has failed.
6. The gangways are never called open in a wind that was found to fail, or when a gentler wind from
   its bearing was. That goes for a forecast's rows, and for the winds that are tried between them.
7. If a gangway falls in a row's wind, or at a lower speed, that row names a fall or the loss of
   the ship.
8. The same files and seeds give the same answer, and every layout meets the same gusts.
9. The doors of a ship that lies at rest in a calm never move so as to close a gangway, however
   tight her lines.
10. Working loads and safe loads only add failures. Adding or lowering one never changes how the ship
    moves or when a line parts, raises a wind limit, or opens a forecast's row that was closed.
11. Closing a bollard leaves no line on it, drops no line, and moves none without saying so.

## Other rules
### Files and options
- A file is checked whole before any option applies, so a mistake in any layout refuses it.
- A file is refused if it has an overfull bollard, no gangway, no layout, an empty layout, no fender
  beside the flat side, a fairlead or door beyond the ship's ends, a name that's used twice, or a
  pretension that would break its rope.
- If only some ropes or bollards have their load, the refusal names the first that lacks one. Ropes
  come first.
- A mooring that would need over 1,000 steps a second is refused, whether it's the file's or the
  result of closing a bollard.
- Mean winds are whole knots, up to 200. A run lasts up to a day, there are up to 360 directions,
  and the berth's gust factor is from 1 to 10.
- A refusal of `--layout` or `--close-bollard` gives every name that isn't in the file.

### Closed bollards
- A line can't move to a bollard at the very spot of its fairlead, since it can't be rigged there.
- Lines move one at a time, so two from one bollard may go to different ones. If several want the
  same last place, the earlier in the layout gets it, even if a later one has less far to walk.
- Distances between bollards that are within a billionth of a metre of the least are a tie.
- If several lines have nowhere to go, the refusal names the first.

### Runs
- Pretensions are set with the ship amidships at x = 0 and just touching the fenders. A run starts
  with her at rest where the lines then haul her.
- If her lines part one of their own as she settles, there's no safe wind. The run starts just
  before that, and the doors are measured from there.
- Loads while she settles don't count. An overload at rest is listed at 0.0 s.
- Each run begins with two more minutes in which the wind rises from calm. Failures count then too,
  and times are from the start of those minutes.
- A run ends as soon as the ship is lost.
- A fender that bottoms out goes on pushing.
- A line or a bollard is listed as overloaded once in a run, when that first happens. A line with a
  working load is always listed as overloaded before it parts.
- A load that's within a thousandth of a newton of its limit counts as equal to it, so a line that's
  hauled in to just its working load isn't overloaded by rounding.
- A line pulls on its bollard up to the moment that it parts, even if that's between two steps.
- Failures less than a step apart, which is up to 0.2 s, may be listed in either order.
- The worst seed is one that loses the ship, then the one with the most lines parted, the most
  failures, overloads included, and the line that's nearest its breaking load.

### Limits
- A sequence of failures ends at the first speed by which a line has parted and the ship has been
  lost. Where seeds disagree on what fails first, the worst one's order is given.
- If layouts tie in their worst direction, the sum of their limits decides.
- A limit of "80+ kt" means that nothing failed up to the top speed. "no safe wind" means that
  something failed in a calm.

### Forecasts
- A row's mean wind is rounded up, and its gust is raised by as much. That's done before any winds
  are compared, or worked out between rows.
- Gangways close at the last row before one that fails, and reopen at the first row after it that
  is itself followed by a safe one, or is the last.
- A closed row gives the first of these reasons that applies: its own failures, a gentler wind's,
  the next row's wind, the turn, a speed that the wind passes through.
- A row's own failures are those that come as the wind rises from calm to the row's, with any seed.
  It names the first overloaded line, the first overloaded bollard, the first failure that isn't an
  overload, the first gangway to fall, the first line to part, and the loss of the ship. Each comes
  once, in the sequence's order.
- A gentler wind's failure counts throughout its layout's forecast, earlier or later, and even if it
  lies between two rows of which one fails itself. An equal wind counts as gentler, and 0° and 360°
  are one bearing.
- A wind that a forecast has tried for a layout, as a row's, a lower speed or between rows, costs
  next to nothing when it comes up again. One that's written with both 0° and 360° is run for each.
