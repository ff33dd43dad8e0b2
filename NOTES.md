# Notes

## Open questions
- Should a second `--gust-factor`, `--working-load`, `--from` or `--wind` be refused? They can't add
  up as `--seed` does. For now the last one counts, even if an earlier one was stricter.

## Rules that must always hold
1. Ropes only pull. A slack rope does nothing.
2. Fenders only push. A fender that the hull has left does nothing.
3. A broken rope stays broken, and never holds the ship again.
4. No bollard receives more lines than it has places for.
5. A stated wind limit never lies above a tested speed that failed.
6. Gangways are never called open in a wind in which something failed.
7. The same files and seeds give the same answer, and every layout meets the same gusts.
8. The gangways are never open between two rows if a wind that's tried between them fails.
9. The doors of a ship that lies at rest in a calm never move so as to close a gangway, however
   tight her lines. A crushed fender or an overload still closes them, by rule 6.
10. A forecast never calls a row open when it found that a gentler wind from that bearing fails.
11. No limit includes, and no gangway is called open in, a tested wind in which a line passed its
    working load or a bollard its safe load.
12. Working loads and safe loads never change how the ship moves, or when a line parts.
13. Adding or lowering a working load or a safe load never raises a wind limit, or opens a
    forecast's row that was closed.
14. No answer relies on a line that's made fast to a closed bollard.
15. Closing a bollard never drops a line, or moves one without saying so.
16. If a gangway falls in a row's wind, or at a lower speed, that row names a fall or the loss of
    the ship.

## Other rules
- A file with an overfull bollard in any layout is refused whole. So is one with no gangway, no
  layout, an empty layout, no fender beside the flat side, or a fairlead or door beyond the ship's
  ends.
- So is a file that uses a name twice, or has a pretension that would break its rope.
- So is a file in which only some ropes have a working load, even with `--working-load`, or only
  some bollards have a safe load. The first that lacks one is named, and ropes come first.
- A mooring that would need over 1,000 steps a second is refused, and not simulated badly.
- A bollard can be used instead of a closed one if it's open, has a free place in that layout, and
  the line can be rigged there, which it can't at the very spot of its fairlead. Safe loads play no
  part in the choice, by rule 13.
- Lines on open bollards keep their places. The others then move one at a time, in the layout's
  order, so two lines from one bollard may go to different ones. If several want the same last
  place, the earlier in the layout gets it, even if a later one has less far to walk.
- Distances between bollards that are within a billionth of a metre of the least are a tie.
- Closing a bollard mends no mistake in the file, which is checked whole before any line moves. A
  mooring that the moves make too stiff to simulate is refused, as it would be if written by hand.
- Only the layouts that a command covers need room for their lines. A refusal names the first line
  that has nowhere to go, or every name that isn't a bollard.
- If any name given to `--layout` isn't a layout, the command is refused, and names each that isn't.
- Mean winds are whole knots, up to 200. A run lasts up to a day, there are up to 360 directions,
  and the berth's gust factor is from 1 to 10.
- Pretensions are set with the ship amidships at x = 0 and just touching the fenders. A run starts
  with her at rest where the lines then haul her, and each door is measured from there.
- A ship that's held at only one end may find no rest, and so close a gangway in a calm.
- If her lines part one of their own as she settles, there's no safe wind. The run starts just
  before that, and the doors are measured from there.
- Each run begins with two more minutes in which the wind rises from calm. Failures count then too,
  and times are from the start of those minutes.
- A run ends early when every line has parted, or the ship has turned 10°. A sequence of failures
  ends at the first speed by which that has happened and a line has parted.
- A fender that bottoms out goes on pushing.
- A line or a bollard is listed as overloaded once in a run, when that first happens. A line with a
  working load is always listed as overloaded before it parts.
- A load that's within a thousandth of a newton of its limit counts as equal to it, so a line that's
  hauled in to just its working load isn't overloaded by rounding.
- A line pulls on its bollard up to the moment that it parts, even if that's between two steps.
- Loads while she settles don't count, and a pretension above the working load isn't refused. An
  overload at rest is listed at 0.0 s, and means no safe wind.
- Failures less than a step apart, which is up to 0.2 s, may be listed in either order.
- The worst seed is one that loses the ship, then the one with the most lines parted, the most
  failures, overloads included, and the line that's nearest its breaking load. Where seeds disagree
  on what fails first, the worst one's order is given.
- A limit of "80+ kt" means that nothing failed up to the top speed. "no safe wind" means that
  something failed in a calm.
- If layouts tie in their worst direction, the sum of their limits decides.
- A forecast's mean wind is rounded up, and its gust is raised by as much.
- Gangways close at the last row before one that fails, and reopen at the first row after it that
  is itself followed by a safe one, or is the last.
- A closed row names what fails as the wind rises from calm to the row's, with any seed: the first
  overloaded line, the first overloaded bollard, the first failure that isn't an overload, the first
  gangway to fall, the first line to part, and the loss of the ship. Each comes once, in the
  sequence's order.
- A wind that turns between rows is tried at least every 15° along the shorter way, or along
  both ways if the bearings are opposite. Each row's own mean and gust are tried from those bearings
  and from the other row's, with every lower speed.
- Each whole-knot mean that's strictly between two rows' is tried too, from both rows' bearings and
  those of the turn, at just that speed. Its gust is the same share of the way between their gusts.
  The rows' winds are rounded up first.
- What fails between two rows counts against other rows, even if one of those two fails itself.
- Within one forecast and layout, a wind in a row or between two counts as failing if any of their
  runs, earlier or later, failed in a gentler wind from the same bearing. "Gentler" means
  that its mean is no higher and its gust is no further above its mean, after rounding up. Equal
  winds count, and 0° and 360° are one bearing. A steadier wind stands on its own runs.
- A wind that a forecast has tried for a layout, as a row's, a lower speed or between rows, costs
  next to nothing when it comes up again. One that's written with both 0° and 360° is run for each.
- A closed row gives the first of these reasons that applies: its own failures, a gentler wind's,
  the next row's wind, the turn, a speed on the way.
