# Notes

## Open questions
- Does a failure that's found in a turn rule out stronger winds, as a row's does? It does here, or
  rule 10 wouldn't hold. With mixed, 25 kt gusting 40 from 165° and then 27 gusting 42 from 150°
  closes the second row, since the first row's wind parts a line from 150°.
- Should a fender that tight lines crush in a calm close the gangways? It does here, by rule 6,
  though she lies at rest and no door moves. So rule 9 covers only the doors' own movement.

## Rules that must always hold
1. Ropes only pull. A slack rope does nothing.
2. Fenders only push. A fender that the hull has left does nothing.
3. A broken rope stays broken, and never holds the ship again.
4. No bollard receives more lines than it has places for.
5. A stated wind limit never lies above a tested speed that failed.
6. Gangways are never called open in a wind in which something failed.
7. The same files and seeds give the same answer, and every layout meets the same gusts.
8. The gangways are never open between two rows if either row's wind fails from any bearing tried in
   the turn.
9. A ship that lies at rest in a calm never closes a gangway, however tight her lines.
10. A forecast never calls a row open when it found that a gentler wind from that bearing fails.

## Other rules
- A file with an overfull bollard in any layout is refused whole. So is one with no gangway, no
  layout, an empty layout, no fender beside the flat side, or a fairlead or door beyond the ship's
  ends.
- So is a file that uses a name twice, or has a pretension that would break its rope.
- A mooring that would need over 1,000 steps a second is refused, and not simulated badly.
- Mean winds are whole knots, up to 200. A run lasts up to a day, there are up to 360 directions,
  and the berth's gust factor is from 1 to 10.
- Pretensions are set with the ship amidships at x = 0 and just touching the fenders. A run starts
  with her at rest where the lines then haul her, and each door is measured from there.
- If her lines part one of their own as she settles, there's no safe wind. The run starts just
  before that, and the doors are measured from there.
- Each run begins with two more minutes in which the wind rises from calm. Failures count then too,
  and times are from the start of those minutes.
- A run ends early when every line has parted, or the ship has turned 10°. A sequence of failures
  ends at the first speed by which that has happened and a line has parted.
- A fender that bottoms out goes on pushing.
- Failures less than a step apart, which is up to 0.2 s, may be listed in either order.
- The worst seed is one that loses the ship, then the one with the most lines parted, the most
  failures, and the most heavily loaded line. Where seeds disagree on what fails first, the worst
  one's order is given.
- A limit of "80+ kt" means that nothing failed up to the top speed. "no safe wind" means that
  something failed in a calm.
- If layouts tie in their worst direction, the sum of their limits decides.
- A forecast's mean wind is rounded up, and its gust is raised by as much.
- Gangways close at the last row before one that fails, and reopen at the first row after it that
  is itself followed by a safe one, or is the last.
- A closed row names what fails as the wind rises from calm to the row's, with any seed: the first
  failure, the first line to part, and the loss of the ship.
- A wind that turns between rows is tried at least every 15° along the shorter way, or along
  both ways if the bearings are opposite. Each row's own mean and gust are tried from those bearings
  and from the other row's, with every lower speed. A turn isn't run if either row's own runs fail.
- Within one forecast and layout, a row's or a turn's wind counts as failing if any run, for an
  earlier or a later row or turn, failed in a gentler wind from the same bearing. "Gentler" means
  that its mean is no higher and its gust is no further above its mean, after rounding up. Equal
  winds count, and 0° and 360° are one bearing. A steadier wind stands on its own runs.
- A closed row gives the first of these reasons that applies: its own failures, a gentler wind's,
  the next row's wind, the turn.
