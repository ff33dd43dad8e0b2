# berth

Steps a moored ship through seeded gusts, against stretchy ropes and rubber fenders. It finds the
wind limit in each direction, what fails beyond it, and when a forecast means that the gangways must
close.

A *failure* is a gangway that must close or falls, a line or a bollard that's overloaded, a line
that parts, a fender that bottoms out, or the ship leaving her berth. A *limit* is the highest mean
wind up to which no seed has one. **Without working loads and safe loads, limits include no safety
margin:** a line then counts only when it parts, and bollards don't count at all. The model hasn't
been checked against a real ship.

## Running it
`stet build` writes the program to tmp/main.

    tmp/main check examples/north-quay.json
    tmp/main compare examples/north-quay.json
    tmp/main limits examples/north-quay.json --layout standard --from 30
    tmp/main run examples/north-quay.json --layout standard --from 30 --wind 39 --seed 1
    tmp/main forecast examples/north-quay.json examples/forecast.csv

| Command | What it prints |
|-|-|
| `check` | Whether the file is in order, and how many lines are on each bollard |
| `compare` | The layouts' limits side by side, and the layout whose worst direction is best |
| `limits` | Each direction's limit, and the sequence of failures beyond it |
| `run` | The failures, movements and peak loads in one wind |
| `forecast` | When to close and reopen the gangways, and what would fall or part first |

Each covers every layout, unless you name some with `--layout`. `--seed`, `--gust-factor` and
`--working-load` override the file. `--layout` and `--seed` add up, and a repeat counts once. Layouts
come in the file's order, and seeds in the order given. If `--gust-factor`, `--working-load`, `--from`
or `--wind` is repeated, the last one counts. The third example prints:

    Wind limits of layout standard
    Mean winds up to 80 kt with a gust factor of 1.4, 5 seeds, 10 min each.

    From  Limit  First failure                 First line to part
     30°  23 kt  gangway "forward" must close  "fore breast 1" at 39 kt

    From   Wind  Seed  What fails as the wind rises
     30°  24 kt     1  gangway "forward" must close
          28 kt     1  gangway "aft" must close
          34 kt     1  gangway "forward" falls
          35 kt     1  gangway "aft" falls
          39 kt     1  line "fore breast 1" parts
          39 kt     1  line "fore breast 2" parts
          39 kt     1  line "head 1" parts
          39 kt     1  line "head 2" parts
          39 kt     1  line "fore spring 1" parts
          39 kt     1  line "fore spring 2" parts
          39 kt     1  the ship swings out of her berth

The exit code is 0 for any answer, 1 for a mistake in a file or in a layout's or a bollard's name,
or a line with nowhere to go, 2 for a bad option or a file that can't be read, 3 if output was lost,
and 141 if its pipe was closed.

## Working loads
A line is overloaded when its tension is above its rope's `working_load_pct` of the breaking load. A
bollard is overloaded when the combined pull of its lines is above its `safe_load_kn`. Pulls add
with their directions, upward ones included, so opposed springs partly cancel. Nothing gives way at
an overload, but it counts wherever a failure does. The first line to part, and `compare`'s
brackets, still mean parting.

examples/working-loads.json has both fields:

    "plain": {"stretch_pct_to_kn": [[0, 0], [10, 1000]], "working_load_pct": 50}
    "aft": {"x_m": -40, "setback_m": 12, "places": 2, "safe_load_kn": 300}

`tmp/main run examples/working-loads.json --layout mixed --from 90 --wind 38` prints these among its
tables:

       Time  Failure
     92.9 s  line "aft extra" is overloaded
    105.0 s  bollard "aft" is overloaded
    111.2 s  line "fore extra" is overloaded

    Line         Peak load  Of breaking  Of working
    fore breast      70 kN           7%         14%
    fore spring     205 kN          21%         41%
    aft spring      205 kN          21%         41%
    aft breast       89 kN           9%         18%
    fore extra      186 kN          46%        103%
    aft extra       239 kN          60%        133%

    Bollard  Peak load  Of safe load
    aft         328 kN          109%
    middle       90 kN           45%
    fore        256 kN           85%

`limits`, `compare` and `forecast` say `Working loads apply to lines and bollards.`, or to whichever
have them. **If they don't say so, there's no margin,** as with the other two example berths.
`--working-load 50` gives every rope that working load, in place of any in the file. On
north-quay.json, it lowers mixed's worst limit from 23 kt to 18, which is below standard's 19.

## Closing a bollard
`--close-bollard NAME` takes a bollard out of service, with any command and as often as you need.
Each of its lines moves to the nearest open bollard that has a free place in that layout, and is
hauled in to its usual pretension there. Distance is the straight line from the closed bollard, and
a tie goes to the earlier in the file. Lines move in their layout's order, and the others stay put.

`tmp/main limits examples/north-quay.json --layout standard --from 90 --close-bollard B2` begins:

    In layout standard, line "aft breast 1" moves from bollard "B2" to "storm aft".
    In layout standard, line "aft breast 2" moves from bollard "B2" to "storm aft".

    Wind limits of layout standard
    Mean winds up to 80 kt with a gust factor of 1.4, 5 seeds, 10 min each.

    From  Limit  First failure             First line to part
     90°  19 kt  gangway "aft" must close  "fore breast 1" at 33 kt

All that follows the moves is what you'd get by editing the file. If a line has nowhere to go, the
command is refused. Layout storm fills every place on this quay, so it's left out with `--layout`.

## The berth file
It's JSON: start from a copy of a berth in examples/, whose numbers are made up. Names end in their
units. `_kn` is kilonewtons, and `_kt` is knots. Every `x_m`, ashore or aboard, is measured along
the quay from the ship's middle, and is positive toward her bow.

| Section | Fields, with defaults in brackets |
|-|-|
| `ship` | `name`, `mass_t` (displacement), `length_m`, `beam_m`, `draft_m`, `flat_side_m` (the straight part of the hull), and the wind areas `side_area_m2` and `front_area_m2` |
| `ship`, optional | `side_area_centre_m` (0), `side_wind_coefficient` (1), `front_wind_coefficient` (0.8), `surge_added_mass` (0.1) and `sway_added_mass` (0.8) as shares of her mass, and `damping_time_s` (100), in which a slow drift loses 63% of its speed |
| `orientation` | `heading_deg` of the bow, and `quay_side`, which is `port` or `starboard` |
| `ropes` | `stretch_pct_to_kn`: points from `[0, 0]` to where the rope breaks. `working_load_pct`, above 0 and below 100, is on every rope or on none |
| `fender_types` | `compression_m_to_kn`: points from `[0, 0]` to full compression |
| `fenders` | `x_m`, `type` |
| `bollards` | `x_m`, `setback_m` from the fenders' faces, `places`. `safe_load_kn`, above 0, is on every bollard or on none |
| `fairleads` | `x_m`, `height_m` above the quay, `inboard_m` (0) from the flat side, `on_deck_m` (0) of rope back to the winch |
| `gangways` | `x_m` of the door. It closes if the door moves more than `closes_along_m` along the quay or `closes_across_m` in or out, and falls past `falls_at_m` either way, from where the layout leaves it at rest in a calm |
| `layouts` | For each layout, its lines: `fairlead`, `bollard`, `rope`, `pretension_kn` |
| `testing`, optional | `seeds` (1 to 5), `minutes` (10) for each run, `gust_factor` (1.4) of peak gust to mean, `directions` (12), `top_speed_kt` (80) |

A forecast is CSV with the columns `time`, `from_deg`, `wind_kt` and `gust_kt`, in order of time, as
in examples/forecast.csv. An empty `gust_kt` takes the berth's gust factor. Between two rows, the wind
is taken to turn the shorter way. From bearings along that turn, each row's wind is tried, and so is
each whole-knot mean between theirs, with its gust the same share of the way between their gusts.

A wind whose own runs hold still counts as failing if the forecast found that a *gentler* one from
its bearing fails. That's one whose mean is no higher, and whose gust is no further above its mean.

## The model
The ship slides and turns as a rigid body, slowed by the water. Gusts vary the wind's speed and
direction, and strike the whole ship at once. Wind speeds are used as given, so supply them for the
height of her side.

There are no waves, current, tide, heel or fender friction. Winch brakes never slip, and bollards
never give way.

## Limits of the program
The figures here are for layout standard of examples/north-quay.json.

**Runs and wind limits**
- Working loads and safe loads are the only safety margin, and fenders have none.
- One failure closes every gangway, even if it's a fender's, a bollard's or another gangway's. So
  does a crushed fender or an overload in a calm, though no door moves.
- `run` shows one seed, which may not have every failure or the largest movement.
- She counts as lost only at a turn of 10° or with every line parted, however far off she is.
- The directions of `compare` and `limits` start from north and not from her bow, so the worst limit
  can miss a wind on her beam.
- A failure doesn't reach across commands, seeds, lengths of run or neighbouring bearings. Slack
  lines make her motion irregular, so more seeds or longer runs can lower a limit. From 60°, it's
  24 kt with seed 3 alone, and 19 kt with the usual five.
- The peak gust is that of an average ten minutes, so a short run or a single seed may miss it.
- If different lines part at one speed with different seeds, a working load can change which is
  named as the first to part.
- There's no quay wall, so the hull meets only the fenders, and striking the quay isn't a failure.
- Nothing says where she comes to rest, which may be metres from her marks or off the fenders.
- A ship that's held at only one end may find no rest, and so close a gangway in a calm.

**Forecasts**
- A gust that equals the mean is a steady wind, so leave `gust_kt` empty if you don't know it. From
  60°, 31 kt gusting 31 is open, though the limit is 19 kt.
- A calm's bearing counts as a turn, so it can close the gangways.
- A steadier wind can be open though a lower, gustier one fails. From 60°, 20 kt gusting 28 is
  closed, and 21 kt gusting 28.5 is open.
- These winds aren't tried between two rows, and any of them could fail while the gangways are open:
  - bearings in between those of the turn, which are up to 15° apart
  - the longer way round, even if the rows' bearings are only a degree from opposite
  - means between whole knots, and a mean or a gust that's above both rows'
  - a gust that changes out of step with the mean, as when the gusts rise first. So if the rows' means
    are equal or a knot apart, no gust between theirs is tried
  - the lower speeds of a mean that's between the rows'
- A failure between two rows rules out stronger winds from its bearing, as a row's does. So the winds
  between closed rows are run too, and a storm that keeps swinging round is slow to forecast.

**Files and options**
- `--working-load` can be looser than the file's and so take margin away, and the answer doesn't show
  the figure.
- A pretension above the working load isn't refused, and passes unseen if the line eases as she
  settles.
- A line from a closed bollard goes to the nearest free place, however far away or weak that is. On
  a full quay it may be at the ship's other end, so read the moves.
- The order of a layout's lines decides where they go from closed bollards, and so can change its
  limit.
- Closing a bollard can raise a limit, and nothing warns of a poor lead or that she has no springs
  left.
- `check` passes a seed that the file repeats, which is then counted each time, and a fairlead whose
  `inboard_m` is wider than the ship.
- A hard stop at the end of a fender's curve needs very short steps, so a command can take minutes,
  with no warning.

## What's proved
A *run* is one simulation of one layout, with one wind and one seed. The proofs cover the answers
that are worked out from runs, and don't say that the program can't crash. These are only tested:
reading the files, printing the answers, and that a run's gusts and motion fit the wind asked for.

**Ropes and fenders**
- A taut rope pulls straight toward its bollard, with the tension that's read from its curve. It
  turns the ship only as that force at its fairlead would. A slack or broken rope does nothing.
- A rope breaks just when it's stretched past its curve's end, and no step of a run mends it.
- A line is overloaded just when it passes its working load, by over a thousandth of a newton, or
  has one and parts. Its working load changes neither its load on the ship nor where it parts.
- A fender only pushes the hull off, at its own face, with at least the force that's read from its
  curve. It does nothing unless the hull is against it.
- Neither gives a force of zero when it's taut or pressed. This leaves out sizes that rounding could
  lose, such as a curve with a force under a newton, or a span under a millimetre.
- Each step moves the ship under the sum of the wind's load, every line's and every fender's.

These claims use the program's own geometry and its own reading of a curve, which are mostly only
tested. So are the motion that a load causes, and the length that a pretension gives a line.

**Berths and runs**
- No layout has more lines on a bollard than it has places, and each line ends at the position of
  the bollard that it's counted on. A layout is called overfull only if it is.
- A berth has every line, fender and gangway that was decoded from its file, and they start intact.
- A command's berth has every seed and layout that its options name.
- A gangway closes or falls just when its door has moved too far from where the run began, and never
  falls while it counts as open. That she's at rest as the run begins is only tested.
- A fender bottoms out just when the hull presses it past full compression.
- A bollard's load counts each of its own lines until that line parts, and no others. Working it out
  changes no line, and doesn't move the ship.
- A run that records no failure lasts the build-up and all of its minutes. At the start of every
  step, each door is in range, no line is overstretched and no fender is past full compression. No
  line is past its working load, and the sum of each bollard's pulls is within its safe load, to a
  thousandth of a newton. The size and direction of one line's pull on its bollard are only tested.
- A run records a failure only if one of those didn't hold, or she turned past 10°. Which failures
  it lists, their order, and the peaks that it shows are only tested.
- If any seed's run records the loss of the ship, so does the one that's ranked worst.

**Closed bollards**
- In the berth that a command answers from, no line is on a closed bollard. A move never overfills
  a bollard.
- Closing bollards drops no line. Each keeps its name, fairlead and rope, and those on open bollards
  don't change at all.
- Each line that moves is recorded, with its layout and both bollards.

Choosing the nearest bollard and hauling in there are only tested. So is that the output has one
sentence for each move, in order, and that a line is refused only if it has nowhere to go.

**Limits and forecasts**
- At a limit and at every whole knot below it, no seed's run records a failure, with that direction
  and gust factor. One knot more does, unless the limit is the top speed.
- If any seed's run records a parted line at some speed up to the top, the sequence of failures has
  one at that speed or a lower one. The same goes for the loss of the ship. Which line is named as
  the first to part is only tested, and so are `compare`'s brackets.
- A layout's worst limit is the lowest of its directions', so it holds in each one that was tried.
  `compare` always names a best layout, and no other has a higher worst limit.
- A forecast's row is never open if a run fails in its wind or the next row's, at that speed or at
  any whole knot below. Nor is it if either wind fails from a bearing that's tried in the turn
  between them, or if a whole-knot mean between theirs fails from any of those bearings or their own.
  Choosing the bearings, and the gust for each such mean, is only tested.
- A row is never open if any row, at its own speed or a lower one, fails in a gentler wind from the
  same bearing. Failures between any two rows count too.
- More failures never open a row: if one layout fails in every wind that another does, it's closed
  in every row that the other is. That adding or lowering a load only adds failures is only tested.
- A row is closed only if its wind, the next row's or one that's tried between them fails, or a
  gentler one does. Which reason it gives is only tested, and so is that rounding never makes two
  equal winds differ.
- If a line parts in a run at a row's speed or any whole knot below, the failures that are picked for
  the row to name include a parted line. The same goes for the loss of the ship. If a gangway falls,
  they include a fall or the loss of the ship. That each is the first of its kind is only tested.
- Rounding never lowers the mean wind or the gust that a row asks for, beyond a billionth of a knot.
  A run may still not reach that gust.
- Following the orders to close and reopen leaves the gangways open in just the rows judged open.

## What's only tested
- The physics: geometry, reading a curve, the wind's load, gusts and motion. They are compared with
  sums worked by hand, with shorter steps, and with a second, plain model. That model follows whole
  sequences of failures on three berths, with the quay on either side. In the winds that are tried,
  the two list the same failures within a second, overloads included, and their larger peaks agree
  to about 4%.
- That loads add their overloads to a whole run and change nothing else, that each is listed once,
  and that a line's comes before it parts, in generated winds.
- A bollard's load at the moment that a line parts.
- That adding or lowering a load never raises a limit or opens a row, on generated loads and winds.
- That a run starts with her at rest, so that no door moves in a calm unless a line parts. This is
  tried on the example berths, with generated fenders and pretensions up to the breaking load. It
  can be false for a ship that's held at only one end.
- The order of failures, which line is named as the first to part, the rest of the seeds' ranking,
  and how a tie between layouts is broken.
- Where the lines from closed bollards go, against a plain model on generated quays, and that the
  layout is then the one that you'd get by hand.
- That a turning wind is tried at least every 15°, on generated bearings, and that a gust between
  two rows is in line with theirs, on generated speeds.
- The reason that a closed row gives, and its whole sequence of failures, against a plain model that
  shares no runs between rows. That a repeated wind costs next to nothing is timed by a script.
- Decoding the files, applying the options, and printing the answers. The tests read `compare`'s
  table and the forecast's sentences back from the text, for generated limits and for every list of
  up to five verdicts.
- That the same files and seeds give the same answer, and every layout meets the same gusts.

The ranges of the numbers in the files and options are checked as they're read.
