# berth

A tall cruise ship catches enough wind to pull her gangway off the quay. This command tells terminal
staff when a forecast means that the gangways must close, how much wind each mooring layout can take,
and which line would part first. It finds out by simulating the ship in gusts, against stretchy
ropes and rubber fenders.

The model hasn't been checked against a real ship. **Without working loads and safe loads, its
answers include no safety margin,** since a line then counts only when it parts, and bollards don't
count at all.

## Running it
Run `stet build`, which writes the program to tmp/main. Every command reads a berth file, which
describes the ship, the quay and one or more *layouts* of her lines.

To find when the gangways must close, give it a forecast too:

    $ tmp/main forecast examples/north-quay.json examples/forecast.csv --layout standard
    Forecast for layout standard
    Close the gangways at 2027-01-09T10:00:00+01:00.
    They may reopen at 2027-01-09T18:00:00+01:00, if nothing is damaged.

    Time                       From  Wind                Gangways
    2027-01-09T08:00:00+01:00   20°  12 kt gusting 17    open
    2027-01-09T10:00:00+01:00   45°  17 kt gusting 24    CLOSED ahead of the next row's wind
    2027-01-09T12:00:00+01:00   70°  23 kt gusting 32    CLOSED: gangway "forward" must close
    2027-01-09T14:00:00+01:00   90°  34 kt gusting 48    CLOSED: gangway "aft" must close, then gangway "forward" falls, then line "aft breast 1" parts, then the ship swings out of her berth
    2027-01-09T16:00:00+01:00  120°  24 kt gusting 33    CLOSED: gangway "aft" must close
    2027-01-09T18:00:00+01:00  160°  20 kt gusting 28    open
    2027-01-09T20:00:00+01:00  190°  14 kt gusting 19.6  open

To find how much wind a layout can take, ask for its limits. Without `--from`, you get every
direction's.

    $ tmp/main limits examples/north-quay.json --layout standard --from 30
    Wind limits of layout standard
    Mean winds up to 80 kt with a gust factor of 1.4, 5 seeds, 10 min each.

    From  Limit  First failure                 First line to part
     30°  23 kt  gangway "forward" must close  "fore breast 1" at 39 kt

    From   Wind  Seed  What fails as the wind rises
     30°  24 kt     1  gangway "forward" must close
          28 kt     1  gangway "aft" must close
          34 kt     1  gangway "forward" falls
          35 kt     1  gangway "aft" falls
          39 kt     1  line "fore breast 1" parts
          39 kt     1  line "fore breast 2" parts
          39 kt     1  line "head 1" parts
          39 kt     1  line "head 2" parts
          39 kt     1  line "fore spring 1" parts
          39 kt     1  line "fore spring 2" parts
          39 kt     1  the ship swings out of her berth

A *run* is one simulation of one layout in one wind, and its *seed* chooses the pattern of gusts. A
*failure* is a gangway that must close or falls, a line or a bollard that's overloaded, a line that
parts, a fender that bottoms out, or the *loss* of the ship from her berth. A *limit* is the highest
mean wind up to which no seed's run has a failure.

There are three more commands. `check` says whether the file is in order, and counts the lines on
each bollard. `compare` sets the layouts' limits side by side, and names the one whose worst
direction is best. `run` shows the failures, movements and peak loads in one wind.

    tmp/main check examples/north-quay.json
    tmp/main compare examples/north-quay.json
    tmp/main run examples/north-quay.json --layout standard --from 30 --wind 39 --seed 1

Each command covers every layout, unless you name some with `--layout`. `--seed`, `--gust-factor`
and `--working-load` override the file. `--layout` and `--seed` add up, and a repeat counts once.
Layouts come in the file's order, and seeds in the order given. If `--gust-factor`,
`--working-load`, `--from` or `--wind` is repeated, the last one counts.

The exit code is 0 for any answer. It's 1 for a mistake in a file or in a layout's or a bollard's
name, and for a line with nowhere to go. It's 2 for a bad option or a file that can't be read, 3 if
output was lost, and 141 if its pipe was closed.

## Working loads
A line is overloaded when its tension is above its rope's `working_load_pct` of the breaking load. A
bollard is overloaded when the combined pull of its lines is above its `safe_load_kn`. Pulls add
with their directions, upward ones included, so opposed springs partly cancel. Nothing gives way at
an overload, but it counts wherever a failure does. The first line to part, and `compare`'s
brackets, still mean parting.

examples/working-loads.json has both fields:

    "plain": {"stretch_pct_to_kn": [[0, 0], [10, 1000]], "working_load_pct": 50}
    "aft": {"x_m": -40, "setback_m": 12, "places": 2, "safe_load_kn": 300}

`tmp/main run examples/working-loads.json --layout mixed --from 90 --wind 38` prints these among its
tables:

       Time  Failure
     92.9 s  line "aft extra" is overloaded
    105.0 s  bollard "aft" is overloaded
    111.2 s  line "fore extra" is overloaded

    Line         Peak load  Of breaking  Of working
    fore breast      70 kN           7%         14%
    fore spring     205 kN          21%         41%
    aft spring      205 kN          21%         41%
    aft breast       89 kN           9%         18%
    fore extra      186 kN          46%        103%
    aft extra       239 kN          60%        133%

    Bollard  Peak load  Of safe load
    aft         328 kN          109%
    middle       90 kN           45%
    fore        256 kN           85%

`limits`, `compare` and `forecast` say `Working loads apply to lines and bollards.`, or to whichever
have them. **If they don't say so, there's no margin,** as with the other two example berths.
`--working-load 50` gives every rope that working load, in place of any in the file. On
north-quay.json, it lowers mixed's worst limit from 23 kt to 18, which is below standard's 19.

## Closing a bollard
`--close-bollard NAME` takes a bollard out of service, with any command and as often as you need.
Each of its lines moves to the nearest open bollard that has a free place in that layout, and is
hauled in to its usual pretension there. Distance is the straight line from the closed bollard, and
a tie goes to the earlier in the file. Lines move in their layout's order, and the others stay put.

`tmp/main limits examples/north-quay.json --layout standard --from 90 --close-bollard B2` begins:

    In layout standard, line "aft breast 1" moves from bollard "B2" to "storm aft".
    In layout standard, line "aft breast 2" moves from bollard "B2" to "storm aft".

    Wind limits of layout standard
    Mean winds up to 80 kt with a gust factor of 1.4, 5 seeds, 10 min each.

    From  Limit  First failure             First line to part
     90°  19 kt  gangway "aft" must close  "fore breast 1" at 33 kt

All that follows the moves is what you'd get by editing the file. If a line has nowhere to go, the
command is refused, but only if it covers that layout. Layout storm fills every place on this quay,
so the example leaves it out with `--layout`.

## The berth file
It's JSON: start from a copy of a berth in examples/, whose numbers are made up. Names end in their
units. `_kn` is kilonewtons, and `_kt` is knots. Every `x_m`, ashore or aboard, is measured along
the quay from the ship's middle, and is positive toward her bow.

| Section | Fields, with defaults in brackets |
|-|-|
| `ship` | `name`, `mass_t` (displacement), `length_m`, `beam_m`, `draft_m`, `flat_side_m` (the straight part of the hull), and the wind areas `side_area_m2` and `front_area_m2` |
| `ship`, optional | `side_area_centre_m` (0), `side_wind_coefficient` (1), `front_wind_coefficient` (0.8), `surge_added_mass` (0.1) and `sway_added_mass` (0.8) as shares of her mass, and `damping_time_s` (100), in which a slow drift loses 63% of its speed |
| `orientation` | `heading_deg` of the bow, and `quay_side`, which is `port` or `starboard` |
| `ropes` | `stretch_pct_to_kn`: points from `[0, 0]` to where the rope breaks. `working_load_pct`, above 0 and below 100, is on every rope or on none |
| `fender_types` | `compression_m_to_kn`: points from `[0, 0]` to full compression |
| `fenders` | `x_m`, `type` |
| `bollards` | `x_m`, `setback_m` from the fenders' faces, `places`. `safe_load_kn`, above 0, is on every bollard or on none |
| `fairleads` | `x_m`, `height_m` above the quay, `inboard_m` (0) from the flat side, `on_deck_m` (0) of rope back to the winch |
| `gangways` | `x_m` of the door. It closes if the door moves more than `closes_along_m` along the quay or `closes_across_m` in or out, and falls past `falls_at_m` either way, from where the layout leaves it at rest in a calm |
| `layouts` | For each layout, its lines: `fairlead`, `bollard`, `rope`, `pretension_kn` |
| `testing`, optional | `seeds` (1 to 5), `minutes` (10) for each run, `gust_factor` (1.4) of peak gust to mean, `directions` (12), `top_speed_kt` (80) |

## The forecast file
A forecast is a CSV file whose rows are in order of time. examples/forecast.csv begins:

    time,from_deg,wind_kt,gust_kt
    2027-01-09T08:00:00+01:00,20,12,17
    2027-01-09T10:00:00+01:00,45,17,24

An empty `gust_kt` takes the berth's gust factor. Each row's wind is tried at its own speed, and at
every whole knot below.

Between two rows, the wind is taken to turn the shorter way, or both ways if their bearings are
opposite. It's tried from both rows' bearings, and at least every 15° between them. From each of
those, both rows' winds are tried with their lower speeds. So is each whole-knot mean between
theirs, at just that speed, with its gust the same share of the way between their gusts.

A wind whose own runs hold still counts as failing if the forecast found that a *gentler* one from
its bearing fails. That's one whose mean is no higher, and whose gust is no further above its mean.

## The model
The ship slides and turns as a rigid body, slowed by the water. Gusts vary the wind's speed and
direction, and strike the whole ship at once. Wind speeds are used as given, so supply them for the
height of her side.

There are no waves, current, tide, heel or fender friction. Winch brakes never slip, and bollards
never give way.

## Limits of the program
The figures here are for layout standard of examples/north-quay.json.

**Runs and wind limits**
- Working loads and safe loads are the only safety margin, and fenders have none.
- One failure closes every gangway, even if it's a fender's, a bollard's or another gangway's. So
  does a crushed fender or an overload in a calm, though no door moves.
- `run` shows one seed, which may not have every failure or the largest movement.
- She counts as lost only at a turn of 10° or with every line parted, however far off she is.
- The directions of `compare` and `limits` start from north and not from her bow, so the worst limit
  can miss a wind on her beam.
- A failure doesn't reach across commands, seeds, lengths of run or neighbouring bearings. Slack
  lines make her motion irregular, so more seeds or longer runs can lower a limit. From 60°, it's
  24 kt with seed 3 alone, and 19 kt with the usual five.
- The peak gust is that of an average ten minutes, so a short run or a single seed may miss it.
- If different lines part at one speed with different seeds, a working load can change which is
  named as the first to part.
- There's no quay wall, so the hull meets only the fenders, and striking the quay isn't a failure.
- Nothing says where she comes to rest, which may be metres from her marks or off the fenders.
- A ship that's held at only one end may find no rest, and so close a gangway in a calm.

**Forecasts**
- A gust that equals the mean is a steady wind, so leave `gust_kt` empty if you don't know it. From
  60°, 31 kt gusting 31 is open, though the limit is 19 kt.
- A calm's bearing counts as a turn, so it can close the gangways.
- A steadier wind can be open though a lower, gustier one fails. From 60°, 20 kt gusting 28 is
  closed, and 21 kt gusting 28.5 is open.
- These winds aren't tried between two rows, and any of them could fail while the gangways are open:
  - bearings in between those of the turn, which are up to 15° apart
  - the longer way round, even if the rows' bearings are only a degree from opposite
  - means between whole knots, and a mean or a gust that's above both rows'
  - a gust that changes out of step with the mean, as when the gusts rise first. So if the rows' means
    are equal or a knot apart, no gust between theirs is tried
  - the lower speeds of a mean that's between the rows'
- A failure between two rows rules out stronger winds from its bearing, as a row's does. So the winds
  between closed rows are run too, and a storm that keeps swinging round is slow to forecast.

**Files and options**
- `--working-load` can be looser than the file's and so take margin away, and the answer doesn't show
  the figure.
- A pretension above the working load isn't refused, and passes unseen if the line eases as she
  settles.
- A line from a closed bollard goes to the nearest free place, however far away or weak that is. On
  a full quay it may be at the ship's other end, so read the moves.
- The order of a layout's lines decides where they go from closed bollards, and so can change its
  limit.
- Closing a bollard can raise a limit, and nothing warns of a poor lead or that she has no springs
  left.
- `check` passes a seed that the file repeats, which is then counted each time, and a fairlead whose
  `inboard_m` is wider than the ship.
- A hard stop at the end of a fender's curve needs very short steps, so a command can take minutes,
  with no warning.

## What's proved
`stet prove` shows that these promises hold for every berth and wind:

1. **Ropes only pull, fenders only push, and a broken rope stays broken.**
2. **No bollard gets more lines than it has places for,** and a closed bollard gets none.
3. **A wind limit never lies above a speed that failed.** From its direction, no seed's run has a
   failure at the limit or at any whole knot below it.
4. **A forecast never leaves the gangways open in a wind that it found to fail,** whether that's a
   row's, the next row's or one that it tried between them.
5. **A run that records no failure had none.** As each step began, every door was within its
   gangway's range, no line had parted, no line or bollard was overloaded, and no fender had
   bottomed out.

They are promises about the model, and about the answers that are worked out from its runs. That the
model moves as a ship would, and that the files are read and the answers printed rightly, is only
tested. The proofs rely on the program's own geometry and its own reading of a curve, and they don't
say that it can't crash.

### In more detail
**Ropes and fenders**
- A taut rope pulls straight toward its bollard with its curve's tension, and breaks just when it's
  stretched past the curve's end. A slack or broken rope does nothing.
- A fender pushes with at least its curve's force, and does nothing unless the hull is against it.
- A working load changes neither a line's pull nor where it parts.
- Each step moves the ship under the sum of the wind's load, every line's and every fender's.

**Berths and runs**
- A berth has every line, fender and gangway that was decoded from its file, and every seed and
  layout that the options name.
- Closing a bollard drops no line and leaves those on open bollards alone. Each move is recorded.
- A gangway closes or falls just when its door has moved too far from where the run began.
- A run with no failure lasts its full time, and a run with a failure had a cause for one.
- If any seed's run loses the ship, so does the one that's ranked worst.

**Limits**
- One knot above a limit fails, unless the limit is the top speed.
- If a line parts or the ship is lost at some speed up to the top, the sequence of failures has a
  failure of that kind at that speed or a lower one.
- A layout's worst limit holds in each direction that was tried, and no layout has a higher one than
  those that `compare` names as the best.

**Forecasts**
- A row is closed just when its wind, the next row's or one that's tried between them fails, or when
  a gentler wind than one of those fails anywhere in the forecast.
- More failures never open a row.
- If a line parts or the ship is lost at a row's speed or below, the row names a failure of that
  kind. If a gangway falls, it names a fall or the loss of the ship.
- Following the orders to close and reopen leaves the gangways open in just the rows judged open.

## What's only tested
`stet test --thorough --scripts` runs the tests.

- **The physics** is compared with sums worked by hand, with shorter steps, and with a second, plain
  model on three berths. That covers geometry, reading a curve, pretension, a line's pull on its
  bollard, the wind's load, gusts and motion. In the winds that are tried, the two models list the
  same failures within a second, and their larger peaks agree to about 4%.
- **A run's start** is tried with generated fenders and pretensions, to see that she's at rest, and
  that no door moves in a calm unless a line parts.
- **The details of an answer** are tested: which failures a run lists and in what order, its peaks,
  which line is named as the first to part, `compare`'s brackets, the rest of the seeds' ranking, and
  how a tie between layouts is broken.
- **Working loads and safe loads** are generated, to see that they only add overloads to a run, and
  so never raise a limit or open a row.
- **The lines from closed bollards** go where a plain model puts them on generated quays, and give
  the layout that you'd get by hand.
- **The winds between two rows** are checked on generated bearings and speeds, to see that a turn has
  no gap of over 15°, and that each gust is in line with the rows'.
- **A closed row's reason** and its sequence of failures are compared with a plain model that shares
  no runs between rows. A script checks that a repeated wind costs next to nothing.
- **Reading the files, applying the options and printing the answers** are tested through whole
  commands. So is that the same files and seeds give the same answer, and that every layout meets
  the same gusts.
