# Reviews

## 2027-01-08, at 8ab04c8
I ran the built program, and found three bugs. None is in `--close-bollard`.

**Tried, and found right**
- 2,000 random quays with closed bollards, across all five commands. Each gave the moves of a separate
  model with exact distances, and then the answer for the file edited by hand, or was rightly refused.
- 3,000 variations on north-quay's standard layout, in a calm and in winds up to 200 kt. No door moved
  in a calm, and nothing crashed or printed NaN.
- Files that are cut short, empty or doubled, repeated and misspelt fields and columns, a byte order
  mark, CRLF, extreme numbers, names with control characters or that look like options, and a full disk.

### Bugs, worst first
"The quay" is examples/north-quay.json.

**1. A stricter working load reopens gangways that were closed.** Save this as f.csv:

    time,from_deg,wind_kt,gust_kt
    2027-01-09T08:00:00Z,170,35,49
    2027-01-09T11:00:00Z,60,10,14
    2027-01-09T14:00:00Z,60,21,29

Run `tmp/main forecast examples/north-quay.json f.csv --layout standard`. With no working load, or with
`--working-load 50`, all three rows are closed. The last is `CLOSED since a gentler wind from this
bearing fails`, which is true: from 60°, 20 kt gusting 28 closes the forward gangway.
- Right: with `--working-load 45` they're all still closed. A lower load only adds failures, and doesn't
  change how she moves (rule 12). Rule 13 says this of limits, and a forecast should be no different.
- Got: `They may reopen at 2027-01-09T11:00:00Z`, and the last two rows are `open`. NOTES.md's "A turn
  isn't run if either row's own runs fail" allows it, but more margin shouldn't give a less safe order.

**2. A ten-day forecast takes minutes, even if it has only 20 different winds.**

    sed 's/"places"/"safe_load_kn": 1500, &/' examples/north-quay.json > rated.json
    awk 'BEGIN { print "time,from_deg,wind_kt,gust_kt"; for (h = 0; h < 240; h++)
      printf "2027-01-%02dT%02d:00:00Z,%d,%d,\n", 10 + h / 24, h % 24, 200 + h % 4 * 10, 20 + h % 5 }' > ten.csv
    tmp/main forecast rated.json ten.csv --working-load 50

- Right: the answer in seconds. The first 21 rows have every wind and turn of the 240, and take 15 s.
- Got: the right answer in 2 min 45 s on four cores, with nothing printed meanwhile. A more natural one,
  which wandered in steps of 10° from 8 to 30 kt with no gusts given, took 91 s. `compare` tries all of
  that one's winds in 10 s, given 36 directions and a top speed of 30.

**3. A gangway closes in a dead calm, with no line parted.** On the quay, move B4 to `x_m` 85 and B5 to
115, both with `setback_m` 2. Give a layout just two polyester lines from the fairlead "fore spring", to
B4 at 150 kN and to B5 at 300 kN. Run it with `run --from 0 --wind 0`.
- Right: no door moves, or the layout is refused. NOTES.md says that a run starts with her at rest.
- Got: the aft door moves 0.98 m, and `596.2 s  gangway "aft" must close`. Doors moved in a calm in 67
  of the random quays' layouts. Those that I looked at had every line on one half of the quay, which
  nobody would choose, and the error is on the safe side.

### For the owner to decide
Each could hurt a user, though most are named in README.md or NOTES.md. All are on the quay, with layout
standard.
- **A small turn can pass through a wind that fails.** 20 kt gusting 28 from 65° and then from 55° "may
  stay open throughout", though that wind fails from 60°.
- **A higher mean with a higher gust can reopen them.** From 60°, 20 kt gusting 28 is closed, and the
  next row, 21 gusting 28.5, is open because it's steadier.
- **A short test raises a limit a long way.** From 60° it's 19 kt with the defaults, 24 with `--seed 3`,
  and 27 with seed 2 for one minute.
- **The order of a layout's lines changes its limit after a closure** (NOTES.md's open question).
  Closing B2 and B3 gives 17 kt, or 19 if the aft breast lines are listed first. As the file stands,
  those lines go 264 m along the quay.
- **Closing a bollard can raise a limit, with no warning of a poor lead.** Closing B3 and B4 leaves her
  with no springs, and raises the worst limit from 19 kt to 23.
- **A line can go to a much weaker bollard.** On examples/working-loads.json, closing "fore" takes soft's
  limit from 90° from 36 kt to 18. The answer does name the overloaded bollard.
- **Nothing says where she settles.** With only the fore breast, fore spring and stern lines, she rests
  4 m astern and 1.8 m off the fenders. `run` in a calm shows 0.00 m at each door, and no failure.
- **A pretension above the working load can pass unseen.** With "fore spring 1" at 620 kN, which is 108%
  of `--working-load 50`, a calm shows it at 93% with no failure, and the limit from 90° is still 20 kt.
- **There's no quay wall.** With only fenders F4 to F6, nothing keeps her stern off the quay, yet the
  limit from 240° is 16 kt.
- **A second `--layout` or `--seed` silently replaces the first,** though `--close-bollard` adds up. So
  `compare --layout a --layout b` shows only b, and calls it the best. This one isn't named anywhere.

## 2027-01-08, at 816d7a8
A second review of the same code, looking where the first didn't. I found no new bug. The three above
haven't been mended.

**Tried, and found right**
- 600 random berths, with ships of 90 to 360 m, four kinds of rope, any heading and the quay on either
  side, against a separate model in a steady wind. Both had a line part or a fender bottom out in the same
  11. In the rest, the doors' movements agreed to 1 cm or 1%, and the highest line load to 1 kN or 0.5%.
- 1,500 such berths, moored at both ends, for four hours in a calm. No door moved over a centimetre.
- The quay from 24 directions. Reversing each layout's lines changed nothing. Much shorter steps raised
  two of the 72 limits by a knot, lowered none, and changed two brackets.
- Forecasts across a clock change and in the years 1 and 9999, with blank, missing and extra cells, and
  with gusts of 200 kt out of a calm. Numbers such as `090`, `-0` and `nan`, and the largest seed.

### For the owner to decide
README.md and NOTES.md allow each of these, but each could hurt a user. They're worst first, and on
examples/north-quay.json with layout standard unless they say otherwise.
- **A rising wind can pass through winds that fail.** From 60°, 13 kt gusting 29 and then 21 gusting 29
  "may stay open throughout". Each mean from 14 to 20, gusting 29, closes the forward gangway when it's a
  row by itself. Between rows, other bearings are tried, but not the speeds on the way.
- **One degree decides whether a turn is safe.** 33 kt with no gust given, from 0° and then from 180°, is
  closed. With 181° it "may stay open throughout", as only the shorter way round is tried. If it goes by
  the east, lines part and she swings out. README.md just says "every bearing of the turn".
- **A gust that equals the mean takes away all gusts.** From 60°, 31 kt gusting 31 is open, though the
  limit is 19 kt. With that cell empty, a line parts and she swings out. A forecaster might mean either.
- **She can be 34 m off the quay without "leaving her berth".** `run --from 90 --wind 32` parts eight of
  her twelve lines, and moves the aft door 37 m along and 34 m across. Neither it nor a forecast of that
  wind says that she's lost, since that takes a turn of 10° or every line.
- **A forecast doesn't say that a gangway would fall.** From 90°, 30 kt with no gust given says only
  `gangway "aft" must close`. In `run`, both gangways fall in that wind.
- **`run` can hide the worst that it found,** since it shows just one seed.
  - `--layout mixed --from 270 --wind 42` lists a gangway that must close. Add `--working-load 50`, and
    it lists none, though seed 2 still closes it.
  - `--from 270 --wind 42` gives 0.47 m as the most that a door moves. Seed 1 moves one 0.69 m, of the
    0.8 that's allowed.
- **A working load can change the "first line to part".** `limits --layout mixed --from 210
  --gust-factor 1.3` names "fore breast 1", but "aft breast 1" with `--working-load 55`. Each parts at
  56 kt, with a different seed. This was rare: 2 of some 1,900 comparisons.
- **`compare`'s worst limit can miss a beam wind,** as its directions start from north and not from her
  bow. Give examples/small.json a heading of 45°. Sound's worst is then 29 kt, but from 135° it's 25.
- **`--working-load` can take margin away, and the answer doesn't show the figure.** On
  examples/working-loads.json, 90 raises mixed's worst limit from 32 kt to 36, under the same heading.
- **`check` passes two slips.** `"seeds": [3, 3, 3, 3, 3]` is reported as "5 seeds", and gives 24 kt from
  60° in place of 19. An `inboard_m` of 60 for "fore breast" is outside her 36 m beam, and puts the first
  parting from 60° at 36 kt in place of 31.
- **A calm's bearing counts as a turn.** A calm from 0° and then 30 kt from 180° closes the gangways. With
  the calm from 180°, they stay open.
- **A hard stop on a fender's curve takes minutes, with no warning.** Add `[0.901, 10000]` to the cone's
  curve, and `compare` takes 2 min 55 s in place of 5 s. The worst limits are the same.
