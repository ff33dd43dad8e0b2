// Staff act on the printed words, so these tests read the answers back out of the text.
import ./failure { Failure }
import ./ranking
import ./samples { layout_of, small_file }
import ./survey { Onset }

// With so few speeds, layouts often tie. -1 is no safe wind, and 2 is the top speed.
type FewKnots = Int where -1 <= it <= 2
data Cell { limit_kt: FewKnots, parts_at_kt: u8? }

fn Cell.finding(self) -> Finding {
  var onsets: List<Onset> = [Onset { mean_kt: 0, seed: 1, failure: :gangway_closes("main") }]
  if @parts_at_kt is some(knots) {
    onsets.push(Onset { mean_kt: knots % 100, seed: 1, failure: :line_parts("first") })
    onsets.push(Onset { mean_kt: 100, seed: 1, failure: :line_parts("second") })
  }

  found: Limit = match @limit_kt {
    -1 => :fails_in_calm
    2 => :at_least(2)
    else => :up_to(@limit_kt)
  }

  Finding { from_deg: 0.0, limit: found, onsets }
}

fn lowest_kt(column: [Cell]) -> Int {
  var lowest = 2
  for cell in column { lowest = min(lowest, cell.limit_kt) }
  lowest
}

fn expected_cell(column: [Cell]) -> Text {
  words = ["no safe wind", "0 kt", "1 kt", "2+ kt"][lowest_kt(column) + 1]
  partings = column.filter_map(cell => cell.parts_at_kt.map(knots => knots % 100)).sorted()
  if partings.is_empty() { words } else { "{words} ({partings[0]})" }
}

fn columns_of(row: Str) -> List<Text> {
  row.split_text("  ").filter(cell => not cell.is_blank()).map(cell => "{cell.trim()}")
}

test "compare prints each limit, each layout's worst, and just the best layouts" (
  first: [Cell; 3],
  others: List<[Cell; 3]>,
) {
  grid = [first] + others
  names = List.filled_by(grid.size, i => "L{i}")
  candidates = List.filled_by(grid.size, i => Candidate {
    name: names[i],
    findings: grid[i].map(cell => cell.finding()),
  })

  rows = side_by_side(berth.parse(small_file), candidates).lines().map(row => "{row}")
  expect columns_of(rows[3])[1..] == names
  for i in 0..3 {
    expect columns_of(rows[4 + i])[1..] == grid.map(column => expected_cell([column[i]]))
  }

  expect columns_of(rows[7]) == ["Worst"] + grid.map(column => expected_cell(column))

  var unbeaten = List<Text>()
  for i, column in grid {
    is_beaten = grid.any(other => {
      lead_kt = lowest_kt(other) - lowest_kt(column)
      lead_kt > 0
        or (lead_kt == 0
          and other.sum(cell => Int(cell.limit_kt)) > column.sum(cell => Int(cell.limit_kt)))
    })

    if not is_beaten { unbeaten.push(names[i]) }
  }

  expect rows[9] == "Highest limit in its worst direction: {unbeaten.join(" or ")}"
}

const some_verdicts: List<Verdict> = [
  :open,
  :fails_now([:adrift]),
  :fails_in_gentler,
  :fails_by_next,
  :fails_while_turning,
  :fails_while_passing,
]

test "staff who follow the printed orders have the gangways open in just the open rows" {
  sample = berth.parse(small_file)
  verdicts = List.filled_by(each(1..=5), _ => some_verdicts[each(0..some_verdicts.size)])
  entries =
    List.filled_by(verdicts.size, i => Entry { time: "T{i}", weather: sample.wind_of(0.0, 0) })
  (heading, some(grid)) = gangway_times(sample, layout_of(sample, "sound"), entries, verdicts)
      .cut_text("\n\n")
    else panic("a blank line comes before the table")

  var sentences = heading.lines()[1..].map(row => "{row}"), is_open = true
  if verdicts.all(verdict => verdict is :open) {
    expect sentences.pop() == "The gangways may stay open throughout the forecast."
  }

  for i, verdict in verdicts {
    next_order = if is_open {
      "Close the gangways at T{i}."
    } else {
      "They may reopen at T{i}, if nothing is damaged."
    }

    if sentences.first() == next_order {
      sentences.remove(0)
      is_open = not is_open
    }

    expect is_open == (verdict is :open)
    expect columns_of(grid.lines()[i + 1])[3].starts_with(if is_open { "open" } else { "CLOSED" })
  }

  expect sentences.is_empty()
}

test "a closed row names the first failure, fall and parted line, and the loss of the ship" {
  failures: List<Failure> = [
    :gangway_closes("a"),
    :gangway_falls("a"),
    :line_parts("b"),
    :gangway_falls("d"),
    :line_parts("c"),
    :adrift,
    :swings_out,
  ]
  expect verdict_text(:fails_now(failures))
    == `CLOSED: gangway "a" must close, then gangway "a" falls, then line "b" parts, `
      + "then the ship is adrift"
}

test "a closed row names the first overloads too, each where it comes in the sequence" {
  failures: List<Failure> = [
    :bollard_overloaded("a"),
    :bollard_overloaded("b"),
    :fender_bottoms_out("c"),
    :gangway_closes("d"),
    :line_overloaded("e"),
    :line_overloaded("f"),
    :line_parts("f"),
  ]
  expect highlights(failures) == [0, 2, 4, 6].map(i => failures[i])
  expect highlights(failures[4..]) == [:line_overloaded("e"), :line_parts("f")]
}

test "run prints the worst run's own peaks, and which lines parted" {
  sample = berth.parse(small_file)
  worn = layout_of(sample, "worn")
  weather = sample.wind_of(180.0, 55)
  runs = ranking.simulate_each_seed(sample, worn, weather)
  rows = worst_run(worn, weather, runs).lines().map(row => columns_of(row))

  gangway = runs[0].gangways[0]
  expect rows.has([
    "main",
    "{gangway.peak_along_m.to_fixed(2)} m",
    "{gangway.peak_across_m.to_fixed(2)} m",
  ])
  expect rows.has(["aft breast", "200 kN", "parted"])
  for fender in runs[0].fenders {
    expect fender.peak_pct() > 5.0 and rows.has([fender.name, "{fender.peak_pct().to_fixed(0)}%"])
  }
}

test "limits prints each failure with its own speed and seed" {
  onsets: List<Onset> = [
    Onset { mean_kt: 21, seed: 7, failure: :fender_bottoms_out("F1") },
    Onset { mean_kt: 30, seed: 4, failure: :adrift },
  ]
  expect onset_table([Finding { from_deg: 270.0, limit: :up_to(20), onsets }]).lines()[1..]
    == [`270°  21 kt     7  fender "F1" bottoms out`, "      30 kt     4  the ship is adrift"]
}
