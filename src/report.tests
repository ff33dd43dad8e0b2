// Staff act on the printed words, so these tests read the answers back out of the text.
import ./survey { Onset }

// With so few speeds, layouts often tie. -1 is no safe wind, and 2 is the top speed.
type FewKnots = Int where -1 <= it <= 2
data Cell { limit_kt: FewKnots, parts_at_kt: u8? }

fn Cell.finding(self) -> Finding {
  var onsets: List<Onset> = [Onset { mean_kt: 0, seed: 1, failure: :gangway_closes("main") }]
  if @parts_at_kt is some(knots) {
    onsets.push(Onset { mean_kt: knots % 100, seed: 1, failure: :line_parts("first") })
    onsets.push(Onset { mean_kt: 100, seed: 1, failure: :line_parts("second") })
  }

  found: Limit = match @limit_kt {
    -1 => :fails_in_calm
    2 => :at_least(2)
    else => :up_to(@limit_kt)
  }

  Finding { from_deg: 0.0, limit: found, onsets }
}

fn lowest_kt(column: [Cell]) -> Int {
  var lowest = 2
  for cell in column { lowest = min(lowest, cell.limit_kt) }
  lowest
}

fn expected_cell(column: [Cell]) -> Text {
  words = ["no safe wind", "0 kt", "1 kt", "2+ kt"][lowest_kt(column) + 1]
  partings = column.filter_map(cell => cell.parts_at_kt.map(knots => knots % 100)).sorted()
  if partings.is_empty() { words } else { "{words} ({partings[0]})" }
}

fn columns_of(row: Str) -> List<Text> {
  row.split_text("  ").filter(cell => not cell.is_blank()).map(cell => "{cell.trim()}")
}

test "compare prints each limit, each layout's worst, and just the best layouts" (
  first: [Cell; 3],
  others: List<[Cell; 3]>,
) {
  grid = [first] + others
  names = List.filled_by(grid.size, i => "L{i}")
  candidates = List.filled_by(grid.size, i => Candidate {
    name: names[i],
    findings: grid[i].map(cell => cell.finding()),
  })

  rows = side_by_side(Testing {}, candidates).lines().map(row => "{row}")
  expect columns_of(rows[3])[1..] == names
  for i in 0..3 {
    expect columns_of(rows[4 + i])[1..] == grid.map(column => expected_cell([column[i]]))
  }

  expect columns_of(rows[7]) == ["Worst"] + grid.map(column => expected_cell(column))

  var unbeaten = List<Text>()
  for i, column in grid {
    is_beaten = grid.any(other => {
      lead_kt = lowest_kt(other) - lowest_kt(column)
      lead_kt > 0
        or (lead_kt == 0
          and other.sum(cell => Int(cell.limit_kt)) > column.sum(cell => Int(cell.limit_kt)))
    })

    if not is_beaten { unbeaten.push(names[i]) }
  }

  expect rows[9] == "Highest limit in its worst direction: {unbeaten.join(" or ")}"
}
