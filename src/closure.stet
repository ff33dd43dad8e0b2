// Takes bollards out of service, and walks their lines along to the nearest that can be used.
import ./layout { Layout }

// Distances that differ by no more than this are equal, but for the arithmetic that gave them.
const rounding_m = 1e-9

// A line's move from one bollard to another.
pub data LineMove { layout: Text, line: Text, from: Text, to: Text }

// A line that has nowhere to go.
pub data Stranded { line: Text, bollard: Text }

// No line is on a closed bollard.
pub spec fn avoids(layout: Layout, closed: [Text]) -> Bool {
  every tie in layout.ties { not closed.has(tie.bollard) }
}

// No line is dropped or swapped for another, and those on open bollards are just as they were.
pub spec fn keeps_lines(before: Layout, after: Layout, closed: [Text]) -> Bool {
  after.has_same_lines(before) and every i, tie in before.ties {
    if not closed.has(tie.bollard) { identical(after.ties[i], tie) }
  }
}

// Each line that's on another bollard than it was has its move among these.
pub spec fn tells_every_move(moves: [LineMove], before: Layout, after: Layout) -> Bool {
  after.ties.size == before.ties.size and every i, tie in before.ties {
    if after.ties[i].bollard != tie.bollard {
      moves.has(LineMove {
        layout: before.name,
        line: tie.line.name,
        from: tie.bollard,
        to: after.ties[i].bollard,
      })
    }
  }
}

// Moves every line off these bollards. The lines take the free places in the layout's order.
pub fn clear(edit layout: Layout, closed: [Text]) -> List<LineMove> {
  claim keeps_lines(old layout, layout, closed)
  claim if succeeds {
    avoids(layout, closed) and tells_every_move(result, old layout, layout)
  }

  claim if avoids(old layout, closed) { succeeds and result.is_empty() }

  var moves = List<LineMove>()
  for index in 0..layout.ties.size {
    invariant every i in index..layout.ties.size { identical(layout.ties[i], (old layout).ties[i]) }

    (line, from) = (layout.ties[index].line.name, layout.ties[index].bollard)
    if not closed.has(from) { continue }

    to = nearest_usable(layout, index, closed) else fail Stranded { line, bollard: from }
    moves.push(LineMove { layout: layout.name, line, from, to })
    layout.move_line(index, to)
  }

  moves
}

// Where the line at this index should go. On a tie, that's the bollard that's earlier in the file.
fn nearest_usable(layout: Layout, index: Int, closed: [Text]) -> Text? {
  claim if result is some(to) { not closed.has(to) and layout.can_move(index, to) }

  // A line is stranded only if no open bollard can take it.
  claim if result is none {
    every to, _ in layout.bollards { closed.has(to) or not layout.can_move(index, to) }
  }

  start = layout.bollards[layout.ties[index].bollard]
  usable = layout.bollards.keys().filter(to => not closed.has(to) and layout.can_move(index, to))
  least_m = try usable.map(to => start.distance_m(layout.bollards[to])).min()
  usable.first_where(to => start.distance_m(layout.bollards[to]) <= least_m + rounding_m)
    else panic("one of them is at the least distance")
}
