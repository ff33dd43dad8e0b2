// Takes bollards out of service, and walks their lines along to the nearest that can be used.
import vectors { vec2 }
import ./layout { Bollard, Layout }

// Distances that differ by no more than this are equal, but for the arithmetic that gave them.
const rounding_m = 1e-9

// A line's move from one bollard to another.
pub data Shift { layout: Text, line: Text, from: Text, to: Text }

// A line that has nowhere to go.
pub data Stranded { line: Text, bollard: Text }

// Moves every line off these bollards. The lines take the free places in the layout's order.
pub fn clear(edit layout: Layout, closed: [Text]) -> List<Shift> {
  var shifts = List<Shift>()
  for index in 0..layout.ties.size {
    (line, from) = (layout.ties[index].line.name, layout.ties[index].bollard)
    if not closed.has(from) { continue }

    to = nearest_usable(layout, index, closed) else fail Stranded { line, bollard: from }
    shifts.push(Shift { layout: layout.name, line, from, to })
    layout.move_line(index, to)
  }

  shifts
}

// Where the line at this index should go. On a tie, that's the bollard that's earlier in the file.
fn nearest_usable(layout: Layout, index: Int, closed: [Text]) -> Text? {
  start = layout.bollards[layout.ties[index].bollard]
  usable = layout.bollards.keys().filter(to => not closed.has(to) and layout.can_move(index, to))
  least_m = try usable.map(to => distance_m(start, layout.bollards[to])).min()
  usable.first_where(to => distance_m(start, layout.bollards[to]) <= least_m + rounding_m)
}

fn distance_m(a: Bollard, b: Bollard) -> F64 {
  vec2(a.x_m - b.x_m, a.setback_m - b.setback_m).length()
}
