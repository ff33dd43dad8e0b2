// What a command's options change in a berth, once its file has been read and checked whole.
import ./berth { Berth, GustFactor, Mistake }
import ./closure { LineMove }
import ./line { WorkingLoadPct }

// One that's empty or none leaves the file's choice.
pub data Overrides {
  layouts: List<Text>,
  seeds: List<Int>,
  gust_factor: GustFactor?,
  working_load_pct: WorkingLoadPct?,
  closed_bollards: List<Text>,
}

// The names are quoted, ready for a message.
pub data NoSuchLayout { names: Text }

// Returns the moves of the lines that were on closed bollards.
pub fn Overrides.apply_to(self, edit berth: Berth) -> List<LineMove> {
  claim if succeeds {
    every layout in berth.layouts { closure.avoids(layout, @closed_bollards) }
  }

  claim if succeeds {
    every seed in @seeds { berth.testing.seeds.has(seed) } and every name in @layouts {
      any layout in berth.layouts { layout.name == name }
    }
  }

  if not @seeds.is_empty() { berth.testing.seeds = Set.of(@seeds).keys() }
  if @gust_factor is some(factor) { berth.testing.gust_factor = factor }
  if @working_load_pct is some(pct) {
    for edit layout in berth.layouts { layout.set_working_load(pct) }
  }

  if not @layouts.is_empty() { keep_layouts(edit berth, @layouts) }

  // This comes last, so that only the layouts that are covered need room for their lines.
  close_bollards(edit berth, @closed_bollards)
}

fn keep_layouts(edit berth: Berth, names: [Text]) {
  claim if succeeds {
    every name in names {
      any layout in berth.layouts { layout.name == name }
    }
  }

  if unknown_names(names, berth.layouts.map(layout => layout.name)) is some(unknown) {
    fail NoSuchLayout { names: unknown }
  }

  berth.layouts.retain(layout => names.has(layout.name))
}

// Moves each layout's lines off these bollards, and returns the moves in the file's order.
fn close_bollards(edit berth: Berth, closed: [Text]) -> List<LineMove> {
  claim if succeeds {
    every layout in berth.layouts { closure.avoids(layout, closed) }
  }

  claim if succeeds {
    berth.layouts.size == (old berth.layouts).size and every i, before in old berth.layouts {
      closure.keeps_lines(before, berth.layouts[i], closed)
        and closure.tells_every_move(result, before, berth.layouts[i])
    }
  }

  if unknown_names(closed, berth.bollards.keys()) is some(unknown) {
    fail Mistake { message: "there's no bollard named {unknown}" }
  }

  var moves = List<LineMove>()
  for edit layout in berth.layouts {
    moves += closure.clear(edit layout, closed) catch stranded {
      fail Mistake {
        message: "layouts.{layout.name}: line \"{stranded.line}\" has nowhere to go from closed "
          + "bollard \"{stranded.bollard}\"",
      }
    }
  }

  // A line that's now shorter is stiffer.
  berth.check_stiffness() catch e {
    fail Mistake { message: "with those bollards closed, {e.message}" }
  }

  moves
}

// The names that were asked for and aren't known, as in `"a" or "b"`, or none if all are known.
fn unknown_names(asked: [Text], known: [Text]) -> Text? {
  claim if result is none {
    every name in asked { known.has(name) }
  }

  unknown = asked.filter(name => not known.has(name))
  if unknown.is_empty() { return none }
  Set.of(unknown).keys().sorted().map(name => "\"{name}\"").join(" or ")
}
