import random
import ./bollard { Bollard }
import ./layout { Fairlead, Gear, LinePlan }
import ./samples { plain_rope }

fn at(x_m: F64, setback_m: F64 = 0.0, places: Size = 1) -> Bollard {
  Bollard { x_m, setback_m, places }
}

// The bollards are named "0", "1" and so on. Each line is given by its bollard's number, and has a
// pretension of its own. They all leave the ship at x = 100, level with the quay.
fn rig(bollards: [Bollard], lines: [Int]) -> Layout {
  var named = Map<Text, Bollard>(), plans = Map<Text, LinePlan>()
  for i, bollard in bollards { named["{i}"] = bollard }
  for i, number in lines {
    plans["line {i}"] = LinePlan {
      fairlead: "bow",
      bollard: "{number}",
      rope: "plain",
      pretension_kn: F64(i),
    }
  }

  Layout.new("test", plans, Gear {
    beam_m: 20.0,
    fairleads: Map.of_pairs([("bow", Fairlead { x_m: 100.0, height_m: 0.0 })]),
    bollards: named,
    ropes: Map.of_pairs([("plain", plain_rope)]),
  })
}

// Each line's bollard, once bollard 0 is closed.
fn after_closing_first(bollards: [Bollard], lines: [Int]) -> Text {
  var layout = rig(bollards, lines)
  _ = clear(edit layout, ["0"])
  layout.ties.map(tie => tie.bollard).join(" ")
}

test "a line goes to the bollard that's nearest its own in a straight line" {
  expect after_closing_first([at(0.0), at(0.0, 6.0), at(6.0), at(4.0, 4.0), at(99.0)], [0]) == "3"
}

test "a tie goes to the earlier bollard, however the distances are rounded" {
  (one, other) = each((30.0, 50.2), (50.2, 30.0))
  expect after_closing_first([at(40.1), at(one), at(other)], [0]) == "1"
  expect after_closing_first([at(0.0), at(500.0, 0.01), at(-500.0)], [0]) == "2"
}

test "lines that stay keep their places, and the others take what's left in order" {
  bollards = [at(0.0, places: 2), at(1.0, places: 2), at(2.0, places: 0), at(3.0)]
  expect after_closing_first(bollards, [0, 0, 1]) == "1 3 1"
}

test "a bollard at the very spot of the line's fairlead is passed over" {
  expect after_closing_first([at(90.0), at(100.0), at(70.0)], [0]) == "2"
}

test "a safe load plays no part in the choice" {
  weak = Bollard { ..at(1.0), safe_load_kn: 0.001 }
  expect after_closing_first([at(0.0), at(50.0), weak], [1, 0]) == "1 2"
}

test "the first line that has nowhere to go is named" {
  expect after_closing_first([at(0.0, places: 3), at(1.0)], [0, 0, 0]) fails Stranded {
    line: "line 1",
    bollard: "0",
  }
}

// Few values, so that bollards often tie and fill up.
type Few = Int where 0 <= it <= 3
data Post { x: Few, setback: Few, lines: Few, free_places: Few, is_closed: Bool }
type Quay = List<Post> where it.size <= 8

// In their order, the lines on closed bollards each take the nearest free place, or on a tie the
// earlier one. This works in whole numbers, and gives each line's bollard, or none if one is
// stranded.
fn plain_model(quay: [Post], lines: [Int]) -> List<Int>? {
  var free = quay.map(post => if post.is_closed { 0 } else { Int(post.free_places) })
  var moved = copy lines
  for edit number in moved {
    from = quay[number]
    if not from.is_closed { continue }

    var best: (Int, Int)? = none
    for i, post in quay {
      squared = (post.x - from.x).pow(2) + (post.setback - from.setback).pow(2)
      if free[i] > 0 and (best is none or (best is some((least, _)) and squared < least)) {
        best = (squared, i)
      }
    }

    number = (try best).1
    free[number] -= 1
  }

  moved
}

test "closing bollards agrees with a plain model, and with rigging by hand" (
  quay: Quay,
  seed: Int,
) {
  var lines = List<Int>(), closed = List<Text>()
  for i, post in quay {
    lines.grow_by(post.lines, i)
    if post.is_closed { closed.push("{i}") }
  }

  var rng = random.new(seed)
  rng.shuffle(edit lines)
  rng.shuffle(edit closed)

  // Tenths of a metre, which floats can't hold exactly.
  bollards = quay.map(post => {
    at(F64(401 + post.x) / 10.0, F64(33 + post.setback) / 10.0, post.lines + post.free_places)
  })

  var layout = rig(bollards, lines)
  moved = plain_model(quay, lines) else {
    expect clear(edit layout, closed) fails Stranded { .. }
    return
  }

  var moves = List<LineMove>()
  for i, from in lines {
    if moved[i] != from {
      moves.push(LineMove { layout: "test", line: "line {i}", from: "{from}", to: "{moved[i]}" })
    }
  }

  expect clear(edit layout, closed) == moves
  expect layout == rig(bollards, moved)
}
