import ./edits { edited }
import ./samples { rated_file, small_file }

fn close_in(file: Str, closed: [Text]) -> List<LineMove> {
  var sample = berth.parse(file)
  close_bollards(edit sample, closed)
}

test "each layout has all of a bollard's places to itself" {
  expect close_in(rated_file, ["fore"]) == [
    LineMove { layout: "soft", line: "fore breast", from: "fore", to: "spare" },
    LineMove { layout: "mixed", line: "fore breast", from: "fore", to: "spare" },
    LineMove { layout: "mixed", line: "fore extra", from: "fore", to: "spare" },
  ]
}

test "closing names that aren't bollards is refused alike in any order" {
  var closed: List<Text> = ["B9", "fore", "Aft", "B9"]
  if each(false, true) { closed.reverse() }
  expect close_in(rated_file, closed) fails Mistake {
    message: `there's no bollard named "Aft" or "B9"`,
  }
}

test "closing a bollard is refused if a line has nowhere to go" {
  expect close_in(rated_file, ["fore", "aft"]) fails Mistake {
    message: `layouts.mixed: line "fore extra" has nowhere to go from closed bollard "fore"`,
  }
}

test "a move that makes the mooring too stiff to simulate is refused" {
  beside_bow = `{"x_m": 40, "setback_m": 0.002, "places": 1}`
  file = edited(small_file, [:add("bollards.spare", beside_bow), :set("ship.mass_t", "100")])
  expect close_in(file, []) == []
  expect close_in(file, ["fore"]) fails Mistake {
    message: "with those bollards closed, layouts.sound: the lines or fenders are too stiff to "
      + "simulate for a ship of this mass (check the units)",
  }
}
