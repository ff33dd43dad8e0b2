import ./samples { plain_rope }

const gear = Gear {
  beam_m: 20.0,
  fairleads: Map.of_pairs([
    ("bow", Fairlead { x_m: 45.0, inboard_m: 3.0, height_m: 6.0, on_deck_m: 4.0 }),
  ]),
  bollards: Map.of_pairs([
    ("closed", Bollard { x_m: 40.0, setback_m: 5.0, places: 0 }),
    ("single", Bollard { x_m: 50.0, setback_m: 5.0, places: 1 }),
    ("double", Bollard { x_m: 60.0, setback_m: 5.0, places: 2 }),
  ]),
  ropes: Map.of_pairs([("plain", plain_rope)]),
}

const head_line = LinePlan {
  fairlead: "bow",
  bollard: "double",
  rope: "plain",
  pretension_kn: 50.0,
}

fn rig(plans: [LinePlan]) -> Layout {
  var named = Map<Text, LinePlan>()
  for i, plan in plans { named["line {i + 1}"] = plan }
  Layout.new("test", named, gear)
}

test "a line is led from its fairlead to its bollard" {
  expect rig([head_line]).ties[0].line.lead
    == Lead { fairlead: vec2(45.0, -7.0), bollard: vec2(60.0, -15.0), rise_m: 6.0, on_deck_m: 4.0 }
}

type Choice = closed | single | double

test "a layout is refused just when a bollard has too many lines" (choices: List<Choice>) {
  plans = choices.map(choice => LinePlan { ..head_line, bollard: choice.name })
  fits = not choices.has(:closed)
    and choices.count(choice => choice is :single) <= 1
    and choices.count(choice => choice is :double) <= 2
  if fits {
    expect rig(plans).ties.map(tie => tie.bollard) == plans.map(plan => plan.bollard)
  } else {
    expect rig(plans) fails Overfull { .. }
  }
}

test "a bollard can be filled, but not overfilled" {
  expect rig([head_line, head_line]).ties.size == 2
  expect rig([head_line, head_line, head_line]) fails Overfull {
    bollard: "double",
    lines: 3,
    places: 2,
  }
}

test "a line has to name gear that exists" {
  plan = each(
    LinePlan { ..head_line, fairlead: "x" },
    LinePlan { ..head_line, bollard: "x" },
    LinePlan { ..head_line, rope: "x" },
  )
  expect rig([head_line, plan]) fails BadLine { line: "line 2", .. }
}

test "a line that's moved is as if it had been rigged on its new bollard" {
  var layout = rig([head_line, head_line])
  layout.move_line(0, "single")
  expect layout == rig([LinePlan { ..head_line, bollard: "single" }, head_line])
}

test "a line can move only to a free place" {
  var layout = rig([head_line, head_line])
  expect layout.can_move(1, "single")
  expect not layout.can_move(1, "closed") and not layout.can_move(1, "x")

  layout.move_line(0, "single")
  expect not layout.can_move(1, "single")
}

test "a line can't move to the very spot of its fairlead" {
  var quay = copy gear
  quay.fairleads["bow"] = Fairlead { x_m: 50.0, height_m: 0.0 }
  quay.bollards["single"].setback_m = 0.0
  expect not Layout.new("test", Map.of_pairs([("head", head_line)]), quay).can_move(0, "single")
}
