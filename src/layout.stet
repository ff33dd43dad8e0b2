// A mooring layout: which rope runs from which fairlead to which bollard.
import json { Json }
import vectors { vec2 }
import ./line { Lead, Line, Rope }
import ./numbers { Coordinate, NonNegative }

pub type Places = Int where it >= 0, "can't be negative"

// The setback is measured from the fenders' faces, into the land.
pub data Bollard { x_m: Coordinate, setback_m: NonNegative, places: Places }
pub Bollard is Json

pub data Fairlead {
  x_m: Coordinate,
  inboard_m: NonNegative = 0.0,  // from the ship's flat side
  height_m: Coordinate,          // above the quay
  on_deck_m: NonNegative = 0.0,  // from its winch
}

pub Fairlead is Json

// One line as the staff ask for it.
pub data LinePlan { fairlead: Text, bollard: Text, rope: Text, pretension_kn: NonNegative }
pub LinePlan is Json

// All that a layout can use, by name.
pub data Gear {
  beam_m: F64,
  fairleads: Map<Text, Fairlead>,
  bollards: Map<Text, Bollard>,
  ropes: Map<Text, Rope>,
}

// A line, and the bollard that it's made fast to.
pub data Tie { bollard: Text, line: Line }

pub type Layout {
  pub readonly name: Text,
  pub readonly ties: List<Tie>,
  pub readonly bollards: Map<Text, Bollard>,
}
  // No bollard receives more lines than it has places for.
  claim every name, bollard in @bollards {
    @ties.count(tie => tie.bollard == name) <= bollard.places
  }
  claim every tie in @ties { @bollards.has(tie.bollard) }

pub data BadLine { line: Text, reason: Text }
pub data Overfull { bollard: Text, lines: Int, places: Places }

pub fn Layout.new(name: Str, plans: Map<Text, LinePlan>, gear: Gear) -> Layout {
  // The places are the quay's own, and no line is dropped to make the others fit.
  claim if succeeds {
    identical(result.bollards, gear.bollards) and result.ties.size == plans.size
  }

  ties = plans.map((line_name, plan) => gear.make_fast(line_name, plan))
  for bollard_name, bollard in gear.bollards {
    lines = ties.count(tie => tie.bollard == bollard_name)
    if lines > bollard.places {
      fail Overfull { bollard: bollard_name, lines, places: bollard.places }
    }
  }

  Layout { name, ties, bollards: gear.bollards }
}

fn Gear.make_fast(self, name: Str, plan: LinePlan) -> Tie {
  claim if succeeds {
    result.bollard == plan.bollard and @bollards.has(plan.bollard)
  }

  fairlead = @fairleads.get(plan.fairlead) else fail unknown(name, "fairlead", plan.fairlead)
  bollard = @bollards.get(plan.bollard) else fail unknown(name, "bollard", plan.bollard)
  rope = @ropes.get(plan.rope) else fail unknown(name, "rope", plan.rope)

  quay_face_y = -@beam_m / 2.0
  lead = Lead {
    fairlead: vec2(fairlead.x_m, quay_face_y + fairlead.inboard_m),
    bollard: vec2(bollard.x_m, quay_face_y - bollard.setback_m),
    rise_m: fairlead.height_m,
    on_deck_m: fairlead.on_deck_m,
  }

  rigged = Line.new(name, rope, lead, plan.pretension_kn) catch e {
    fail BadLine { line: name, reason: e.message }
  }

  Tie { bollard: plan.bollard, line: rigged }
}

fn unknown(line_name: Str, kind: Str, name: Str) -> BadLine {
  BadLine { line: line_name, reason: "there's no {kind} named \"{name}\"" }
}
