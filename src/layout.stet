// A mooring layout: which rope runs from which fairlead to which bollard.
import json { Json }
import vectors { Vec2, vec2 }
import ./bollard { Bollard, Places }
import ./line { Lead, Line, Rope, WorkingLoadPct }
import ./numbers { Coordinate, NonNegative, Positive }

pub data Fairlead {
  x_m: Coordinate,
  inboard_m: NonNegative = 0.0,  // from the ship's flat side
  height_m: Coordinate,          // above the quay
  on_deck_m: NonNegative = 0.0,  // from its winch
}

pub Fairlead is Json

// One line as the staff ask for it.
pub data LinePlan { fairlead: Text, bollard: Text, rope: Text, pretension_kn: NonNegative }
pub LinePlan is Json

// All that a layout can use, by name.
pub data Gear {
  beam_m: Positive,
  fairleads: Map<Text, Fairlead>,
  bollards: Map<Text, Bollard>,
  ropes: Map<Text, Rope>,
}

// A line, the bollard that it's made fast to, and what it was hauled in to.
pub data Tie { bollard: Text, line: Line, pretension_kn: NonNegative }

pub type Layout {
  pub readonly name: Text,
  pub readonly ties: List<Tie>,
  pub readonly bollards: Map<Text, Bollard>,
  pub readonly beam_m: Positive,  // of the ship that it was rigged for
}
  // No bollard receives more lines than it has places for.
  claim every name, bollard in @bollards {
    @ties.count(tie => tie.bollard == name) <= bollard.places
  }

  // Each line ends at the bollard that it's counted on.
  claim every tie in @ties { tie.ends_at_its_bollard(@bollards, @beam_m) }
  claim every tie in @ties { tie.line.is_intact() }

spec fn Tie.ends_at_its_bollard(self, bollards: Map<Text, Bollard>, beam_m: F64) -> Bool {
  bollards.get(@bollard) is some(bollard)
    and @line.lead.bollard.x == bollard.x_m
    and @line.lead.bollard.y == -beam_m / 2.0 - bollard.setback_m
}

// It's the line that was asked for: that rope, from that fairlead to that bollard.
spec fn Tie.follows(self, name: Text, plan: LinePlan, gear: Gear) -> Bool {
  @line.name == name
    and @bollard == plan.bollard
    and @pretension_kn == plan.pretension_kn
    and gear.ropes.get(plan.rope) is some(rope)
    and identical(@line.rope, rope)
    and gear.fairleads.get(plan.fairlead) is some(fairlead)
    and @line.lead.fairlead.x == fairlead.x_m
    and @line.lead.fairlead.y == -gear.beam_m / 2.0 + fairlead.inboard_m
    and @line.lead.rise_m == fairlead.height_m
    and @line.lead.on_deck_m == fairlead.on_deck_m
}

// The places are the quay's own, and no line is dropped or moved to make the others fit.
pub spec fn Layout.follows(self, plans: Map<Text, LinePlan>, gear: Gear) -> Bool {
  identical(@bollards, gear.bollards)
    and @beam_m == gear.beam_m
    and @ties.size == plans.size
    and every i, entry in plans.entry_list() { @ties[i].follows(entry.key, entry.value, gear) }
}

pub data BadLine { line: Text, reason: Text }
pub data Overfull { bollard: Text, lines: Int, places: Places }

pub fn Layout.new(name: Str, plans: Map<Text, LinePlan>, gear: Gear) -> Layout {
  claim if succeeds { result.name == name and result.follows(plans, gear) }

  // Only a layout that really overfills a bollard is refused for that.
  claim if fails Overfull(_) {
    any bollard_name, bollard in gear.bollards {
      plans.entry_list().count(entry => entry.value.bollard == bollard_name) > bollard.places
    }
  }

  ties = plans.map((line_name, plan) => gear.make_fast(line_name, plan))
  for bollard_name, bollard in gear.bollards {
    lines = ties.count(tie => tie.bollard == bollard_name)
    if lines > bollard.places {
      fail Overfull { bollard: bollard_name, lines, places: bollard.places }
    }
  }

  Layout { name, ties, bollards: gear.bollards, beam_m: gear.beam_m }
}

fn Gear.make_fast(self, name: Str, plan: LinePlan) -> Tie {
  claim if succeeds {
    result.follows(name, plan, self)
      and result.ends_at_its_bollard(@bollards, @beam_m)
      and result.line.is_intact()
  }

  fairlead = @fairleads.get(plan.fairlead) else fail unknown(name, "fairlead", plan.fairlead)
  bollard = @bollards.get(plan.bollard) else fail unknown(name, "bollard", plan.bollard)
  rope = @ropes.get(plan.rope) else fail unknown(name, "rope", plan.rope)

  quay_face_y = -@beam_m / 2.0
  lead = Lead {
    fairlead: vec2(fairlead.x_m, quay_face_y + fairlead.inboard_m),
    bollard: bollard.position(@beam_m),
    rise_m: fairlead.height_m,
    on_deck_m: fairlead.on_deck_m,
  }

  rigged = Line.new(name, rope, lead, plan.pretension_kn) catch e {
    fail BadLine { line: name, reason: e.message }
  }

  Tie { bollard: plan.bollard, line: rigged, pretension_kn: plan.pretension_kn }
}

fn unknown(line_name: Str, kind: Str, name: Str) -> BadLine {
  BadLine { line: line_name, reason: "there's no {kind} named \"{name}\"" }
}

pub fn Layout.set_working_load(edit self, pct: WorkingLoadPct) {
  // Every line gets it, and nothing else changes.
  claim identical(self, Layout { ..old self, ties: @ties })
  claim @ties.size == (old @ties).size and every i, tie in old @ties {
    identical(@ties[i], Tie { ..tie, line: tie.line.with_working_load(pct) })
  }

  @ties = @ties.map(tie => Tie { ..tie, line: tie.line.with_working_load(pct) })
}

// The same lines in the same order, each with its rope, fairlead and pretension, on the same quay.
pub spec fn Layout.has_same_lines(self, other: Layout) -> Bool {
  @name == other.name
    and identical(@bollards, other.bollards)
    and @ties.size == other.ties.size
    and every i, tie in other.ties { @ties[i].is_same_line(tie) }
}

spec fn Tie.is_same_line(self, other: Tie) -> Bool {
  @line.name == other.line.name
    and identical(@line.rope, other.line.rope)
    and identical(@line.lead, Lead { ..other.line.lead, bollard: @line.lead.bollard })
    and identical(@pretension_kn, other.pretension_kn)
}

// Whether this bollard has a free place, and the line at this index can be rigged to it.
pub fn Layout.can_move(self, index: Int, to: Str) -> Bool { @retied(index, to) is not none }

pub fn Layout.move_line(edit self, index: Int, to: Str) {
  claim @has_same_lines(old self) and @ties[index].bollard == to
  claim every i, tie in old @ties {
    if i != index { identical(@ties[i], tie) }
  }

  @ties[index] = @retied(index, to) else panic("the caller found that the line can move there")
}

// The same rope from the same fairlead, hauled in to its pretension on another bollard.
fn Layout.retied(self, index: Int, to: Str) -> Tie? {
  bollard = try @bollards.get(to)
  if @ties.count(tie => tie.bollard == to) >= bollard.places { return none }

  tie = @ties[index]
  lead = Lead { ..tie.line.lead, bollard: bollard.position(@beam_m) }
  rigged = Line.new(tie.line.name, tie.line.rope, lead, tie.pretension_kn) catch _ { return none }
  Tie { ..tie, bollard: to, line: rigged }
}
