// What can go wrong in a run. A case's text is the name of the gear that failed.

pub type Failure =
  | gangway_closes(Text)
  | gangway_falls(Text)
  | line_overloaded(Text)
  | line_parts(Text)
  | bollard_overloaded(Text)
  | fender_bottoms_out(Text)
  | swings_out
  | adrift

pub fn Failure.is_parting(self) -> Bool { self is :line_parts(_) }

pub fn Failure.is_overload(self) -> Bool { self is :line_overloaded(_) | :bollard_overloaded(_) }

// The ship has left her berth.
pub fn Failure.is_loss(self) -> Bool { self is :swings_out | :adrift }
