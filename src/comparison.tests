import ./wind { Knots }

fn with_limits(name: Str, limits: [Knots]) -> Candidate {
  findings = limits.map(knots => Finding { from_deg: 0.0, limit: :up_to(knots), onsets: [] })
  Candidate { name, findings }
}

test "the worst direction decides, however good the others are" {
  expect best_names([with_limits("a", [19, 70]), with_limits("b", [21, 20])]) == ["b"]
}

test "the other directions break a tie, or else it stands" {
  expect best_names([with_limits("a", [20, 30]), with_limits("b", [31, 20])]) == ["b"]
  expect best_names([with_limits("a", [20, 30]), with_limits("b", [30, 20])]) == ["a", "b"]
}
