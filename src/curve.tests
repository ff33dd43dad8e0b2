import json

// Like a cone fender's, this curve dips where the rubber buckles.
const buckling: Curve = [(0.0, 0.0), (1.0, 100.0), (2.0, 80.0), (2.5, 200.0)]

test "a curve is read along straight lines between its points" {
  expect force_at(buckling, -1.0) == 0.0
  expect force_at(buckling, 0.25) == 25.0
  expect force_at(buckling, 1.0) == 100.0
  expect force_at(buckling, 1.5) == 90.0
  expect force_at(buckling, 2.5) == 200.0
}

test "a force is found where the curve first reaches it" {
  expect deformation_at(buckling, 0.0) == 0.0
  expect deformation_at(buckling, 90.0) == 0.9
  expect deformation_at(buckling, 140.0) == 2.25
  expect deformation_at(buckling, 201.0) is none
}

expect steepest_slope(buckling) == 240.0

test "a curve that makes no sense is refused" {
  text = each(
    "[]",
    "[[0,0]]",
    "[[1,5],[2,9]]",
    "[[0,0],[2,5],[1,9]]",
    "[[0,0],[1,5],[1,9]]",
    "[[0,0],[1,-5]]",
    "[[0,0],[1,0]]",
  )
  expect json.decode<Curve>(text) fails json.Error { .. }
}
