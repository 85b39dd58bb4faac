test "the middle of each spot points at that spot" (spot: Spot) {
  expect spot_under(center_of(spot)) == spot
}

test "the borders and the fence aren't part of any spot" {
  expect spot_under(Point { x: each(39.0, 921.0), y: 300.0 }) is none
  expect spot_under(Point { x: 300.0, y: each(169.0, 661.0) }) is none
}
