test "the middle of each spot points at that spot" (spot: Spot) {
  expect spot_under(center_of(spot)) == spot
}

test "the borders and the fence aren't part of any spot" {
  expect spot_under(Point { x: each(39.0, 921.0), y: 300.0 }) is none
  expect spot_under(Point { x: 300.0, y: each(169.0, 661.0) }) is none
}

test "small text is 11 pixels or more from a phone's width up" {
  shown = F64(each(365..2400))
  expect F64(text_size(shown)) * shown / width >= 11.0
}
