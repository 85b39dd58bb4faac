expect name_of(0) == "A1" and name_of(13) == "C2" and name_of(76) == "K7"
expect spot_at(11, 0) is none and spot_at(0, 7) is none and spot_at(-1, 3) is none
expect steps_between(0, 76) == 16

test "the end of one row isn't next to the start of the next" {
  expect not are_adjacent(10, 11)
  expect are_adjacent(10, 21) and are_adjacent(10, 9)
}

test "a spot is at its own column and row" (spot: Spot) {
  expect spot_at(column_of(spot), row_of(spot)) == spot
}

test "every two spots are as many steps apart as their names say" {
  for a in 0..77 {
    for b in 0..77 {
      (from, to) = (name_of(a), name_of(b))
      expect steps_between(a, b) == [0, 1].sum(i => Int(max(from[i], to[i]) - min(from[i], to[i])))
    }
  }
}
