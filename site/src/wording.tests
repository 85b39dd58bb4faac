import ./rules/helpers { at, yard_of }

fn outlook_with(trees: Int) -> Text {
  var garden: Garden = [Tile.lawn; grid.spot_count]
  for spot in 0..trees { garden[spot] = :tree(:apple, grown_age) }
  garden[76] = :tree(:cherry, 2)
  outlook(garden)
}

expect outlook_with(0) == "You have 0 grown trees. With 1, butterflies will move in."
expect outlook_with(3) == "You have 3 grown trees. With 5, Mungo will notice 4 landmarks."
expect outlook_with(7) == "You have 7 grown trees. With 10, a squirrel will move in."
expect outlook_with(10) == "You have 10 grown trees. All the wildlife in the street has moved in."

test "a flag that was out of his reach is said to be" {
  var game = Game(:parterre)
  game.work(:piece(:pot), at("E2"))
  game.work(:piece(:rose), at("G2"))
  game.work(:piece(:lavender), at("F3"))
  _ = game.let_out()
  expect shortfall(game)[1] == "E3 matched 2 of 3, but he couldn't reach it."
}

test "a job of two days is judged by its second morning" {
  var game = Game(:two_bones)
  _ = game.let_out()
  game.work(:piece(:pot), at("G3"))
  _ = game.let_out()
  expect shortfall(game)[1..] == [
    "D3 matched 0 of 2, and was 3 steps from the mat.",
    "H3 matched 1 of 2, and was 3 steps from the mat.",
    "E6 matched 0 of 2, and was 5 steps from the mat.",
    "G6 matched 0 of 2, and was 7 steps from the mat.",
  ]
}

test "the advice for a garden with no challenge fits what's in the way" {
  var carrying = yard_of("K @ . . . 1 P")
  _ = carrying.dig()
  expect no_challenge(carrying).contains("Try letting him out to bury it.")
  expect no_challenge(yard_of("K @ . . . 1")).contains("remembers no landmarks")
  expect no_challenge(yard_of("K @ 1 P")).contains("raking over some holes")
}
