fn outlook_with(trees: Int) -> Text {
  var garden: Garden = [Tile.lawn; grid.spot_count]
  for spot in 0..trees { garden[spot] = :tree(:apple, grown_age) }
  garden[76] = :tree(:cherry, 2)
  outlook(garden)
}

expect outlook_with(0) == "You have 0 grown trees. With 1, butterflies will move in."
expect outlook_with(3) == "You have 3 grown trees. With 5, Mungo will notice 4 landmarks."
expect outlook_with(7) == "You have 7 grown trees. With 10, a squirrel will move in."
expect outlook_with(10) == "You have 10 grown trees. All the wildlife in the street has moved in."
