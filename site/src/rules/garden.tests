// The proofs take these definitions as given, so each is tried on every kind of tile.
import ./memory { landmark_on }

test "he walks on lawn, holes and his mat, and none of those is a landmark" {
  tile = each(Tile.lawn, Tile.hole, Tile.mat)
  expect tile.is_walkable() and landmark_on(tile) is none
  expect not tile.is_tree() and tile.a_night_older() == tile
}

test "his kennel is in his way, but isn't a landmark" {
  expect not Tile.kennel.is_walkable() and landmark_on(:kennel) is none
  expect not Tile.kennel.is_tree() and Tile.kennel.a_night_older() == :kennel
}

test "every piece is a landmark of its own kind, and all but a path are in his way" {
  piece = each(Piece.all)
  tile = Tile.piece(piece)
  expect tile.is_walkable() == (piece == :path) and landmark_on(tile) == :piece(piece)
  expect not tile.is_tree() and tile.a_night_older() == tile
}

test "every tree is in his way, and is a landmark from its third night on" {
  var tile = Tile.tree(each(Species.all), 0)
  for nights in 0..5 {
    expect tile.is_tree() and not tile.is_walkable()
    expect landmark_on(tile) == if nights >= 3 { :tree } else { none }
    expect grown_trees([tile; spot_count]) == if nights >= 3 { 77 } else { 0 }
    tile = tile.a_night_older()
  }
}
