// The dog knows a place only by the landmarks around it.
import json { Json }
import ./garden { Garden, Piece, Tile, grown_trees }
import ./grid { Spot, column_of, row_of, spot_count, steps_between }

pub type Landmark = piece(Piece) | tree

// Where a spot lies from a landmark, with the closest first. Behind is toward the back fence.
pub table Bearing | words: Str {
  behind          | "just behind"
  in_front        | "just in front of"
  left            | "just left of"
  right           | "just right of"
  two_steps       | "two steps from"
  three_steps     | "three steps from"
}

pub data Clue { bearing: Bearing, landmark: Landmark }

pub const most_clues = 4

pub type Memory = List<Clue> where it.size <= most_clues

pub Landmark is Json
pub Bearing is Json
pub Clue is Json

// All grown trees look alike to him, and he doesn't notice a young one.
pub fn landmark_on(tile: Tile) -> Landmark? {
  match tile {
    :piece(piece) => :piece(piece)
    else => if tile.is_grown_tree() { :tree } else { none }
  }
}

pub fn bearing_of(spot: Spot, landmark: Spot) -> Bearing? {
  match steps_between(spot, landmark) {
    1 if row_of(spot) < row_of(landmark) => :behind
    1 if row_of(spot) > row_of(landmark) => :in_front
    1 if column_of(spot) < column_of(landmark) => :left
    1 => :right
    2 => :two_steps
    3 => :three_steps
    else => none
  }
}

pub fn Landmark.noun(self) -> Str {
  if self is :piece(piece) { piece.noun } else { "a tree" }
}

pub fn Clue.words(self) -> Text { "{@bearing.words} {@landmark.noun()}" }

// Returns where a landmark stands that makes this clue true of `spot`.
pub fn Clue.witness(self, garden: Garden, spot: Spot) -> Spot? {
  claim (result is not none) == any other: Spot {
    landmark_on(garden[other]) == @landmark and bearing_of(spot, other) == @bearing
  }

  for other in 0..spot_count {
    if bearing_of(spot, other) == @bearing and landmark_on(garden[other]) == @landmark {
      return other
    }
  }

  none
}

pub fn Clue.fits(self, garden: Garden, spot: Spot) -> Bool { @witness(garden, spot) is not none }

pub fn matches(memory: [Clue], garden: Garden, spot: Spot) -> Int {
  memory.count(clue => clue.fits(garden, spot))
}

// He notices more as the garden matures.
pub table clues_noticed(grown_tree_count: Int) -> Int {
  0..=1 => 2
  2..=4 => 3
  else  => most_clues
}

// He notes the closest landmarks, and only one of each kind.
pub fn memorize(garden: Garden, spot: Spot) -> Memory {
  claim every clue in result { clue.fits(garden, spot) }

  limit = clues_noticed(grown_trees(garden))
  var clues = List<Clue>()
  for bearing in Bearing.all {
    for other in 0..spot_count {
      if bearing_of(spot, other) != bearing { continue }
      landmark = landmark_on(garden[other]) else continue
      if clues.size < limit and clues.all(clue => clue.landmark != landmark) {
        clues.push(Clue { bearing, landmark })
      }
    }
  }

  clues
}
