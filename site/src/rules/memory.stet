// The dog knows a place only by the landmarks around it.
import json { Json }
import ./garden { Garden, Piece, Tile, grown_trees }
import ./grid { Spot, column_of, columns, row_of, spot_count, steps_between }

pub type Landmark = piece(Piece) | tree

// Where a spot lies from a landmark, with the closest first. Behind is toward the back fence.
pub table Bearing | words: Str {
  behind          | "just behind"
  in_front        | "just in front of"
  left            | "just left of"
  right           | "just right of"
  two_steps       | "two steps from"
  three_steps     | "three steps from"
}

pub data Clue { bearing: Bearing, landmark: Landmark }

pub const most_clues = 4

pub type Memory = List<Clue> where it.size <= most_clues

pub Landmark is Json
pub Bearing is Json
pub Clue is Json

// All grown trees look alike to him, and he doesn't notice a young one.
pub fn landmark_on(tile: Tile) -> Landmark? {
  match tile {
    :piece(piece) => :piece(piece)
    else => if tile.is_grown_tree() { :tree } else { none }
  }
}

pub spec fn Bearing.steps(self) -> Int {
  match self {
    :two_steps => 2
    :three_steps => 3
    else => 1
  }
}

pub fn bearing_of(spot: Spot, landmark: Spot) -> Bearing? {
  claim (result == :behind) == (spot == landmark - columns)
  claim (result == :in_front) == (spot == landmark + columns)
  claim (result == :left) == (spot == landmark - 1 and row_of(spot) == row_of(landmark))
  claim (result == :right) == (spot == landmark + 1 and row_of(spot) == row_of(landmark))
  claim (result is not none) == (1 <= steps_between(spot, landmark) <= 3)
  claim if result is some(bearing) { bearing.steps() == steps_between(spot, landmark) }

  match steps_between(spot, landmark) {
    1 if row_of(spot) < row_of(landmark) => :behind
    1 if row_of(spot) > row_of(landmark) => :in_front
    1 if column_of(spot) < column_of(landmark) => :left
    1 => :right
    2 => :two_steps
    3 => :three_steps
    else => none
  }
}

pub fn Landmark.noun(self) -> Str {
  if self is :piece(piece) { piece.noun } else { "a tree" }
}

pub fn Clue.words(self) -> Text { "{@bearing.words} {@landmark.noun()}" }

pub spec fn Clue.is_true_of(self, garden: Garden, spot: Spot) -> Bool {
  any other: Spot {
    landmark_on(garden[other]) == @landmark and bearing_of(spot, other) == @bearing
  }
}

// Returns where a landmark stands that makes this clue true of `spot`.
pub fn Clue.witness(self, garden: Garden, spot: Spot) -> Spot? {
  claim (result is not none) == @is_true_of(garden, spot)
  claim if result is some(found) {
    landmark_on(garden[found]) == @landmark and bearing_of(spot, found) == @bearing
  }

  for other in 0..spot_count {
    if landmark_on(garden[other]) == @landmark and bearing_of(spot, other) == @bearing {
      return other
    }
  }

  none
}

pub fn Clue.fits(self, garden: Garden, spot: Spot) -> Bool { @witness(garden, spot) is not none }

pub fn matches(memory: [Clue], garden: Garden, spot: Spot) -> Int {
  claim result == memory.count(clue => clue.is_true_of(garden, spot))

  memory.count(clue => clue.fits(garden, spot))
}

// He notices more as the garden matures.
pub table clues_noticed(grown_tree_count: Int) -> Int {
  0..=1 => 2
  2..=4 => 3
  else  => most_clues
}

// He notes the closest landmarks, and only one of each kind.
pub fn memorize(garden: Garden, spot: Spot) -> Memory {
  spec trees = grown_trees(garden)
  spec room = if trees >= 5 { 4 } else if trees >= 2 { 3 } else { 2 }
  claim every clue in result { clue.is_true_of(garden, spot) }
  claim result.size <= room and has_no_kind_twice(result)
  claim every other: Spot { accounts_for(result, room, garden, spot, other) }

  limit = clues_noticed(grown_trees(garden))
  var clues = List<Clue>()
  for done, bearing in Bearing.all {
    invariant clues.size <= limit and has_no_kind_twice(clues)
    invariant every seen: Spot {
      if bearing_of(spot, seen) is some(its) and Int(its) < done {
        accounts_for(clues, limit, garden, spot, seen)
      }
    }

    for other in 0..spot_count {
      invariant every clue in clues { Int(clue.bearing) <= done }
      invariant every seen: Spot {
        if bearing_of(spot, seen) is some(its)
            and (Int(its) < done or (its == bearing and seen < other)) {
          accounts_for(clues, limit, garden, spot, seen)
        }
      }

      if bearing_of(spot, other) != bearing { continue }
      landmark = landmark_on(garden[other]) else continue
      if clues.size < limit and clues.all(clue => clue.landmark != landmark) {
        clues.push(Clue { bearing, landmark })
      }
    }
  }

  clues
}

pub spec fn has_no_kind_twice(clues: [Clue]) -> Bool {
  every later in 0..clues.size {
    every earlier in 0..later { clues[earlier].landmark != clues[later].landmark }
  }
}

// If `other` has a landmark within three steps, he remembers one of its kind that's no further, or
// else his memory is full of landmarks that are no further.
pub spec fn accounts_for(
  clues: [Clue],
  room: Int,
  garden: Garden,
  spot: Spot,
  other: Spot,
) -> Bool {
  steps = steps_between(spot, other)
  if landmark_on(garden[other]) is some(landmark) and 1 <= steps <= 3 {
    (any clue in clues { clue.landmark == landmark and clue.bearing.steps() <= steps })
      or (clues.size == room and every clue in clues { clue.bearing.steps() <= steps })
  } else {
    true
  }
}
