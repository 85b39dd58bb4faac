// What stands on each spot of the garden.
import json { Json }
import ./grid { spot_count }

// The things that a gardener can set down on the lawn. A tree isn't one, since it needs a hole.
pub table Piece | label: Str | noun: Str {
  rose          | "Rose bed" | "a rose"
  lavender      | "Lavender" | "lavender"
  pot           | "Pot"      | "a pot"
  gnome         | "Gnome"    | "a gnome"
  birdbath      | "Birdbath" | "a birdbath"
  pond          | "Pond"     | "a pond"
  hedge         | "Hedge"    | "a hedge"
  path          | "Path"     | "a path"
}

pub table Species | label: Str {
  apple           | "Apple tree"
  cherry          | "Cherry tree"
  maple           | "Maple tree"
}

// A tree is fully grown after this many nights.
pub const grown_age = 3

pub type Age = Int where 0 <= it <= grown_age

// The dog starts and ends each day on the mat in front of his kennel.
pub type Tile = lawn | hole | kennel | mat | piece(Piece) | tree(Species, Age)

pub type Garden = [Tile; spot_count]

pub Piece is Json
pub Species is Json
pub Tile is Json

pub fn Tile.is_walkable(self) -> Bool { self is :lawn | :hole | :mat | :piece(:path) }

pub fn Tile.is_tree(self) -> Bool { self is :tree(_, _) }

pub fn Tile.is_grown_tree(self) -> Bool { self is :tree(_, age) and age == grown_age }

pub fn Tile.a_night_older(self) -> Tile {
  match self {
    :tree(species, age) if age < grown_age => :tree(species, age + 1)
    else => self
  }
}

pub fn grown_trees(garden: Garden) -> Int { garden.count(tile => tile.is_grown_tree()) }
