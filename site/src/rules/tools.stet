// What the gardener can do to a spot.
import ./garden { Piece, Species, Tile }

// The rake clears things away and fills holes. There's no tool that digs. Move alone takes two
// spots, so its work is done by `Game.move`.
pub type Tool = piece(Piece) | sapling(Species) | rake | move

pub table Refusal | words: Str {
  needs_hole      | "A tree can only go in a hole that Mungo has dug."
  is_hole         | "That's a hole. Plant a tree in it, or rake it over first."
  is_occupied     | "There's something there already."
  is_clear        | "There's nothing there to clear."
  nothing_to_move | "There's nothing there to pick up."
  needs_two_spots | "A move needs a second spot."
  is_his          | "That belongs to Mungo."
  bone_below      | "There's a bone under there, and only Mungo may move it."
  not_yours       | "That isn't yours to move."
  was_there       | "That was there before the challenge, so it stays put."
  old_hole        | "That hole is from before the challenge, so it can't be planted or raked."
  kept_for_tree   | "That spot is kept for a tree."
  needs_new_tree  | "The last flag needs a new tree, so plant one there."
  none_left       | "You have no more of those. Pick up one that you've put down."
  job_finished    | "This garden is finished."
  out_of_days     | "There are no days left."
}

pub fn Tool.label(self) -> Str {
  match self {
    :piece(piece) => piece.label
    :sapling(species) => species.label
    :rake => "Rake"
    :move => "Move"
  }
}

// Returns what the tile becomes. A piece's own tool picks it up again.
pub fn Tool.used_on(self, tile: Tile) -> Tile {
  match (self, tile) {
    (_, :kennel | :mat) => fail Refusal.is_his
    (:sapling(species), :hole) => :tree(species, 0)
    (:sapling(_), _) => fail Refusal.needs_hole
    (:piece(piece), :lawn) => :piece(piece)
    (:piece(piece), :piece(other)) if piece == other => :lawn
    (:piece(_), :hole) => fail Refusal.is_hole
    (:piece(_), _) => fail Refusal.is_occupied
    (:rake, :lawn) => fail Refusal.is_clear
    (:rake, _) => :lawn
    (:move, _) => fail Refusal.needs_two_spots
  }
}

// A thing that's moved needs what it would if it were new: lawn for a piece, and a hole for a tree.
pub table refusal_to_move(thing: Tile, onto: Tile) -> Refusal? {
  _           | :kennel or :mat          => :is_his
  _           | :piece(_) or :tree(_, _) => :is_occupied
  :piece(_)   | :hole                    => :is_hole
  :tree(_, _) | :lawn                    => :needs_hole
  _           | _                        => none
}
