// What the gardener can do to a spot.
import ./garden { Piece, Species, Tile }

// These each do their work on one spot. The rake clears things away and fills holes. None digs.
pub type SpotTool = piece(Piece) | sapling(Species) | rake

// These are what the player picks from. Move takes two spots.
pub type Tool = on_spot(SpotTool) | move

pub table Refusal | words: Str {
  needs_hole      | "A tree can only go in a hole that Mungo has dug."
  is_hole         | "That's a hole. Plant a tree in it, or rake it over first."
  is_occupied     | "There's something there already."
  is_clear        | "There's nothing there to clear."
  nothing_to_move | "There's nothing there to pick up."
  is_his          | "That belongs to Mungo."
  bone_below      | "There's a bone under there, and only Mungo may move it."
  not_yours       | "That isn't yours to move."
  was_there       | "That was there before the challenge, so it stays put."
  old_hole        | "That hole is from before the challenge, so it can't be planted or raked."
  kept_for_tree   | "That spot is kept for a tree."
  needs_new_tree  | "The last flag needs a new tree, so plant one there."
  none_left       | "You have no more of those. Pick up one that you've put down."
  job_finished    | "This garden is finished."
  out_of_days     | "There are no days left."
}

pub fn Tool.label(self) -> Str {
  match self {
    :on_spot(:piece(piece)) => piece.label
    :on_spot(:sapling(species)) => species.label
    :on_spot(:rake) => "Rake"
    :move => "Move"
  }
}

// Returns what the tile becomes. A piece's own tool picks it up again.
pub fn SpotTool.used_on(self, tile: Tile) -> Tile {
  match (self, tile) {
    (_, :kennel | :mat) => fail Refusal.is_his
    (:sapling(species), :hole) => :tree(species, 0)
    (:sapling(_), _) => fail Refusal.needs_hole
    (:piece(piece), :lawn) => :piece(piece)
    (:piece(piece), :piece(other)) if piece == other => :lawn
    (:piece(_), :hole) => fail Refusal.is_hole
    (:piece(_), _) => fail Refusal.is_occupied
    (:rake, :lawn) => fail Refusal.is_clear
    (:rake, _) => :lawn
  }
}

// A thing that's moved needs what it would if it were new: lawn for a piece, and a hole for a tree.
pub table refusal_to_move(thing: Tile, onto: Tile) -> Refusal? {
  _           | :kennel or :mat          => :is_his
  _           | :piece(_) or :tree(_, _) => :is_occupied
  :piece(_)   | :hole                    => :is_hole
  :tree(_, _) | :lawn                    => :needs_hole
  _           | _                        => none
}
