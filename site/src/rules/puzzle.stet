// What makes a challenge fair. This judges a puzzle, and doesn't care how it was thought up.
import json { Json }
import ./garden { Garden, Piece }
import ./grid { Spot }
import ./walking { Distances }
import ./yard { Yard }
import ./outing

pub const most_pieces = 4

pub data Placing { piece: Piece, spot: Spot }
pub data Puzzle { flags: List<Spot>, answer: List<Placing> }

pub Placing is Json
pub Puzzle is Json

pub fn Puzzle.is_fair(self, yard: Yard) -> Bool {
  if @flags.is_empty() or not 1 <= @answer.size <= most_pieces { return false }
  if not have_room(yard, @flags + @answer.map(placing => placing.spot)) { return false }
  laid = lay_out(yard, @answer) else return false
  @flags.all(flag => laid.search().matches(flag) > 0)
    and @holes_dug(yard, @answer) == @flags.size
    and @holes_dug(yard, []) == 0
    and @needless_piece(yard) is none
    and not would_cut_off(yard, @flags)
}

// Each spot is lawn that hides no bone, and none is named twice.
fn have_room(yard: Yard, spots: [Spot]) -> Bool {
  spots.all(spot => is_clear(yard, spot) and spots.count(other => other == spot) == 1)
}

pub fn is_clear(yard: Yard, spot: Spot) -> Bool {
  yard.garden[spot] == :lawn and yard.bone_under(spot) is none
}

// Counts the flags that one outing leaves a hole at, with these pieces down.
fn Puzzle.holes_dug(self, yard: Yard, layout: [Placing]) -> Int {
  morning = morning_after(lay_out(yard, layout) else return 0)
  @flags.count(flag => morning.garden[flag] == :hole)
}

// Finds a piece of the answer without which he'd still dig at every flag.
pub fn Puzzle.needless_piece(self, yard: Yard) -> Placing? {
  @answer.first_where(left_out => {
    @holes_dug(yard, @answer.filter(placing => placing != left_out)) == @flags.size
  })
}

// It's none if there's no room for one of the pieces.
pub fn lay_out(yard: Yard, layout: [Placing]) -> Yard? {
  var laid = yard
  for placing in layout {
    if laid.garden[placing.spot] != :lawn { return none }
    laid.work(:piece(placing.piece), placing.spot) catch _ { return none }
  }

  laid
}

// Plays a day on a copy of the yard.
pub fn morning_after(yard: Yard) -> Yard {
  require yard.dog == yard.home

  var trial = yard
  _ = outing.let_out(edit trial)
  trial
}

// This is true if trees at the flags would keep him from other lawn that he can reach now.
pub fn would_cut_off(yard: Yard, flags: [Spot]) -> Bool {
  var planted: Garden = yard.garden
  for flag in flags { planted[flag] = :tree(:apple, 0) }
  (now, then) = (Distances(yard.garden, yard.home), Distances(planted, yard.home))
  for spot, tile in planted {
    if tile == :lawn and now.steps[spot] is not none and then.steps[spot] is none { return true }
  }

  false
}
