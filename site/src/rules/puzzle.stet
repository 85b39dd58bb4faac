// What makes a challenge fair. This judges a puzzle, and doesn't care how it was thought up.
import json { Json }
import ./garden { Garden, Piece }
import ./grid { Spot }
import ./walking { Distances }
import ./yard { Yard }
import ./outing

pub const most_pieces = 4

pub data Placing { piece: Piece, spot: Spot }
pub data Puzzle { flags: List<Spot>, answer: List<Placing> }

pub Placing is Json
pub Puzzle is Json

pub fn Puzzle.is_fair(self, yard: Yard) -> Bool {
  claim if result { @is_winnable(yard) and @is_not_free(yard) }

  if @flags.is_empty() or not 1 <= @answer.size <= most_pieces { return false }
  if not @has_room_for_flags(yard) { return false }
  laid = lay_out(yard, @answer) else return false
  @flags.all(flag => laid.search().matches(flag) > 0)
    and @holes_dug(yard, @answer) == @flags.size
    and @holes_dug(yard, []) == 0
    and @needless_piece(yard) is none
    and not would_cut_off(yard, @flags)
}

// The flags are on clear lawn that the answer leaves free, and with it down he digs at every one.
pub spec fn Puzzle.is_winnable(self, yard: Yard) -> Bool {
  @flags.size >= 1
    and 1 <= @answer.size <= 4
    and lay_out(yard, @answer) is some(laid)
    and every i, flag in @flags {
      @has_own_spot(i, yard) and morning_after(laid).garden[flag] == :hole
    }
}

pub spec fn Puzzle.has_own_spot(self, i: Int, yard: Yard) -> Bool {
  @flags.get(i) is some(flag)
    and is_clear(yard, flag)
    and (every placing in @answer { placing.spot != flag })
    and every earlier in 0..i { @flags[earlier] != flag }
}

// With no piece down, he digs at no flag.
pub spec fn Puzzle.is_not_free(self, yard: Yard) -> Bool {
  every flag in @flags { morning_after(yard).garden[flag] != :hole }
}

// Each flag has its own spot of clear lawn, which the answer leaves free.
fn Puzzle.has_room_for_flags(self, yard: Yard) -> Bool {
  claim result == every i in 0..@flags.size { @has_own_spot(i, yard) }

  for i, flag in @flags {
    if not is_clear(yard, flag) or @answer.any(placing => placing.spot == flag) { return false }
    for earlier in 0..i {
      if @flags[earlier] == flag { return false }
    }
  }

  true
}

pub fn is_clear(yard: Yard, spot: Spot) -> Bool {
  claim result
    == (yard.garden[spot] == :lawn and every bone in yard.bones { bone.place != :buried(spot) })

  yard.garden[spot] == :lawn and yard.bone_under(spot) is none
}

// Counts the flags that one outing leaves a hole at, with these pieces down.
fn Puzzle.holes_dug(self, yard: Yard, layout: [Placing]) -> Int {
  morning = morning_after(lay_out(yard, layout) else return 0)
  @flags.count(flag => morning.garden[flag] == :hole)
}

// Finds a piece of the answer without which he'd still dig at every flag.
pub fn Puzzle.needless_piece(self, yard: Yard) -> Placing? {
  @answer.first_where(left_out => {
    @holes_dug(yard, @answer.filter(placing => placing != left_out)) == @flags.size
  })
}

// It's none if there's no room for one of the pieces.
pub fn lay_out(yard: Yard, layout: [Placing]) -> Yard? {
  claim if result is some(laid) { is_laid_out(yard, layout, laid) }
  claim if layout.is_empty() { result == yard }

  var laid = yard
  for placing in layout {
    if laid.garden[placing.spot] != :lawn { return none }
    laid.work(:piece(placing.piece), placing.spot) catch _ { return none }
  }

  laid
}

// Each piece stands on its own spot of clear lawn, and nothing else has changed.
pub spec fn is_laid_out(yard: Yard, layout: [Placing], laid: Yard) -> Bool {
  laid.bones == yard.bones
    and laid.wanted == yard.wanted
    and laid.dog == yard.dog
    and laid.home == yard.home
    and (every i, placing in layout {
      is_clear(yard, placing.spot)
        and laid.garden[placing.spot] == :piece(placing.piece)
        and every earlier in 0..i { layout[earlier].spot != placing.spot }
    })
    and every spot: Spot {
      laid.garden[spot] == yard.garden[spot] or any placing in layout { placing.spot == spot }
    }
}

// Plays a day on a copy of the yard.
pub fn morning_after(yard: Yard) -> Yard {
  require yard.dog == yard.home

  var trial = yard
  _ = outing.let_out(edit trial)
  trial
}

// This is true if trees at the flags would keep him from other lawn that he can reach now.
pub fn would_cut_off(yard: Yard, flags: [Spot]) -> Bool {
  var planted: Garden = yard.garden
  for flag in flags { planted[flag] = :tree(:apple, 0) }
  (now, then) = (Distances(yard.garden, yard.home), Distances(planted, yard.home))
  for spot, tile in planted {
    if tile == :lawn and now.steps[spot] is not none and then.steps[spot] is none { return true }
  }

  false
}
