// What the player may do to a game, and what may come of it. These are the words that the claims in
// game.stet and play.stet are written in. They never run, and are kept apart from the code
// that they check.
import ./game { Game }
import ./garden { Piece, Tile, grown_age }
import ./grid { Spot }
import ./outing { Outing }
import ./terms { Rosette }
import ./tools { SpotTool }
import ./yard { cleared }

spec fn is_open(game: Game) -> Bool { game.standing() is :laying_out | :ready_to_plant }

spec fn is_old_hole(game: Game, spot: Spot) -> Bool {
  game.challenge is some(open) and open.garden[spot] == :hole
}

spec fn was_lawn(game: Game, spot: Spot) -> Bool {
  if game.terms() is some(terms) { terms.garden[spot] == :lawn }
}

spec fn has_room_for(game: Game, piece: Piece, spot: Spot) -> Bool {
  game.yard.garden[spot] == :lawn
    and not game.flags().has(spot)
    and (game.left_in_barrow(piece) else 1) > 0
    and every bone in game.yard.bones { bone.place != :buried(spot) }
}

// No tool works once the job is over, or on an old hole. Only the rake clears a tree, and only the
// rake or a piece's own tool takes that piece away.
pub spec fn is_forbidden(game: Game, tool: SpotTool, spot: Spot) -> Bool {
  was = game.yard.garden[spot]
  not is_open(game)
    or is_old_hole(game, spot)
    or (tool != :rake and (was.is_tree() or (was is :piece(piece) and tool != :piece(piece))))
}

// Until the job is over, it's fair to plant in a new hole, to put a piece down where there's room,
// or to put one back in the barrow. This is what that leaves on the spot, or none for other work.
pub spec fn fair_result(game: Game, tool: SpotTool, spot: Spot) -> Tile? {
  if not is_open(game) { return none }
  match (tool, game.yard.garden[spot]) {
    (:sapling(species), :hole) if not is_old_hole(game, spot) => :tree(species, 0)
    (:piece(piece), _) if has_room_for(game, piece, spot) => :piece(piece)
    (:piece(piece), :piece(same)) if same == piece and was_lawn(game, spot) => :lawn
    (:rake, :piece(_)) if was_lawn(game, spot) => :lawn
    else => none
  }
}

pub spec fn plants_only_in_holes(before: Game, after: Game) -> Bool {
  every spot: Spot {
    if after.yard.garden[spot].is_tree() { before.yard.garden[spot] is :hole | :tree(_, _) }
  }
}

// One spot changes, and not into a hole. Elsewhere, a finished job's trees may grow, or the pieces
// of a challenge that has ended may go.
pub spec fn changes_only(spot: Spot, before: Game, after: Game) -> Bool {
  every other: Spot {
    (from, to) = (before.yard.garden[other], after.yard.garden[other])
    to == from
      or (other == spot and to != :hole)
      or (after.is_all_planted() and from is :tree(species, _) and to == :tree(species, grown_age))
      or (before.challenge is some(open)
        and after.challenge is none
        and to == cleared(open.garden[other], from))
  }
}

// A challenge is won just as its last flag is planted. The barrow's pieces go, and it's counted.
pub spec fn wins_just_at_last_flag(before: Game, after: Game) -> Bool {
  if before.challenge is some(open)
      and every flag in open.puzzle.flags { after.yard.garden[flag].is_tree() } {
    is_gold = after.pieces_used <= open.puzzle.answer.size
    after.challenge is none
      and after.prize == if is_gold { Rosette.gold } else { Rosette.silver }
      and after.tally.wins == before.tally.wins + 1
      and after.tally.golds == before.tally.golds + Int(is_gold)
      and every spot: Spot {
        open.garden[spot] != :lawn or after.yard.garden[spot] is not :piece(_)
      }
  } else {
    after.challenge == before.challenge
      and after.tally == before.tally
      and after.prize == before.prize
  }
}

pub spec fn can_pick_up(game: Game, spot: Spot) -> Bool {
  game.yard.garden[spot] is :piece(_) | :tree(_, _)
    and is_open(game)
    and was_lawn(game, spot)
    and not game.flags().has(spot)
}

// A flag takes only a tree, and only while some other flag is still without one.
pub spec fn can_move(game: Game, from: Spot, to: Spot) -> Bool {
  can_pick_up(game, from)
    and game.yard.can_move(from, to)
    and was_lawn(game, to)
    and if game.flags().has(to) {
      game.yard.garden[from].is_tree()
        and any flag in game.flags() { flag != to and not game.yard.garden[flag].is_tree() }
    }
}

// A change that Undo can take back starts the garden over, or is gardening, or plays one day.
pub spec fn is_one_change(before: Game, after: Game) -> Bool {
  after.name == before.name
    and (after.is_fresh() or is_gardening(before, after) or is_one_day(before, after))
}

// No day goes by, no bone moves, no hole is made, and any new tree is in a hole.
spec fn is_gardening(before: Game, after: Game) -> Bool {
  after.days_gone == before.days_gone
    and after.yard.bones == before.yard.bones
    and every spot: Spot {
      (was, now) = (before.yard.garden[spot], after.yard.garden[spot])
      was == :hole or (now != :hole and (was.is_tree() or not now.is_tree()))
    }
}

spec fn is_one_day(before: Game, after: Game) -> Bool {
  after.days_gone == before.days_gone + 1
    and any day: Outing { day.before == before.yard and day.is_followed_by(after.yard) }
}
