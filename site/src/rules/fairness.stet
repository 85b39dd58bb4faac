// The owner's first rule for challenges, as two plays that are proved for every garden. The page
// never calls these.
import ./challenge { Challenge }
import ./game { Game }
import ./garden { Piece, Species }
import ./puzzle { Placing, is_laid_out }
import ./terms { added, pieces_added }

// Every challenge that's set can be won for gold with its barrow, and nothing on the way is
// refused.
pub fn answer_wins_gold(before: Game, species: Species) -> Bool {
  claim succeeds and result

  var game = before
  if not game.set_challenge() { return true }
  open = copy game.challenge else return false
  lay_answer(edit game, open)
  _ = game.let_out()
  plant_flags(edit game, open, species)
  game.prize == :gold and game.tally.golds == before.tally.golds + 1
}

fn lay_answer(edit game: Game, open: Challenge) {
  proved require game.challenge == open and open.puzzle.is_winnable(game.yard)
  proved require game.yard.garden == open.garden and game.days_gone == open.days_gone
  claim succeeds and is_same_day(old game, game)
  claim puzzle.lay_out((old game).yard, open.puzzle.answer) == game.yard
  claim pieces_added(open.garden, game.yard.garden) == open.puzzle.answer.size

  answer = open.puzzle.answer
  spec first = game
  for done, placing in answer {
    invariant is_same_day(first, game) and is_laid_out(first.yard, answer[..done], game.yard)
    invariant every piece: Piece {
      added(piece, open.garden, game.yard.garden) == answer[..done].count(it => it.piece == piece)
    }

    prove answer[..done].count(it => it.piece == placing.piece)
      < answer.count(it => it.piece == placing.piece)
    put_down(edit game, open, placing)
  }
}

fn put_down(edit game: Game, open: Challenge, placing: Placing) {
  proved require game.challenge == open and game.days_gone == open.days_gone
  proved require every flag in open.puzzle.flags {
    game.yard.garden[flag] == :lawn and flag != placing.spot
  }

  proved require puzzle.is_clear(game.yard, placing.spot)
  proved require added(placing.piece, open.garden, game.yard.garden)
    < open.puzzle.answer.count(it => it.piece == placing.piece)
  claim succeeds and is_same_day(old game, game)
  claim game.yard.garden == (old game).yard.garden.with_item_at(placing.spot, :piece(placing.piece))

  left = game.left_in_barrow(placing.piece)
  prove left is some(count) and count > 0
  game.work(:piece(placing.piece), placing.spot)
}

spec fn is_same_day(before: Game, after: Game) -> Bool {
  after.challenge == before.challenge
    and after.tally == before.tally
    and after.days_gone == before.days_gone
    and after.pieces_used == before.pieces_used
    and after.yard.bones == before.yard.bones
    and after.yard.wanted == before.yard.wanted
    and after.name == before.name
}

fn plant_flags(edit game: Game, open: Challenge, species: Species) {
  spec flags = open.puzzle.flags
  proved require game.challenge == open and game.pieces_used <= open.puzzle.answer.size
  proved require every i, flag in open.puzzle.flags {
    game.yard.garden[flag] == :hole and every earlier in 0..i { open.puzzle.flags[earlier] != flag }
  }

  claim succeeds and game.prize == :gold and game.tally.golds == (old game).tally.golds + 1

  spec first = game
  for done, flag in open.puzzle.flags {
    invariant if done < flags.size {
      is_same_day(first, game)
    } else {
      game.prize == :gold and game.tally.golds == first.tally.golds + 1
    }

    invariant every i, other in flags {
      if i < done { game.yard.garden[other].is_tree() } else { game.yard.garden[other] == :hole }
    }

    game.work(:sapling(species), flag)
    prove done + 1 == flags.size or game.yard.garden[flags[done + 1]] == :hole
  }
}

// No challenge is won by just letting him out, and no flag even gets a hole.
pub fn doing_nothing_loses(before: Game) -> Bool {
  claim result

  var game = before
  if not game.set_challenge() { return true }
  _ = game.let_out()
  game.standing() == :out_of_days and game.flags_with_holes() == 0
}
