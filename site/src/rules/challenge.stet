// A puzzle that has been set in your own garden, how it ends, and the count of those you've won.
import json { Json }
import ./garden { Garden, Piece }
import ./puzzle { Puzzle }
import ./terms { Rosette, Terms }
import ./yard { Yard }

// `garden` and `days_gone` are as they were when it was set.
pub data Challenge { puzzle: Puzzle, spares: [Piece; 2], garden: Garden, days_gone: Size }

pub data Tally { wins: Size = 0, golds: Size = 0 } where golds <= wins

pub Challenge is Json
pub Tally is Json

pub fn Challenge.terms(self) -> Terms {
  // The barrow holds the answer and two more pieces.
  claim result.barrow.size == @puzzle.answer.size + 2
  claim every piece: Piece {
    result.barrow.count_of(piece) >= @puzzle.answer.count(placing => placing.piece == piece)
  }

  Terms {
    garden: @garden,
    flags: @puzzle.flags,
    barrow: @puzzle.answer.map(placing => placing.piece) + @spares,
    par: @puzzle.answer.size,
    species: none,
    last_day: @days_gone + 1,
  }
}

// However a challenge ends, the barrow's pieces go with it. Returns the one that was open, if any.
pub fn end(edit open: Challenge?, edit yard: Yard) -> Challenge? {
  ended = try open.take()
  yard.clear_pieces_since(ended.garden)
  ended
}

// Ends the open challenge as a win, and counts it. Returns its rosette.
pub fn win(
  edit open: Challenge?,
  edit yard: Yard,
  edit tally: Tally,
  pieces_used: Int,
) -> Rosette? {
  won = try end(edit open, edit yard)
  prize = won.terms().rosette_for(pieces_used)
  tally = Tally { wins: tally.wins + 1, golds: tally.golds + Int(prize == :gold) }
  prize
}
