// A puzzle that has been set in your own garden, and the count of those that you've won.
import json { Json }
import ./garden { Garden, Piece }
import ./puzzle { Puzzle }
import ./terms { Terms }

// `garden` and `days_gone` are as they were when it was set.
pub data Challenge { puzzle: Puzzle, spares: [Piece; 2], garden: Garden, days_gone: Size }

pub data Tally { wins: Size = 0, golds: Size = 0 } where golds <= wins

pub Challenge is Json
pub Tally is Json

pub fn Challenge.terms(self) -> Terms {
  // The barrow holds the answer and two more pieces.
  claim result.barrow.size == @puzzle.answer.size + 2
  claim every piece: Piece {
    result.barrow.count_of(piece) >= @puzzle.answer.count(placing => placing.piece == piece)
  }

  Terms {
    garden: @garden,
    flags: @puzzle.flags,
    barrow: @puzzle.answer.map(placing => placing.piece) + @spares,
    par: @puzzle.answer.size,
    species: none,
    last_day: @days_gone + 1,
  }
}
