import ./garden { Piece }
import ./grid { Spot }
import ./plan { Plan }
import ./puzzle { Placing }
import ./yard { Yard }

// The spot that has a name such as "C4".
pub fn at(name: Str) -> Spot {
  grid.spot_at(Int(name[0] - 'A'), Int(name[1] - '1')) else panic("no such spot")
}

// Only the back rows are given, and the rest is lawn.
pub fn yard_of(back_rows: Str) -> Yard {
  Yard(Plan(back_rows + " .".repeat(grid.spot_count - back_rows.words().list().size)))
}

// Reads a layout such as "pot E4, rose C2".
pub fn placings(layout: Str) -> List<Placing> {
  layout.split(',').list().filter(part => not part.is_blank()).map(part => {
    [piece, spot] = part.words().list() else panic("a placing is a piece and a spot")
    Placing { piece: Piece.from_name(piece) else panic("no such piece"), spot: at(spot) }
  })
}
