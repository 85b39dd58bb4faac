import ./grid { Spot }
import ./plan { Plan }
import ./yard { Yard }

// The spot that has a name such as "C4".
pub fn at(name: Str) -> Spot {
  grid.spot_at(Int(name[0] - 'A'), Int(name[1] - '1')) else panic("no such spot")
}

// Only the back rows are given, and the rest is lawn.
pub fn yard_of(back_rows: Str) -> Yard {
  Yard(Plan(back_rows + " .".repeat(grid.spot_count - back_rows.words().list().size)))
}
