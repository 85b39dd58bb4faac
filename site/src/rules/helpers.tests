import ./grid { Spot }

// The spot that has a name such as "C4".
pub fn at(name: Str) -> Spot {
  grid.spot_at(Int(name[0] - 'A'), Int(name[1] - '1')) else panic("no such spot")
}
