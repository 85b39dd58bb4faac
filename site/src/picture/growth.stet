// How large the thing on each spot is drawn. New things spring up, and trees swell as they age.
import ../rules/garden { Garden, Tile, grown_age }
import ../rules/grid { Spot, spot_count }

pub type Growth { sizes: [F64; spot_count] = [0.0; spot_count] }

pub fn Growth.new(garden: Garden) -> Growth {
  var growth = Growth {}
  for spot, tile in garden { growth.sizes[spot] = full_size(tile) }
  growth
}

pub fn Growth.size_at(self, spot: Spot) -> F64 { @sizes[spot] }

pub fn Growth.advance(edit self, garden: Garden, seconds: F64) {
  for spot, tile in garden {
    speed = if tile.is_tree() { 0.4 } else { 5.0 }
    @sizes[spot] = min(@sizes[spot] + speed * seconds, full_size(tile))
  }
}

pub fn full_size(tile: Tile) -> F64 {
  match tile {
    :lawn | :hole => 0.3
    :tree(_, age) => 0.46 + 0.38 * F64(age) / F64(grown_age)
    else => 1.0
  }
}
