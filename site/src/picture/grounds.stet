// Draws what's on each spot of a yard.
import ../rules/garden { Garden, Tile }
import ../rules/grid { Spot }
import ../rules/yard { Yard }
import ./brush { Pen, at }
import ./pieces { Joins }
import ./props
import ./stage { Point, center_of }
import ./trees

pub fn is_flat(tile: Tile) -> Bool { tile.is_walkable() or tile == :piece(:pond) }

pub fn draw_tile(pen: Pen, tile: Tile, seconds: F64 = 0.0, joins: Joins = Joins {}) {
  match tile {
    :lawn => {}
    :hole => props.hole(pen)
    :kennel => props.kennel(pen)
    :mat => props.mat(pen)
    :piece(piece) => pieces.draw(pen, piece, seconds: seconds, joins: joins)
    :tree(species, age) => trees.draw(pen, species, age, seconds: seconds)
  }
}

// Adding the spot to the time keeps neighbors from swaying in step.
pub fn draw_spot(pen: Pen, garden: Garden, spot: Spot, size: F64, seconds: F64) {
  joins = joins_at(garden, spot)
  at(
    pen,
    center_of(spot),
    () => draw_tile(pen, garden[spot], seconds: seconds + F64(spot), joins: joins),
    scale: size,
  )
}

// Draws all that lies flat, and so goes under everything else. The bones are drawn `bone_lift`
// further back, to leave room for large badges.
pub fn draw_flat(pen: Pen, yard: Yard, seconds: F64, bone_lift: F64) {
  for spot, tile in yard.garden {
    if is_flat(tile) { draw_spot(pen, yard.garden, spot, 1.0, seconds) }
  }

  // The water goes on again, over the banks between ponds that touch.
  for spot, tile in yard.garden {
    if tile != :piece(:pond) { continue }
    at(
      pen,
      center_of(spot),
      () => pieces.pond_water(pen, joins_at(yard.garden, spot), seconds + F64(spot)),
    )
  }

  for index, bone in yard.bones {
    :buried(spot) = bone.place else continue
    at(
      pen,
      center_of(spot) - Point { y: bone_lift },
      () => props.buried_bone(pen, index == yard.wanted),
    )
  }
}

fn joins_at(garden: Garden, spot: Spot) -> Joins {
  (right, front) = (is_same(garden, spot, 1, 0), is_same(garden, spot, 0, 1))
  Joins { right, front, corner: right and front and is_same(garden, spot, 1, 1) }
}

fn is_same(garden: Garden, spot: Spot, across: Int, down: Int) -> Bool {
  other = grid.spot_at(grid.column_of(spot) + across, grid.row_of(spot) + down) else return false
  garden[other] == garden[spot]
}
