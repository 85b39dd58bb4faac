// Puts one frame of the picture together, from the back to the front.
import ../rules/grid { Spot }
import ../rules/yard { Yard }
import ./acting { Stance }
import ./brush { Pen, at, cream, line }
import ./grounds
import ./props
import ./scenery
import ./stage { Point, center_of }
import ./terrier

// `preview` is the yard as it would be after a click at the cursor.
pub data Scene {
  yard: Yard,
  dog: Stance,
  flags: List<Spot>,
  cursor: Spot? = none,
  preview: Yard? = none,
}

// `seconds` drives whatever sways, drifts or flutters.
pub fn Scene.draw(self, pen: Pen, seconds: F64) {
  scenery.draw(pen, seconds)
  grounds.draw_flat(pen, @yard, seconds)
  if @dog.pose == :digging {
    at(pen, @dog.position, () => props.hole(pen), scale: @dog.progress)
  }

  dog_row = grid.row_of(stage.spot_under(@dog.position) else @yard.dog)
  for spot in 0..grid.spot_count {
    @draw_upright(pen, spot, seconds)
    if grid.spot_at(grid.columns - 1, dog_row) == spot {
      terrier.draw(pen, @dog, @yard.is_carrying(), seconds)
    }
  }

  if @cursor is some(spot) { at(pen, center_of(spot), () => @draw_cursor(pen, spot)) }
}

fn Scene.draw_upright(self, pen: Pen, spot: Spot, seconds: F64) {
  if not grounds.is_flat(@yard.garden[spot]) {
    grounds.draw_spot(pen, @yard.garden, spot, 1.0, seconds)
  } else if @flags.has(spot) {
    at(pen, center_of(spot), () => props.flag(pen, seconds + F64(spot)))
  }
}

fn Scene.draw_cursor(self, pen: Pen, spot: Spot) {
  line(pen, cream, 3.0, "M-37 -20 V-32 H-25 M25 -32 H37 V-20 M37 20 V32 H25 M-25 32 H-37 V20")
  preview = @preview else return
  at(pen, Point {}, () => grounds.draw_tile(pen, preview.garden[spot]), scale: 0.9, opacity: 0.6)
}
