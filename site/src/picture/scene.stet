// Puts one frame of the picture together, from the back to the front.
import ../rules/grid { Spot }
import ../rules/yard { Yard }
import ./brush { Pen, at }
import ./grounds
import ./props
import ./scenery
import ./stage { center_of }

pub data Scene { yard: Yard, flags: List<Spot> }

// `seconds` drives whatever sways, drifts or flutters.
pub fn Scene.draw(self, pen: Pen, seconds: F64) {
  scenery.draw(pen, seconds)
  grounds.draw_flat(pen, @yard, seconds)
  for spot, tile in @yard.garden {
    if not grounds.is_flat(tile) {
      grounds.draw_spot(pen, @yard.garden, spot, 1.0, seconds)
    } else if @flags.has(spot) {
      at(pen, center_of(spot), () => props.flag(pen, seconds + F64(spot)))
    }
  }
}
