// Where things are in the picture. It has one size in its own units, however large it's shown.
import ../rules/grid { Spot }

pub const width = 960.0
pub const height = 690.0
pub const spot_width = 80.0
pub const spot_height = 70.0
pub const lawn_left = 40.0
pub const lawn_top = 170.0

// Text that a player plans by is never smaller than this, either in the picture's units or in
// pixels on a screen from a phone's up. At its largest, four badges fill a spot.
pub const smallest_text = 11
const largest_text = 29

pub data Point { x: F64 = 0.0, y: F64 = 0.0 }
pub Point is vector

// Gives the size of the text that a player plans by, in the picture's units, for a picture that's
// shown this many pixels wide.
pub fn text_size(shown_width: F64) -> Int {
  needed = F64(smallest_text) * width / max(shown_width, 1.0)
  needed.ceil().to_int_clamped(smallest_text, largest_text)
}

pub fn center_of(spot: Spot) -> Point {
  Point {
    x: lawn_left + (F64(grid.column_of(spot)) + 0.5) * spot_width,
    y: lawn_top + (F64(grid.row_of(spot)) + 0.5) * spot_height,
  }
}

pub fn spot_under(point: Point) -> Spot? {
  column = try ((point.x - lawn_left) / spot_width).floor().to_int()
  row = try ((point.y - lawn_top) / spot_height).floor().to_int()
  grid.spot_at(column, row)
}

// Gives a number from 0 to 1 that looks random, but is the same in every frame.
pub fn scatter(seed: Int) -> F64 {
  wave = (F64(seed) * 12.9898 + 4.1).sin() * 43758.5453
  wave - wave.floor()
}
