// The garden is a grid of spots. They're numbered in reading order, from the back left corner.

pub const columns = 11
pub const rows = 7
pub const spot_count = columns * rows

pub type Spot = Int where 0 <= it < spot_count

pub fn column_of(spot: Spot) -> Int { spot % columns }

// Row 0 is along the back fence.
pub fn row_of(spot: Spot) -> Int { spot / columns }

pub fn spot_at(column: Int, row: Int) -> Spot? {
  if 0 <= column < columns and 0 <= row < rows { row * columns + column } else { none }
}

// A step goes along a row or a column. This count ignores whatever is in the way.
pub fn steps_between(a: Spot, b: Spot) -> Int {
  (column_of(a) - column_of(b)).abs() + (row_of(a) - row_of(b)).abs()
}

pub fn are_adjacent(a: Spot, b: Spot) -> Bool { steps_between(a, b) == 1 }

pub fn neighbors(spot: Spot) -> List<Spot> {
  claim every other: Spot { result.has(other) == are_adjacent(other, spot) }

  var found = List<Spot>()
  if row_of(spot) > 0 { found.push(spot - columns) }
  if column_of(spot) > 0 { found.push(spot - 1) }
  if column_of(spot) < columns - 1 { found.push(spot + 1) }
  if row_of(spot) < rows - 1 { found.push(spot + columns) }
  found
}

// A spot's name is its column's letter and its row's number, as in "C4".
pub fn name_of(spot: Spot) -> Text { "{Char(u8(65 + column_of(spot)))}{row_of(spot) + 1}" }
