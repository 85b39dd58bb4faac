// Marks on the lawn that show how each spot looks to the dog.
import browser
import ../rules/grid { Spot }
import ../rules/walking { Distances }
import ../rules/yard { Yard }
import ./brush { Pen, at, block, cream, ink, line, words }
import ./props
import ./stage { Point, center_of }

// This is how wide and tall a badge is when its number is at `stage.smallest_text`.
const smallest_badge = 17.0

// A clue has the same number and color on the lawn, in his bubble and in the list beside it.
pub table clue_color(index: Int) -> Literal {
  0    => "#b8480f"
  1    => "#2563b0"
  2    => "#8a3fa8"
  else => "#11705f"
}

// `fits` has an answer for each of his clues.
pub data Likeness { spot: Spot, fits: List<Bool>, is_reachable: Bool }

// Lists the spots that he could dig at and that match any clue.
pub fn likenesses(yard: Yard) -> List<Likeness> {
  claim every likeness in result {
    likeness.fits.size == yard.clues().size and every i, clue in yard.clues() {
      likeness.fits[i] == clue.is_true_of(yard.garden, likeness.spot)
    }
  }

  claim every spot: Spot {
    (any likeness in result { likeness.spot == spot })
      == (yard.search().can_dig(spot)
        and any clue in yard.clues() { clue.is_true_of(yard.garden, spot) })
  }

  (search, distances) = (yard.search(), Distances(yard.garden, yard.dog))
  var found = List<Likeness>()
  for spot in 0..grid.spot_count {
    fits = search.clues.map(clue => clue.fits(yard.garden, spot))
    if search.can_dig(spot) and fits.has(true) {
      found.push(Likeness { spot, fits, is_reachable: distances.steps[spot] is not none })
    }
  }

  found
}

pub fn Likeness.draw_glow(self, pen: Pen) {
  if @fits.has(false) or not @is_reachable { return }
  at(pen, center_of(@spot), () => block(pen, "#f3e47e", -37.0, -32.0, 74.0, 64.0, corner: 12.0))
}

// This is how much taller a badge is than at its smallest, to fit its number.
pub fn extra_height(text_size: Int) -> F64 { F64(text_size - stage.smallest_text) * 0.75 }

// The badges stand along the front of the spot. Large ones are narrowed, so that they fit on it and
// stay apart from the next spot's.
pub fn Likeness.draw_badges(self, pen: Pen, text_size: Int) {
  count = F64(@fits.count(fits => fits))
  height = smallest_badge + extra_height(text_size)
  width = min(min(height, 23.0), stage.spot_width / count)
  var place = center_of(@spot) + Point { x: (1.0 - count) * width / 2.0, y: 32.0 - height / 2.0 }
  for index, fits in @fits {
    if not fits { continue }
    opacity = if @is_reachable { 1.0 } else { 0.35 }
    at(pen, place, () => badge(pen, index, width, height, text_size), opacity: opacity)
    place.x += width
  }
}

pub fn draw_small_badge(pen: Pen, index: Int) {
  badge(pen, index, smallest_badge, smallest_badge, stage.smallest_text)
}

// A narrow badge has squarer corners and no rim at its sides, which would run into its number.
fn badge(pen: Pen, index: Int, width: F64, height: F64, text_size: Int) {
  (x, y) = (-width / 2.0, -height / 2.0)
  (rim, corner) = if width < height { (0.0, 5.0) } else { (1.2, width / 2.0) }
  block(pen, cream, x - rim, y - 1.2, width + 2.0 * rim, height + 2.4, corner: corner + rim)
  block(pen, clue_color(index), x, y, width, height, corner: corner)
  words(pen, cream, "{index + 1}", 0.0, F64(text_size) * 0.05, text_size)
}

// The thing in hand has a frame round it, with the Move tool's sign on one corner. Like the
// badges, it's bolder on a small screen.
pub fn draw_in_hand(pen: Pen, spot: Spot, text_size: Int) {
  frame = "M-37 -32 H37 V32 H-37 Z"
  thickness = 4.0 + extra_height(text_size) / 5.0
  at(pen, center_of(spot), () => {
    line(pen, ink, thickness * 1.7, frame)
    line(pen, props.move_yellow, thickness, frame)
    at(pen, Point { x: 33.0, y: -30.0 }, () => props.arrows(pen), scale: thickness / 10.0)
  })
}

// Joins a spot to each landmark that reminds him of his bone there.
pub fn draw_threads(pen: Pen, yard: Yard, spot: Spot) {
  from = center_of(spot)
  for index, clue in yard.clues() {
    to = center_of(clue.witness(yard.garden, spot) else continue)
    pen.set_line_dash([1, 8])
    line(pen, clue_color(index), 4.0, "M{from.x} {from.y + 5.0} L{to.x} {to.y + 5.0}")
    pen.set_line_dash(List<F64>())
    pen.line_width = 2.5
    pen.begin_path()
    pen.round_rect(to.x - 38.0, to.y - 33.0, 76, 66, 12)
    pen.stroke()
  }
}
