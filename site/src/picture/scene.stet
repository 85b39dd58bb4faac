// Puts one frame of the picture together, from the back to the front.
import ../rules/grid { Spot }
import ../rules/yard { Yard }
import ./acting { Stance }
import ./animals
import ./brush { Pen, at, cream, line }
import ./bubble
import ./grounds
import ./growth { Growth }
import ./marks { Likeness }
import ./props
import ./scenery
import ./stage { Point, center_of }
import ./terrier

// `preview` is the yard as it would be after a click at the cursor.
pub data Scene {
  yard: Yard,
  flags: List<Spot>,
  likenesses: List<Likeness> = [],
  cursor: Spot? = none,
  preview: Yard? = none,
  in_hand: Spot? = none,
  is_finished: Bool = false,
}

// `seconds` drives whatever sways, drifts or flutters.
pub fn Scene.draw(self, pen: Pen, dog: Stance, growth: Growth, seconds: F64, text_size: Int) {
  @draw_garden(pen, dog, growth, seconds, text_size: text_size)
  animals.draw(pen, @yard.garden, growth, seconds)
  scenery.labels(pen, text_size)
  if @in_hand is some(spot) { marks.draw_in_hand(pen, spot, text_size) }
  for likeness in @likenesses {
    if likeness.spot != dog.spot() { likeness.draw_badges(pen, text_size) }
  }

  if @is_finished { scenery.petals(pen, seconds) }
  if @cursor is some(spot) { at(pen, center_of(spot), () => @draw_cursor(pen, spot)) }
  if dog.pose == :asleep {
    scenery.night(pen, dog.progress)
  } else {
    bubble.draw(pen, @yard, dog, seconds)
  }

  terrier.draw_mood(pen, dog)
}

pub fn Scene.draw_garden(
  self,
  pen: Pen,
  dog: Stance,
  growth: Growth,
  seconds: F64,
  text_size: Int = stage.smallest_text,
) {
  scenery.draw(pen, seconds)
  for likeness in @likenesses { likeness.draw_glow(pen) }
  grounds.draw_flat(pen, @yard, seconds, marks.extra_height(text_size))
  if dog.pose == :digging {
    at(pen, dog.position, () => props.hole(pen), scale: dog.progress)
  }

  // A move can take a landmark away, and then no thread should lead to where it was.
  threaded = if @in_hand is none { @yard } else { @preview else @yard }
  if @explained_spot(dog) is some(spot) { marks.draw_threads(pen, threaded, spot) }

  // The dog goes in front of his own row, and behind the next.
  end_of_his_row = grid.spot_at(grid.columns - 1, grid.row_of(dog.spot()))
  for spot in 0..grid.spot_count {
    @draw_upright(pen, spot, growth.size_at(spot), seconds)
    if end_of_his_row == spot { terrier.draw(pen, dog, @yard.is_carrying(), seconds) }
  }
}

// Landmarks are pointed out for the spot he's trying, or the one at the cursor, or else his bone.
fn Scene.explained_spot(self, dog: Stance) -> Spot? {
  if dog.pose is :sniffing | :digging | :smug { return dog.spot() }
  if @likenesses.is_empty() { return none }
  if @likenesses.any(likeness => likeness.spot == @cursor) { return @cursor }
  if @yard.bones[@yard.wanted].place is :buried(spot) { spot } else { none }
}

fn Scene.draw_upright(self, pen: Pen, spot: Spot, size: F64, seconds: F64) {
  if not grounds.is_flat(@yard.garden[spot]) {
    grounds.draw_spot(pen, @yard.garden, spot, size, seconds)
  } else if @flags.has(spot) {
    at(pen, center_of(spot), () => props.flag(pen, seconds + F64(spot)))
  }
}

fn Scene.draw_cursor(self, pen: Pen, spot: Spot) {
  line(pen, cream, 3.0, "M-37 -20 V-32 H-25 M25 -32 H37 V-20 M37 20 V32 H25 M-25 32 H-37 V20")
  tile = @preview?.garden[spot] else return

  // A tree that's being moved is shown at its own size.
  scale = if @in_hand is none { 0.9 } else { min(growth.full_size(tile), 0.9) }
  at(pen, Point {}, () => grounds.draw_tile(pen, tile), scale: scale, opacity: 0.6)
}
