// Mungo's thought bubble. It floats over the fence, where it hides none of the garden.
import ../rules/garden { Tile, grown_age }
import ../rules/memory { Bearing, Clue }
import ../rules/yard { Yard }
import ./acting { Pose, Stance }
import ./brush { Pen, at, block, cream, dot, ink, line, oval, words }
import ./grounds
import ./growth
import ./marks
import ./props
import ./stage { Point }

const clue_width = 176.0

table opening_words(pose: Pose, has_bone: Bool) -> Str {
  :puzzled   | _     => "But I was sure it was…"
  :delighted | _     => "A bone! I knew it was…"
  :smug      | _     => "Must remember. Now it's…"
  _          | true  => "A good place to hide it would be…"
  _          | false => "My bone is…"
}

pub fn draw(pen: Pen, yard: Yard, dog: Stance, seconds: F64) {
  clues = yard.clues()
  width = F64(max(clues.size, 2)) * clue_width
  margin = width / 2.0 + 34.0
  center = Point {
    x: dog.position.x.clamp(margin, stage.width - margin),
    y: 82.0 + seconds.sin() * 2.0,
  }

  trail(pen, dog)
  at(pen, center + Point { y: 4.0 }, () => cloud(pen, "#b7ab95", width))
  at(pen, center, () => {
    cloud(pen, cream, width)
    words(pen, ink, opening_words(dog.pose, yard.is_carrying()), 0.0, -54.0, 17)
    if clues.is_empty() { words(pen, ink, "…somewhere grassy?", 0.0, 5.0, 22) }
  })

  for index, clue in clues {
    x = (F64(index) - F64(clues.size - 1) / 2.0) * clue_width
    at(pen, center + Point { x }, () => {
      draw_clue(pen, clue, index)
      if dog.pose is :sniffing | :digging { verdict(pen, clue.fits(yard.garden, dog.spot())) }
    })
  }
}

fn cloud(pen: Pen, color: Str, width: F64) {
  block(pen, color, -width / 2.0, -60.0, width, 120.0, corner: 30.0)
  puffs = (width / 44.0).to_int_clamped(2, 40)
  for puff in 0..puffs {
    x = (F64(puff) + 0.5) * 44.0 - width / 2.0
    for y in [-45.0, 45.0] { dot(pen, color, x, y, 28.0 + stage.scatter(puff) * 4.0) }
  }

  for x in [-width / 2.0, width / 2.0] { oval(pen, color, x, 0.0, 24.0, 36.0) }
}

fn trail(pen: Pen, dog: Stance) {
  side = if dog.faces_left { -1.0 } else { 1.0 }
  for (across, up, radius) in [(38.0, 50.0, 4.5), (47.0, 68.0, 7.0), (53.0, 94.0, 11.0)] {
    dot(pen, cream, dog.position.x + across * side, dog.position.y - up, radius)
  }
}

// This is how many columns and rows the bone lies from its landmark in a clue's little picture. The
// longer ones turn a corner, to show that steps needn't be in a line.
table offset_of(bearing: Bearing) -> (Int, Int) {
  :behind      => (0, -1)
  :in_front    => (0, 1)
  :left        => (-1, 0)
  :right       => (1, 0)
  :two_steps   => (1, -1)
  :three_steps => (2, -1)
}

fn draw_clue(pen: Pen, clue: Clue, index: Int) {
  at(pen, Point { y: -4.0 }, () => sketch(pen, clue, index), scale: 0.5)
  words(pen, marks.clue_color(index), clue.bearing.words, 0.0, 42.0, 14)
  words(pen, marks.clue_color(index), clue.landmark.noun(), 0.0, 57.0, 14)
}

fn sketch(pen: Pen, clue: Clue, index: Int) {
  (across, down) = offset_of(clue.bearing)
  steps = across.abs() + down.abs()
  bone = Point { x: F64(across) * stage.spot_width, y: F64(down) * stage.spot_height } * 0.5
  for step in 0..=steps {
    // He goes along the landmark's row, and turns for the last step.
    place = if step == steps { bone } else { Point { x: F64(step) * stage.spot_width } - bone }
    at(pen, place, () => block(pen, "#b5d98a", -38.0, -33.0, 76.0, 66.0, corner: 12.0))
    if 0 < step < steps {
      at(pen, place, () => props.paw_print(pen), turn: if step == steps - 1 { -0.8 } else { 0.0 })
    }
  }

  landmark: Tile = if clue.landmark is :piece(piece) {
    :piece(piece)
  } else {
    :tree(:apple, grown_age)
  }

  at(pen, bone, () => props.bone(pen), scale: 1.8, turn: -0.3)
  at(pen, bone * -1.0, () => grounds.draw_tile(pen, landmark), scale: growth.full_size(landmark))
  at(
    pen,
    Point { x: -bone.x.abs() - 42.0, y: -bone.y.abs() - 24.0 },
    () => marks.draw_small_badge(pen, index),
    scale: 2.2,
  )
}

// As he sniffs a spot, he ticks off each clue that it matches.
fn verdict(pen: Pen, fits: Bool) {
  dot(pen, if fits { "#2f8a3c" } else { "#c9362c" }, 62.0, -26.0, 13.0)
  line(pen, cream, 3.5, if fits { "M56 -26 l4 5 l8 -10" } else { "M57 -31 l10 10 m0 -10 l-10 10" })
}
