// The beds, hedges, paths and ornaments. Each is drawn about the middle of its spot.
import ../rules/garden { Piece }
import ./brush { Pen, block, cream, dot, ink, inked_shape, line, oval, shadow, shape }
import ./stage

// Hedges and ponds run into their own kind on the right and in front.
pub data Joins { right: Bool = false, front: Bool = false, corner: Bool = false }

pub fn draw(pen: Pen, piece: Piece, seconds: F64 = 0.0, joins: Joins = Joins {}) {
  match piece {
    :rose => rose_bed(pen)
    :lavender => lavender(pen, seconds)
    :pot => pot(pen)
    :gnome => gnome(pen)
    :birdbath => birdbath(pen)
    :hedge => hedge(pen, joins)
    :path => path(pen)
    :pond => {
      pond_bank(pen, joins)
      pond_water(pen, joins, seconds)
    }
  }
}

fn soil(pen: Pen) {
  oval(pen, "#a98a63", 0.0, 13.0, 35.0, 18.0)
  oval(pen, "#6e4f37", 0.0, 12.0, 31.0, 15.0)
}

fn rose_bed(pen: Pen) {
  soil(pen)
  for (x, y) in [(-14.0, 2.0), (14.0, 2.0), (0.0, 5.0)] { dot(pen, "#2f6b3c", x, y, 15.0) }
  for (x, y) in [(-8.0, -11.0), (9.0, -12.0)] { dot(pen, "#3f8248", x, y, 15.0) }
  for (x, y) in [(-17.0, -4.0), (-5.0, -20.0), (14.0, -16.0), (18.0, 2.0), (0.0, 1.0)] {
    dot(pen, "#c42a48", x, y, 7.5)
    dot(pen, "#ec5570", x - 0.5, y - 1.0, 5.8)
    line(pen, "#b0213f", 1.2, "M{x} {y - 1.0} q2 -1 2 1.5 q-3 3 -5.5 -1 q0 -4 4 -4")
  }
}

fn lavender(pen: Pen, seconds: F64) {
  soil(pen)
  oval(pen, "#6f9a78", 0.0, 8.0, 21.0, 10.0)
  for stem in -4..=4 {
    lean = F64(stem)
    x = lean * 5.0 + (seconds * 1.4 + lean * 0.5).sin()
    y = -14.0 + lean * lean * 0.6 + F64(stem.floor_mod(2)) * 7.0
    line(pen, "#8fb590", 1.6, "M{lean * 2.0} 12 L{x} {y}")
    line(pen, "#7355b8", 5.5, "M{x} {y} l{lean * 1.6} -13")
    line(pen, "#b39bea", 2.2, "M{x - 0.6} {y - 3.0} l{lean * 1.3} -9")
  }
}

fn pot(pen: Pen) {
  shadow(pen, 22.0, 21.0)
  inked_shape(pen, "#4f9a52", "M0 -12 Q-20 -14 -19 -28 Q-4 -28 0 -12 Q3 -28 19 -27 Q19 -14 0 -12")
  inked_shape(pen, "#6ab55f", "M0 -12 Q-9 -25 0 -35 Q9 -25 0 -12")
  inked_shape(pen, "#d2703f", "M-17 -5 L-12 22 Q0 27 12 22 L17 -5 Z")
  shape(pen, "#b85a31", "M8 -4 L5 23.5 L11.5 21.5 L16 -4 Z")
  inked_shape(pen, "#e58a55", "M-20 -13 H20 V-4 Q0 0 -20 -4 Z")
}

fn gnome(pen: Pen) {
  shadow(pen, 24.0, 19.0)
  for x in [-7.0, 7.0] { oval(pen, ink, x, 23.0, 7.0, 4.0) }
  inked_shape(pen, "#3b74c4", "M-9 -4 Q-18 8 -13 20 H13 Q18 8 9 -4 Z")
  block(pen, ink, -14.0, 12.0, 28.0, 3.5)
  for x in [-15.0, 15.0] { dot(pen, "#f6c9a2", x, 9.0, 3.5) }
  dot(pen, "#f6c9a2", 0.0, -8.0, 10.0)
  inked_shape(pen, cream, "M-10 -8 Q-12 6 0 14 Q12 6 10 -8 Q0 -1 -10 -8")
  dot(pen, "#eb9a84", 0.0, -5.5, 3.0)
  for x in [-4.0, 4.0] { dot(pen, ink, x, -9.5, 1.2) }
  inked_shape(pen, "#dc3b34", "M-12 -11 Q-7 -30 5 -39 Q6 -24 12 -11 Q0 -16 -12 -11")
}

fn birdbath(pen: Pen) {
  shadow(pen, 23.0, 22.0)
  inked_shape(
    pen,
    "#c2c1b8",
    "M-6 -8 Q-2 6 -7 16 Q-16 18 -15 23 Q0 28 15 23 Q16 18 7 16 Q2 6 6 -8 Z",
  )
  inked_shape(pen, "#b3b3ab", "M-27 -19 Q-22 -3 0 -3 Q22 -3 27 -19 Z")
  inked_shape(pen, "#e2e0d6", "M-27 -19 a27 9 0 1 0 54 0 a27 9 0 1 0 -54 0")
  oval(pen, "#6dbbdc", 0.0, -19.0, 21.0, 5.5)
  line(pen, "#d9f2fa", 1.5, "M-11 -20 h9 m5 2 h6")
}

fn hedge(pen: Pen, joins: Joins) {
  width = if joins.right { 104.0 } else { 68.0 }
  block(pen, "rgb(30 60 25 / 0.22)", -33.0, 4.0, min(width + 2.0, 80.0), 30.0, corner: 8.0)
  block(pen, "#2b5f38", -34.0, -20.0, width, 49.0, corner: 11.0)
  block(pen, "#43854a", -34.0, -35.0, width, 45.0, corner: 12.0)
  if joins.front { block(pen, "#43854a", -34.0, -20.0, 68.0, 76.0) }
  for leaf in 0..9 {
    x = F64(leaf % 3) * 21.0 - 28.0 + stage.scatter(leaf) * 8.0
    y = F64(leaf / 3) * 12.0 - 28.0 + stage.scatter(leaf + 9) * 7.0
    line(pen, "#62a55e", 2.0, "M{x} {y} q4 -4 8 0")
  }

  line(pen, "#3a7545", 2.0, "M-24 17 q4 4 8 0 m12 3 q4 4 8 0 m12 -4 q4 4 8 0")
}

fn path(pen: Pen) {
  block(pen, "#cdbf9d", -38.0, -35.0, 76.0, 70.0, corner: 7.0)
  for (x, y, width) in [
    (-34.0, -31.0, 39.0), (9.0, -31.0, 25.0), (-34.0, 2.0, 24.0), (-6.0, 2.0, 40.0),
  ] {
    block(pen, "#b0a385", x, y + 2.0, width, 28.0, corner: 7.0)
    block(pen, "#e8dfc8", x, y, width, 27.0, corner: 7.0)
  }
}

// A pond is in two layers, so that a row of them can have one bank round all of its water.
pub fn pond_bank(pen: Pen, joins: Joins) { pool(pen, "#d5ccb0", joins, 1.0) }

pub fn pond_water(pen: Pen, joins: Joins, seconds: F64) {
  pool(pen, "#58acd0", joins, 7.0)
  line(pen, "#a8dcee", 2.0, "M{seconds.sin() * 3.0 - 20.0} 13 q4 -3 8 0 t8 0")
  shape(pen, "#4c9a58", "M9 -8 l9 -5 a12 8 0 1 0 3 6 Z")
  dot(pen, "#fbd5e2", 5.0, -10.0, 4.0)
  dot(pen, "#f0cb4f", 5.0, -10.0, 1.5)
}

fn pool(pen: Pen, color: Str, joins: Joins, inset: F64) {
  (x, y) = (inset - stage.spot_width / 2.0, inset - stage.spot_height / 2.0)
  (width, height) = (-2.0 * x, -2.0 * y)
  joined_width = if joins.right { width + stage.spot_width } else { width }
  joined_height = if joins.front { height + stage.spot_height } else { height }
  block(
    pen,
    color,
    x,
    y,
    joined_width,
    if joins.corner { joined_height } else { height },
    corner: 28.0 - inset,
  )
  block(pen, color, x, y, width, joined_height, corner: 28.0 - inset)
}
