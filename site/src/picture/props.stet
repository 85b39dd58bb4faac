// The dog's own things, and the flags that ask for trees.
import browser
import ./brush { Pen, at, cream, dot, inked_shape, line, oval, shadow, shape }
import ./stage { Point }

pub const move_yellow = "#f7c843"

pub fn bone(pen: Pen) {
  inked_shape(
    pen,
    cream,
    "M-8 -3 H8 A4.4 4.4 0 1 1 14.5 0 A4.4 4.4 0 1 1 8 3 H-8 A4.4 4.4 0 1 1 -14.5 0 A4.4 4.4 0 1 1 -8 -3",
  )
}

// The player can see where a bone lies, though the dog can't.
pub fn buried_bone(pen: Pen, is_wanted: Bool) {
  oval(pen, "rgb(110 85 50 / 0.4)", 0.0, -3.0, 28.0, 17.0)
  at(
    pen,
    Point { y: -3.0 },
    () => bone(pen),
    scale: 1.15,
    turn: -0.3,
    opacity: if is_wanted { 1.0 } else { 0.5 },
  )
}

pub fn hole(pen: Pen) {
  oval(pen, "#9a7450", 0.0, 7.0, 30.0, 18.0)
  for (x, y) in [(-31.0, 18.0), (30.0, -6.0), (33.0, 15.0), (-25.0, -10.0)] {
    dot(pen, "#8a6544", x, y, 2.6)
  }

  oval(pen, "#5c3f2a", 0.0, 6.0, 22.0, 12.0)
  oval(pen, "#38251a", 0.0, 9.0, 18.0, 8.5)
}

pub fn kennel(pen: Pen) {
  shadow(pen, 30.0, 38.0)
  inked_shape(pen, "#4f97a3", "M-29 32 V-10 L0 -34 L29 -10 V32 Z")
  line(pen, "#41828d", 1.2, "M-27 -4 H27 M-27 8 H27 M-27 20 H27")
  inked_shape(pen, "#33272a", "M-14 32 V10 a14 14 0 0 1 28 0 V32 Z")
  inked_shape(pen, "#cf4a3c", "M-38 -7 L0 -42 L38 -7 L33 0 L0 -30 L-33 0 Z")
  at(pen, Point { y: -13.0 }, () => bone(pen), scale: 0.55)
}

pub fn mat(pen: Pen) {
  for ring, color in ["#b5553f", "#ecd3a0", "#cf7a4e", "#ecd3a0"] {
    oval(pen, color, 0.0, 13.0, 37.0 - F64(ring) * 7.0, 19.0 - F64(ring) * 4.0)
  }
}

pub fn flag(pen: Pen, seconds: F64) {
  flutter = (seconds * 3.0).sin() * 2.5
  pen.set_line_dash([5, 7])
  line(pen, cream, 2.5, "M-29 5 a29 17 0 1 0 58 0 a29 17 0 1 0 -58 0")
  pen.set_line_dash(List<F64>())
  line(pen, brush.ink, 2.5, "M0 6 V-36")
  inked_shape(
    pen,
    "#ff7a33",
    "M0 -36 Q12 {-36.0 + flutter} 26 {-27.0 - flutter} Q12 {-21.0 + flutter} 0 -18 Z",
  )
}

pub fn rake(pen: Pen) {
  line(pen, "#b98a52", 6.0, "M0 -46 V20")
  line(pen, "#7b858c", 4.5, "M-20 34 V20 H20 V34 M-10 20 V34 M0 20 V34 M10 20 V34")
}

// The sign for moving points four ways.
pub fn arrows(pen: Pen) {
  inked_shape(
    pen,
    move_yellow,
    "M0 -38 l15 16 h-9 v16 h16 v-9 l16 15 l-16 15 v-9 h-16 v16 h9 l-15 16 l-15 -16 h9 v-16 h-16 v9 l-16 -15 l16 -15 v9 h16 v-16 h-9 Z",
  )
}

pub fn paw_print(pen: Pen) {
  oval(pen, "#6f9448", -5.0, 0.0, 10.0, 11.0)
  for (x, y) in [(5.0, -15.0), (13.0, -6.0), (13.0, 6.0), (5.0, 15.0)] {
    dot(pen, "#6f9448", x, y, 5.0)
  }
}
