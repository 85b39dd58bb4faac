// Mungo is a jointed puppet. He's drawn facing right, with the origin on the ground under him.
import browser
import math { pi }
import ./acting { Stance }
import ./brush { Pen, at, cream, dot, ink, inked_shape, line, oval, shadow, shape }
import ./props
import ./stage { Point, scatter }

// The angles are in radians, clockwise.
data Joints {
  lift: F64 = 0.0,
  tilt: F64 = 0.0,
  head: F64 = 0.0,
  tail: F64 = 0.0,
  forelegs: F64 = 0.1,
  hind_legs: F64 = 0.1,
}

fn joints_for(stance: Stance, seconds: F64) -> Joints {
  (slow, quick) = ((seconds * 2.0).sin(), (seconds * 22.0).sin())
  match stance.pose {
    :waiting => Joints { head: slow * 0.06 - 0.05, tail: (seconds * 9.0).sin() * 0.3 }
    :running => Joints {
      lift: quick.abs() * 4.0,
      tail: -0.5,
      forelegs: quick * 0.8,
      hind_legs: -quick * 0.8,
    }
    :sniffing => Joints { tilt: 0.2, head: 0.65 + quick * 0.06, tail: quick * 0.15, forelegs: 0.4 }
    :digging => Joints { tilt: 0.4, head: 0.3, tail: quick * 0.5, forelegs: (seconds * 38.0).sin() }
    :puzzled => Joints { head: -0.35 * (stance.progress * pi).sin(), tail: -1.2 }
    :delighted => Joints {
      lift: (stance.progress * 2.0 * pi).sin().abs() * 16.0,
      tilt: -0.2,
      tail: quick * 0.6,
      forelegs: 0.6,
    }
    :smug => Joints { head: -0.3, tail: quick * 0.3, hind_legs: quick * (1.0 - stance.progress) }
    :asleep => Joints { lift: slow * 0.6 - 12.0, head: 0.45, tail: -1.5 }
  }
}

pub fn draw(pen: Pen, stance: Stance, has_bone: Bool, seconds: F64) {
  joints = joints_for(stance, seconds)
  at(pen, stance.position + Point { y: 20.0 }, () => {
    if stance.faces_left { pen.scale(-1, 1) }
    shadow(pen, 0.0, 28.0)
    if stance.pose == :digging { flying_earth(pen, stance.progress) }
    pen.translate(-4, -joints.lift)
    puppet(pen, joints, stance.pose == :asleep, has_bone)
  }, scale: 1.12)
}

fn puppet(pen: Pen, joints: Joints, is_asleep: Bool, has_bone: Bool) {
  // The rest of him pivots on his hips.
  pen.translate(-17, -21)
  if not is_asleep { legs(pen, Point {}, joints.hind_legs) }
  pen.rotate(joints.tilt)
  if not is_asleep { legs(pen, Point { x: 30.0 }, joints.forelegs) }
  at(pen, Point { x: -3.0, y: -8.0 }, () => tail(pen), turn: joints.tail)
  inked_shape(
    pen,
    cream,
    "M-3 -12 Q12 -11 22 -13 L28 -23 L40 -16 Q42 2 34 7 L30 6 L27 9 L22 6 L18 8 L13 4 Q4 9 -4 6 Q-13 -4 -3 -12",
  )
  shape(pen, "#4a3f3b", "M3 -11.5 Q12 -11 21 -12.5 Q22 -1 13 -1 Q3 -1 3 -11.5")
  line(pen, "#d63a3a", 4.0, "M25 -16 Q31 -9 39 -9")
  dot(pen, "#f2c33c", 38.0, -5.0, 2.6)
  at(pen, Point { x: 34.0, y: -21.0 }, () => head(pen, is_asleep, has_bone), turn: joints.head)
}

fn legs(pen: Pen, hip: Point, swing: F64) {
  outline = "M-4.5 0 L-4 19 Q-4 21 0 21 H5 Q8 18 3.5 16 L4.5 0 Z"
  at(pen, hip + Point { x: 2.0 }, () => inked_shape(pen, "#ddd3c2", outline), turn: -swing)
  at(pen, hip, () => inked_shape(pen, cream, outline), turn: swing)
}

fn tail(pen: Pen) {
  inked_shape(pen, cream, "M-3 2 Q-9 -9 -3 -21 Q0 -22 0 -18 Q-1 -8 4 0 Z")
}

fn head(pen: Pen, is_asleep: Bool, has_bone: Bool) {
  inked_shape(pen, "#94592c", "M2 -13 Q6 -23 13 -17 L10 -9 Z")
  inked_shape(pen, "#d3934f", "M-9 2 Q-12 -14 2 -15 Q11 -15 13 -8 L14 6 Q0 11 -9 2")
  inked_shape(pen, cream, "M12 -8 L25 -6 Q28 0 25 4 L24 10 L20 7 L17 11 L14 7 L9 9 Q7 -2 12 -8")
  oval(pen, "#241c18", 25.5, -4.5, 3.6, 3.0)
  inked_shape(pen, "#a96733", "M-8 -10 Q-9 -21 0 -20 Q4 -15 1 -7 Q-3 -11 -8 -10")
  if is_asleep {
    line(pen, ink, 1.4, "M4 -6 q2.5 2.5 5 0")
  } else {
    dot(pen, "#241c18", 6.5, -6.5, 2.4)
    dot(pen, cream, 7.2, -7.3, 0.8)
  }

  if has_bone {
    at(pen, Point { x: 20.0, y: 5.0 }, () => props.bone(pen), turn: 0.35)
  }
}

fn flying_earth(pen: Pen, progress: F64) {
  for clod in 0..14 {
    flights = progress * 2.5 + scatter(clod)
    flight = flights - flights.floor()
    x = 12.0 - flight * (55.0 + scatter(clod + 30) * 35.0)
    y = -(flight * pi).sin() * (18.0 + scatter(clod + 60) * 40.0)
    dot(pen, "#6e4f37", x, y, 2.0 + scatter(clod + 90) * 2.2)
  }
}

// A mark floats up from his head when he's puzzled, delighted or asleep.
pub fn draw_mood(pen: Pen, stance: Stance) {
  mark = match stance.pose {
    :puzzled => "?"
    :delighted => "!"
    :asleep => "z"
    else => return
  }

  y = stance.position.y - 58.0 - stance.progress * 14.0
  dot(pen, cream, stance.position.x, y, 16.0)
  brush.words(pen, ink, mark, stance.position.x, y + 1.0, 23)
}
