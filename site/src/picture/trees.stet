// Trees, from a staked sapling to one that's in fruit or flower.
import ../rules/garden { Age, Species, grown_age }
import ./brush { Pen, at, dot, line, oval, shadow, shape }
import ./stage { Point }

data Foliage { shade: Str, leaf: Str, light: Str, fruit: Str }

fn foliage_of(species: Species) -> Foliage {
  match species {
    :apple => Foliage { shade: "#34753f", leaf: "#4d9649", light: "#72b559", fruit: "#e2432f" }
    :cherry => Foliage { shade: "#d9799f", leaf: "#f0a1be", light: "#fac8d9", fruit: "#fff6f8" }
    :maple => Foliage { shade: "#b5432a", leaf: "#dc6a2f", light: "#f09a3e", fruit: "#fbd060" }
  }
}

const boughs = [(-22.0, 5.0), (22.0, 5.0), (0.0, 10.0), (-14.0, -14.0), (14.0, -15.0), (0.0, -4.0)]

// A tree is pruned low, so that at its full size it hides nothing on the spot behind it.
pub fn draw(pen: Pen, species: Species, age: Age, seconds: F64 = 0.0) {
  shadow(pen, 32.0, 32.0)
  oval(pen, "#7a5a3e", 0.0, 34.0, 16.0, 6.0)
  shape(pen, "#6b4630", "M-8 36 Q-3 22 -4 -6 H4 Q3 22 8 36 Q0 39 -8 36")
  if age == 0 { line(pen, "#ead6a8", 4.0, "M15 38 V16 m0 10 H-4") }
  at(
    pen,
    Point { x: (seconds * 0.9).sin() * 1.5, y: -11.0 },
    () => crown(pen, foliage_of(species), age),
  )
}

fn crown(pen: Pen, foliage: Foliage, age: Age) {
  for (x, y) in boughs { dot(pen, foliage.shade, x, y, 20.0) }
  for (x, y) in boughs { dot(pen, foliage.leaf, x - 1.5, y - 3.5, 16.5) }
  for (x, y) in boughs[3..] { dot(pen, foliage.light, x - 4.0, y - 7.0, 10.0) }
  if age < grown_age { return }

  // The golden angle spreads the fruit evenly.
  for fruit in 1..=11 {
    (angle, reach) = (F64(fruit) * 2.4, F64(fruit).sqrt() * 9.5)
    dot(pen, foliage.fruit, angle.cos() * reach * 1.1, angle.sin() * reach * 0.8 - 2.0, 3.6)
  }
}
