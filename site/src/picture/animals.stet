// The garden's visitors, who keep to its grown trees and its border.
import browser
import ../rules/garden { Garden }
import ../rules/grid { Spot }
import ../rules/wildlife
import ./brush { Pen, at, dot, ink, inked_shape, line, oval, shape }
import ./growth { Growth }
import ./stage { Point, center_of }

const most_butterflies = 5

pub fn draw(pen: Pen, garden: Garden, growth: Growth, seconds: F64) {
  var trees = List<Spot>()
  for spot, tile in garden {
    if tile.is_grown_tree() { trees.push(spot) }
  }

  last = trees.last() else return
  middle = trees[trees.size / 2]
  perch = center_of(middle) + Point { x: 14.0, y: -24.0 } * growth.size_at(middle)
  roots = center_of(last) + Point { x: 25.0, y: 28.0 }
  trees.truncate(most_butterflies)
  for visitor in wildlife.visitors(garden) {
    match visitor {
      :butterflies => for tree in trees { butterfly(pen, center_of(tree), seconds + F64(tree)) }
      :robin => at(pen, perch, () => robin(pen), turn: max((seconds * 2.0).sin() - 0.6, 0.0))
      :hedgehog => hedgehog(pen, seconds)
      :squirrel => at(pen, roots, () => squirrel(pen, seconds))
    }
  }
}

fn butterfly(pen: Pen, tree: Point, seconds: F64) {
  wander = Point { x: (seconds * 0.6).sin() * 62.0, y: (seconds * 1.3).sin() * 24.0 - 24.0 }
  spread = 1.5 + (seconds * 11.0).sin().abs() * 3.0
  at(pen, tree + wander, () => {
    for x in [-spread, spread] {
      oval(pen, "#ffe9a3", x, -2.0, spread, 4.5)
      oval(pen, "#f7a93c", x * 0.8, 3.0, spread * 0.8, 3.0)
    }

    line(pen, ink, 1.4, "M0 -4 V5")
  })
}

fn robin(pen: Pen) {
  line(pen, ink, 1.2, "M-1 6 v6 M3 6 v6")
  inked_shape(
    pen,
    "#8a6a4c",
    "M-17 -6 L-6 -4 Q-3 -14 5 -13 Q10 -12 10 -8 L14 -7 L10 -5 Q11 8 0 8 Q-10 7 -17 -6",
  )
  shape(pen, "#ee6a36", "M9.5 -8 Q11 3 5 6 Q-1 -1 4 -9 Z")
  dot(pen, ink, 6.0, -9.0, 1.2)
}

// It potters to and fro along the front border.
fn hedgehog(pen: Pen, seconds: F64) {
  turn = seconds * 0.05
  at(pen, Point { x: stage.width / 2.0 + turn.sin() * 420.0, y: stage.height - 16.0 }, () => {
    if turn.cos() < 0.0 { pen.scale(-1, 1) }
    inked_shape(pen, "#e3c59b", "M8 -15 Q18 -10 25 -5 Q18 1 6 0 Z")
    inked_shape(
      pen,
      "#7a5a44",
      "M-18 0 l-4 -7 l5 -1 l-2 -8 l6 1 l1 -8 l5 4 l4 -7 l4 6 l6 -4 l0 7 l6 0 Q8 -8 10 0 Z",
    )
    dot(pen, ink, 25.0, -5.0, 2.0)
    dot(pen, ink, 15.0, -7.5, 1.3)
  })
}

fn squirrel(pen: Pen, seconds: F64) {
  tail = "M-3 0 Q-19 -2 -14 -17 Q-22 -17 -21 -24 Q-14 -35 -5 -26 Q-1 -20 -3 0"
  at(pen, Point {}, () => inked_shape(pen, "#d9793c", tail), turn: (seconds * 3.0).sin() * 0.1)
  inked_shape(
    pen,
    "#bd5f2c",
    "M-5 1 Q-7 -12 2 -17 L2 -28 L6 -23 Q13 -22 15 -16 L9 -13 Q13 -6 9 -2 L13 1 Z",
  )
  oval(pen, "#f6e3c6", 7.0, -7.0, 2.5, 4.5)
  dot(pen, ink, 9.0, -19.0, 1.2)
}
