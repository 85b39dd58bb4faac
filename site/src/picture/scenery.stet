// Everything round the garden and under it: the sky, the neighbors' roofs, the fence and the lawn.
import browser
import math { pi }
import ../rules/grid
import ./brush { Pen, at, block, cream, dot, line, oval, shape, words }
import ./stage { Point, lawn_left, lawn_top, scatter, spot_height, spot_width }

const fence_top = 100.0

pub fn draw(pen: Pen, seconds: F64) {
  sky(pen, seconds)
  for number in 0..6 {
    at(
      pen,
      Point { x: F64(number) * 178.0 + 30.0, y: 72.0 + scatter(number) * 16.0 },
      () => house(pen, number),
    )
  }

  fence(pen)
  block(pen, "#5f9147", 0.0, lawn_top - 8.0, stage.width, stage.height)
  for spot in 0..grid.spot_count { at(pen, stage.center_of(spot), () => turf(pen, spot)) }
}

fn sky(pen: Pen, seconds: F64) {
  wash = pen.create_linear_gradient(0, 0, 0, fence_top)
  wash.add_color_stop(0, "#8fc8e6")
  wash.add_color_stop(1, "#d5ebec")
  pen.fill_style = wash
  pen.fill_rect(0, 0, stage.width, lawn_top)
  for cloud in 0..4 {
    drift = F64(cloud) * 0.27 + seconds * 0.004
    x = (drift - drift.floor()) * (stage.width + 160.0) - 80.0
    y = 18.0 + scatter(cloud + 20) * 22.0
    oval(pen, "#e4f2f7", x, y, 46.0, 9.0)
    oval(pen, "#e4f2f7", x - 8.0, y - 7.0, 22.0, 11.0)
  }
}

fn house(pen: Pen, number: Int) {
  dot(pen, "#93b996", 88.0, 30.0, 34.0)
  dot(pen, "#a3c5a0", 70.0, 36.0, 24.0)
  block(pen, ["#dbb9a5", "#e6d8bd", "#cfae9f"][number % 3], -50.0, 0.0, 100.0, 60.0)
  block(pen, "#bf9c8e", 20.0, -38.0, 12.0, 24.0)
  shape(pen, "#93a0b2", "M-58 2 L-34 -26 H34 L58 2 Z")
  for x in [-32.0, 14.0] { block(pen, "#f4f7f2", x, 10.0, 18.0, 18.0, corner: 2.0) }
}

fn fence(pen: Pen) {
  block(pen, "#8d6a48", 0.0, fence_top + 12.0, stage.width, 60.0)
  for plank in 0..40 {
    color = ["#cfa673", "#c79c68", "#d6af7e"][(scatter(plank) * 3.0).to_int_clamped(0, 2)]
    shape(pen, color, "M{plank * 24 + 1} {fence_top + 8.0} l11 -8 l11 8 v60 h-22 Z")
  }

  for y in [20.0, 46.0] {
    block(pen, "rgb(110 75 40 / 0.28)", 0.0, fence_top + y, stage.width, 6.0)
  }
}

// The lawn is mown in checks, which makes steps easy to count.
fn turf(pen: Pen, spot: grid.Spot) {
  is_light = (grid.column_of(spot) + grid.row_of(spot)) % 2 == 0
  color = if is_light { "#9ccb6b" } else { "#91c261" }
  block(pen, color, -spot_width / 2.0, -spot_height / 2.0, spot_width + 0.5, spot_height + 0.5)
  (x, y) = (scatter(spot) * 56.0 - 28.0, scatter(spot + 100) * 44.0 - 18.0)
  line(pen, "#7cb150", 1.5, "M{x} {y} l-3 -5 m5 5 l0 -7 m2 7 l3 -5")
  if scatter(spot + 200) < 0.2 {
    dot(pen, "#f4f8e8", -x, y - 8.0, 2.6)
    dot(pen, "#f0cb4f", -x, y - 8.0, 1.1)
  }
}

pub fn labels(pen: Pen, text_size: Int) {
  size = max(text_size, 14)
  for spot in 0..grid.spot_count {
    (name, center) = (grid.name_of(spot), stage.center_of(spot))
    if grid.row_of(spot) == 0 {
      words(pen, cream, name[..1], center.x, stage.height - 15.0, size)
    }

    if grid.column_of(spot) == 0 {
      words(pen, cream, name[1..], lawn_left / 2.0, center.y, size)
    }
  }
}

// The whole picture darkens and brightens again as `progress` goes from 0 to 1.
pub fn night(pen: Pen, progress: F64) {
  depth = (progress * pi).sin()
  at(pen, Point {}, () => {
    block(pen, "rgb(16 24 72 / 0.62)", 0.0, 0.0, stage.width, stage.height)
    for star in 0..30 {
      dot(pen, "#fff7d6", scatter(star) * stage.width, scatter(star + 40) * 42.0, 1.4)
    }

    dot(pen, "#fff7d6", 330.0 + progress * 300.0, 42.0 - depth * 18.0, 15.0)
  }, opacity: depth * 1.3)
}

// Blossom drifts across a job that's finished.
pub fn petals(pen: Pen, seconds: F64) {
  for petal in 0..45 {
    falls = scatter(petal) + seconds * (0.07 + scatter(petal + 50) * 0.05)
    flutter = seconds * 1.5 + F64(petal)
    place = Point {
      x: scatter(petal + 100) * stage.width + flutter.sin() * 22.0,
      y: (falls - falls.floor()) * stage.height,
    }

    color = if petal % 3 == 0 { "#fff6f8" } else { "#f9bfd4" }
    at(pen, place, () => oval(pen, color, 0.0, 0.0, 5.5, 3.0), turn: flutter)
  }
}
