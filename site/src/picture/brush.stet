// The few strokes that the whole picture is made of. Outlines are written as SVG paths.
import browser
import math { tau }
import ./stage { Point }

pub type Pen = CanvasRenderingContext2D

pub const ink = "#3d3028"
pub const cream = "#fffaf0"

pub fn oval(pen: Pen, color: Str, x: F64, y: F64, radius_x: F64, radius_y: F64) {
  pen.fill_style = color
  pen.begin_path()
  pen.ellipse(x, y, radius_x, radius_y, 0, 0, tau)
  pen.fill()
}

pub fn dot(pen: Pen, color: Str, x: F64, y: F64, radius: F64) {
  oval(pen, color, x, y, radius, radius)
}

pub fn shadow(pen: Pen, y: F64, radius: F64) {
  oval(pen, "rgb(30 60 25 / 0.22)", 2.0, y, radius, radius * 0.32)
}

pub fn block(pen: Pen, color: Str, x: F64, y: F64, width: F64, height: F64, corner: F64 = 0.0) {
  pen.fill_style = color
  pen.begin_path()
  pen.round_rect(x, y, width, height, corner)
  pen.fill()
}

pub fn shape(pen: Pen, color: Str, outline: Str) {
  pen.fill_style = color
  pen.fill(Path2D(outline))
}

pub fn line(pen: Pen, color: Str, thickness: F64, outline: Str) {
  pen.stroke_style = color
  pen.line_width = thickness
  pen.line_cap = :round
  pen.line_join = :round
  pen.stroke(Path2D(outline))
}

pub fn inked_shape(pen: Pen, color: Str, outline: Str) {
  shape(pen, color, outline)
  line(pen, ink, 1.4, outline)
}

pub fn words(pen: Pen, color: Str, text: Str, x: F64, y: F64, size: Int) {
  pen.fill_style = color
  pen.font = "bold {size}px system-ui, sans-serif"
  pen.text_align = :center
  pen.text_baseline = :middle
  pen.fill_text(text, x, y)
}

// Draws with the origin moved to `origin`, and then puts the pen back as it was.
pub fn at(
  pen: Pen,
  origin: Point,
  draw: fn(),
  scale: F64 = 1.0,
  turn: F64 = 0.0,
  opacity: F64 = 1.0,
) {
  pen.save()
  pen.translate(origin.x, origin.y)
  pen.scale(scale, scale)
  pen.rotate(turn)
  if opacity < 1.0 { pen.global_alpha = pen.global_alpha * max(opacity, 0.0) }
  draw()
  pen.restore()
}
