// Paths on a canvas, from points.
import browser
import math { tau }
import ../rules/geometry { Point }

pub type Pen = CanvasRenderingContext2D

// The color of anything that's drawn in pencil.
pub const graphite = "#45464e"

// Adds a line to the path that's being built.
pub fn add_line(pen: Pen, points: [Point]) {
  for i, point in points {
    if i == 0 { pen.move_to(point.x, point.y) } else { pen.line_to(point.x, point.y) }
  }
}

pub fn add_outline(pen: Pen, points: [Point]) {
  add_line(pen, points)
  pen.close_path()
}

pub fn stroke(pen: Pen, color: Str, width: F64) {
  pen.stroke_style = color
  pen.line_width = width
  pen.line_cap = :round
  pen.line_join = :round
  pen.stroke()
}

pub fn fill(pen: Pen, color: Str) {
  pen.fill_style = color
  pen.fill()
}

pub fn fill_shape(pen: Pen, points: [Point], color: Str) {
  pen.begin_path()
  add_outline(pen, points)
  fill(pen, color)
}

pub fn oval(center: Point, across: F64, up: F64) -> List<Point> {
  List.filled_by(28, i => {
    angle = tau * F64(i) / 28.0
    center + Point(across * angle.cos(), up * angle.sin())
  })
}

pub fn rectangle(left: F64, top: F64, width: F64, height: F64) -> List<Point> {
  (right, bottom) = (left + width, top + height)
  [Point(left, top), Point(right, top), Point(right, bottom), Point(left, bottom)]
}
