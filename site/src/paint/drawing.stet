// Short ways to draw the shapes that every part of the picture uses.
import browser
import math { tau }
import ../vector { Vector }

pub type Pen = CanvasRenderingContext2D

pub fn gradient(pen: Pen, from: Vector, to: Vector, stops: [(F64, Str)]) -> CanvasGradient {
  colors = pen.create_linear_gradient(from.x, from.y, to.x, to.y)
  for (place, color) in stops { colors.add_color_stop(place, color) }
  colors
}

pub fn upright_gradient(pen: Pen, bottom: F64, top: F64, stops: [(F64, Str)]) -> CanvasGradient {
  gradient(pen, Vector { y: bottom }, Vector { y: top }, stops)
}

pub fn add_circle(path: Path2D, center: Vector, radius: F64) {
  path.move_to(center.x + radius, center.y)
  path.arc(center.x, center.y, radius, 0, tau)
}

pub fn line_through(points: [Vector]) -> Path2D {
  path = Path2D()
  for point in points { path.line_to(point.x, point.y) }
  path
}

pub fn fill(pen: Pen, path: Path2D, color: Str) {
  pen.fill_style = color
  pen.fill(path)
}

pub fn stroke(pen: Pen, path: Path2D, color: Str, width: F64) {
  pen.stroke_style = color
  pen.line_width = width
  pen.stroke(path)
}

// Fills a shape that's written as an SVG path.
pub fn fill_shape(pen: Pen, shape: Str, color: Str) { fill(pen, Path2D(shape), color) }

pub fn dot(pen: Pen, x: F64, y: F64, radius: F64, color: Str) {
  path = Path2D()
  add_circle(path, Vector { x, y }, radius)
  fill(pen, path, color)
}

// Draws something, and then undoes any moves, turns or clips that it made.
pub fn apart(pen: Pen, draw: fn()) {
  pen.save()
  draw()
  pen.restore()
}
