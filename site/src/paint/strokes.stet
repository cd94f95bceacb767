// Shorthand for drawing on a canvas with vectors.
import browser
import math { tau }
import ../rules/vector { Vector }

// The color of whatever has yet to happen.
pub const red = "#cf3f22"

pub fn line(pen: CanvasRenderingContext2D, from: Vector, to: Vector) {
  pen.move_to(from.x, from.y)
  pen.line_to(to.x, to.y)
}

pub fn circle(pen: CanvasRenderingContext2D, center: Vector, radius: F64) {
  pen.move_to(center.x + radius, center.y)
  pen.arc(center.x, center.y, radius, 0, tau)
}

// These two paint the path so far, and begin a new one.
pub fn fill(pen: CanvasRenderingContext2D, color: Str) {
  pen.fill_style = color
  pen.fill()
  pen.begin_path()
}

pub fn stroke(pen: CanvasRenderingContext2D, color: Str, width: F64) {
  pen.stroke_style = color
  pen.line_width = width
  pen.stroke()
  pen.begin_path()
}

// Until the pen is restored, `origin` is at (0, 0) and the x axis points along `direction`.
pub fn face(pen: CanvasRenderingContext2D, origin: Vector, direction: Vector) {
  pen.save()
  pen.transform(direction.x, direction.y, -direction.y, direction.x, origin.x, origin.y)
}
