// Paints the things that lie on the paper. All distances are in cells.
import browser
import math
import ../rules/glide { pin_radius }
import ../rules/needle { Needle, half_length }
import ./strokes { circle, face, fill, red, stroke }
import ../rules/vector { Vector }

const shadow = "rgb(40 28 10 / 0.28)"

// The light comes from the top left.
const shadow_offset = Vector { x: 1.2, y: 2.0 }

pub fn pin(pen: CanvasRenderingContext2D, at: Vector) {
  circle(pen, at + shadow_offset, pin_radius + 0.3)
  fill(pen, shadow)

  brass = pen.create_radial_gradient(at.x - 1.5, at.y - 1.8, 0.3, at.x, at.y, pin_radius)
  brass.add_color_stop(0, "#fff6d0")
  brass.add_color_stop(0.45, "#e0ac3c")
  brass.add_color_stop(1, "#8f5f14")
  circle(pen, at, pin_radius)
  pen.fill_style = brass
  pen.fill()
  stroke(pen, "#5c3d0c", 0.4)
}

pub fn steel_needle(pen: CanvasRenderingContext2D, lying: Needle) {
  face(pen, lying.center() + shadow_offset, lying.forward())
  trace_needle(pen)
  fill(pen, shadow)
  pen.restore()

  face(pen, lying.center(), lying.forward())
  steel = pen.create_linear_gradient(0, -2.2, 0, 2.2)
  steel.add_color_stop(0, "#9aa3b2")
  steel.add_color_stop(0.35, "#ffffff")
  steel.add_color_stop(1, "#6c7586")
  trace_needle(pen)
  pen.fill_style = steel
  pen.fill()
  stroke(pen, "#1a1f2e", 0.55)
  pen.ellipse(8.0 - half_length, 0, 5, 1.1, 0, 0, math.tau)
  fill(pen, "#1a1f2e")
  pen.restore()
}

// Where the needle will come to rest.
pub fn ghost_needle(pen: CanvasRenderingContext2D, lying: Needle) {
  face(pen, lying.center(), lying.forward())
  trace_needle(pen)
  pen.fill_style = "rgb(255 246 232 / 0.75)"
  pen.fill()
  stroke(pen, red, 0.7)
  pen.restore()
}

// Goes round a needle that's centered on the origin, with its point to the right.
fn trace_needle(pen: CanvasRenderingContext2D) {
  (eye, point) = (-half_length, half_length)
  pen.move_to(point, 0)
  pen.quadratic_curve_to(point - 16.0, -1.7, point - 45.0, -1.7)
  pen.line_to(eye + 24.0, -1.7)
  pen.bezier_curve_to(eye + 12.0, -1.9, eye, -4.6, eye, 0)
  pen.bezier_curve_to(eye, 4.6, eye + 12.0, 1.9, eye + 24.0, 1.7)
  pen.line_to(point - 45.0, 1.7)
  pen.quadratic_curve_to(point - 16.0, 1.7, point, 0)
  pen.close_path()
}
