// Paints what's on the paper itself: its ruling and its ink. All distances are in cells.
import browser
import ../rules/attempt { Attempt }
import ../rules/paper { cells_across }
import ./strokes { line, stroke }
import ../rules/vector { Vector }

const ruling_gap = 25

// The ink shows a streak where the needle lay at every so many steps.
const steps_per_streak = 7

pub fn ruling(pen: CanvasRenderingContext2D) {
  side = F64(cells_across)
  for at in ruling_gap..cells_across by ruling_gap {
    line(pen, Vector { x: F64(at) }, Vector { x: F64(at), y: side })
    line(pen, Vector { y: F64(at) }, Vector { x: side, y: F64(at) })
  }

  stroke(pen, "rgb(110 90 50 / 0.13)", 0.5)
}

// `edge` is the outline of the attempt's blot.
pub fn ink(pen: CanvasRenderingContext2D, shown: Attempt, edge: Str) {
  shape = Path2D(edge)
  pen.fill_style = "rgb(36 62 150 / 0.86)"
  pen.fill(shape)

  for i in 0..=shown.reached by steps_per_streak {
    lying = shown.route[i].needle
    line(pen, lying.eye.position(), lying.point.position())
    stroke(pen, "rgb(10 16 64 / 0.38)", 0.5)
  }

  // Ink bleeds a little into the paper, and is darkest at its edge, where it dries last.
  for (color, width) in [("rgb(36 62 150 / 0.2)", 2.2), ("rgb(22 36 108 / 0.55)", 1.0)] {
    pen.stroke_style = color
    pen.line_width = width
    pen.stroke(shape)
  }
}

// A shape to stay inside. Its tint goes under the ink, and its border over it.
pub fn tracing_tint(pen: CanvasRenderingContext2D, edge: Str) {
  pen.fill_style = "rgb(232 170 40 / 0.24)"
  pen.fill(Path2D(edge))
}

pub fn tracing_border(pen: CanvasRenderingContext2D, edge: Str) {
  pen.stroke_style = "#d99a1e"
  pen.line_width = 1.1
  pen.stroke(Path2D(edge))
}
