// Paints the flick that's being lined up. All distances are in cells.
import browser
import ../rules/flick { Flick, Place }
import ../rules/needle { Needle }
import ./strokes { circle, face, fill, line, red, stroke }
import ../rules/prospect { Forecast }
import ../rules/pull
import ../rules/vector { Vector }

pub fn touch(pen: CanvasRenderingContext2D, lying: Needle, place: Place) {
  circle(pen, lying.along(flick.offset_of(place)), 5.0)
  pen.fill_style = "rgb(207 63 34 / 0.2)"
  pen.fill()
  stroke(pen, red, 1.3)
}

// The arrow reaches back to where the pointer would be for this flick.
pub fn arrow(pen: CanvasRenderingContext2D, lying: Needle, tap: Flick) {
  tail = Vector { x: -pull.dead_zone - (pull.longest - pull.dead_zone) * F64(tap.strength) / 100.0 }
  face(pen, lying.along(flick.offset_of(tap.place)), tap.direction(lying))
  line(pen, tail, Vector { x: -11.0 })
  stroke(pen, red, 2.0)
  circle(pen, tail, 3.5)
  fill(pen, red)
  line(pen, Vector { x: -5.5 }, Vector { x: -16.0, y: -5.0 })
  pen.line_to(-16, 5)
  fill(pen, red)
  pen.restore()
}

// Tints the fresh paper that a flick would stain. `old_edge` is the outline of the ink so far.
pub fn forecast(pen: CanvasRenderingContext2D, seen: Forecast, old_edge: Str) {
  if seen.is_change and seen.after_all is some(turn) { changed_turn(pen, turn.edge) }
  pen.fill_style = "rgb(207 63 34 / 0.24)"
  pen.fill(Path2D(seen.after_flick.edge + old_edge), :evenodd)
}

// The shape of the turn that a change would give. `edge` is its outline.
fn changed_turn(pen: CanvasRenderingContext2D, edge: Str) {
  shape = Path2D(edge)
  pen.fill_style = "rgb(207 63 34 / 0.16)"
  pen.fill(shape)
  pen.stroke_style = red
  pen.line_width = 0.8
  pen.stroke(shape)
}

// A note on a clean sheet, which shows how to make the first flick.
pub fn invitation(pen: CanvasRenderingContext2D, lying: Needle) {
  held = lying.along(flick.offset_of(92))
  pulled = held + Vector { y: 84.0 }
  circle(pen, held, 7.0)
  stroke(pen, red, 1.0)
  pen.set_line_dash([3.0, 4.0])
  line(pen, held + Vector { y: 10.0 }, pulled)
  stroke(pen, red, 1.0)
  pen.set_line_dash(List<F64>())
  circle(pen, pulled, 3.5)
  fill(pen, red)

  pen.font = "italic 15px Palatino, Georgia, serif"
  pen.text_align = :left
  pen.fill_text("press here,", held.x + 14.0, held.y - 10.0)
  pen.fill_text("pull back,", held.x + 14.0, held.y + 46.0)
  pen.fill_text("and let go", held.x + 14.0, pulled.y + 5.0)
}
