// Paints the flick that's being lined up. All distances are in cells.
import browser
import ../rules/flick { Flick, Place }
import ../rules/needle { Needle }
import ./strokes { circle, face, fill, line, stroke }
import ../rules/pull
import ../rules/vector { Vector }

const red = "#cf3f22"

pub fn touch(pen: CanvasRenderingContext2D, lying: Needle, place: Place) {
  circle(pen, lying.along(flick.offset_of(place)), 5.0)
  pen.fill_style = "rgb(207 63 34 / 0.2)"
  pen.fill()
  stroke(pen, red, 1.3)
}

// The arrow reaches back to where the pointer would be for this flick.
pub fn arrow(pen: CanvasRenderingContext2D, lying: Needle, tap: Flick) {
  tail = Vector { x: -pull.dead_zone - (pull.longest - pull.dead_zone) * F64(tap.strength) / 100.0 }
  face(pen, lying.along(flick.offset_of(tap.place)), tap.direction(lying))
  line(pen, tail, Vector { x: -11.0 })
  stroke(pen, red, 2.0)
  circle(pen, tail, 3.5)
  fill(pen, red)
  line(pen, Vector { x: -5.5 }, Vector { x: -16.0, y: -5.0 })
  pen.line_to(-16, 5)
  fill(pen, red)
  pen.restore()
}
