// The shapes that a blot is measured against, where they would lie on the paper.
import ./attempt { Attempt }
import ./needle { half_length, length }
import ./outline
import ./paper { middle }
import ./score
import ./vector { Vector }

// `edge` is a path, and the shape fits in a square of `side` cells about `center`.
pub data Shape { area: Int, edge: Text, center: Vector, side: F64 }

pub fn circle() -> Shape {
  half = "a{half_length} {half_length} 0 0 1"
  edge = "M{middle.x - half_length} {middle.y}{half} {length} 0{half} {-length} 0Z"
  Shape { area: score.circle_area, edge, center: middle, side: length }
}

// The needle begins on its base.
pub fn triangle() -> Shape {
  side = 2.0 * length / 3.0.sqrt()
  edge = "M{middle.x} {middle.y - length}l{side / 2.0} {length}h{-side}Z"
  Shape { area: score.triangle_area, edge, center: middle - Vector { y: half_length }, side }
}

pub fn of(turn: Attempt) -> Shape {
  var low = middle, high = middle
  for step in turn.route {
    for end in [step.needle.eye.position(), step.needle.point.position()] {
      low = Vector { x: min(low.x, end.x), y: min(low.y, end.y) }
      high = Vector { x: max(high.x, end.x), y: max(high.y, end.y) }
    }
  }

  side = max(high.x - low.x, high.y - low.y)
  Shape { area: turn.blot.area, edge: outline.of(turn.blot), center: (low + high) / 2.0, side }
}
