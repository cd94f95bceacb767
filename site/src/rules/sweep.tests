import ./needle { degree }
import ./paper { cells_across, middle }
import ./vector { Vector }

fn lying(center: Vector, heading: Int) -> Needle {
  Needle.at(center, heading) else panic("the needle is off the paper")
}

fn swept(from: Needle, to: Needle) -> Blot {
  var blot = Blot()
  stain(edit blot, from, to)
  blot
}

test "a slide along its length stains one row" {
  blot = swept(lying(middle, 0), lying(middle + Vector { x: 30.0 }, 0))
  expect blot.area == 231
}

test "a jump sideways stains everything between the two places" {
  blot = swept(lying(middle, 0), lying(middle + Vector { y: 40.0 }, 0))
  expect blot.area == 201 * 41
}

test "half a spin on the spot stains a circle, and a second half is free" {
  var blot = Blot()
  for step in 0..360 {
    stain(edit blot, lying(middle, step * 500), lying(middle, (step + 1) * 500))
  }

  circle = blot.area
  expect 31_416 <= circle <= 31_416 * 102 / 100

  for step in 0..360 {
    stain(edit blot, lying(middle, (step + 1) * 500), lying(middle, step * 500))
  }

  expect blot.area == circle
}

type Degrees = Int where -360 <= it <= 360

test "a small move stains no cell that's more than two cells from the needle" (angle: Degrees) {
  from = lying(middle, angle * degree)
  blot = swept(from, lying(middle + Vector { x: 0.3, y: -0.2 }, angle * degree + 300))
  for row in 0..cells_across {
    for column in 0..cells_across {
      if not blot.has(column, row) { continue }
      cell = Vector { x: F64(column) + 0.5, y: F64(row) + 0.5 }
      nearest = from.along((cell - middle).dot(from.forward()).clamp(-100.0, 100.0))
      expect (cell - nearest).length() <= 2.0
    }
  }
}
