import math
import ./paper { middle }

type Heading = Int where -800_000 <= it <= 800_000

test "the needle is 200 cells long, and lies the way that its heading says" (heading: Heading) {
  lying = Needle.at(middle, heading) else panic("the needle is off the paper")
  span = lying.point.position() - lying.eye.position()
  radians = F64(heading) * math.pi / 180_000.0
  expect span.x.is_near(200.0 * radians.cos(), 0.01) and span.y.is_near(200.0 * radians.sin(), 0.01)
}

expect Needle.at(Vector { x: 99.0, y: 250.0 }, 0) is none
expect Needle.at(Vector { x: 99.0, y: 250.0 }, 90 * degree) is not none

// The claims about the ends go by `cos` and `sin`, of which the prover knows nothing.
test "at every heading that completes a turn, the point is on the far side of the eye" {
  for heading in 180_000..190_000 {
    for way in [1, -1] {
      lying = Needle.at(middle, way * heading) else panic("the needle is off the paper")
      expect lying.eye.position().x - lying.point.position().x > 196.9
    }
  }
}

test "a quarter turn clockwise points the needle down the paper" {
  lying = Needle.at(middle, 90 * degree) else panic("the needle is off the paper")
  expect lying.eye.position() == Vector { x: 250.0, y: 150.0 }
  expect lying.point.position() == Vector { x: 250.0, y: 350.0 }
}
