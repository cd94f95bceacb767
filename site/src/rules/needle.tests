import math
import ./paper { middle }

type Heading = Int where -800_000 <= it <= 800_000

test "the needle is 200 cells long, and lies the way that its heading says" (heading: Heading) {
  lying = Needle.at(middle, heading) else panic("the needle is off the paper")
  span = lying.point.position() - lying.eye.position()
  radians = F64(heading) * math.pi / 180_000.0
  expect span.x.is_near(200.0 * radians.cos(), 0.01) and span.y.is_near(200.0 * radians.sin(), 0.01)
}

expect Needle.at(Vector { x: 99.0, y: 250.0 }, 0) is none
expect Needle.at(Vector { x: 99.0, y: 250.0 }, 90 * degree) is not none
