// Where the needle lies.
import ./paper { Coordinate, Spot }
import ./vector { Vector }

// In cells.
pub const length = 200.0
pub const half_length = length / 2.0

// Headings are whole numbers, of which this many make a degree, so that turns add up exactly.
pub const degree = 1000

// The heading is measured clockwise from pointing right. It never wraps around, so it tells a
// needle that has turned once from one that hasn't turned.
pub type Needle { pub readonly eye: Spot, pub readonly point: Spot, pub readonly heading: Int }
  // The ends are 200 cells apart, and lie the way that the heading says.
  claim spans(@eye.x, @point.x, to_radians(@heading).cos())
  claim spans(@eye.y, @point.y, to_radians(@heading).sin())

// Whether two coordinates are this share of 200 cells apart, give or take a rounding of each.
pub spec fn spans(eye: Coordinate, point: Coordinate, share: F64) -> Bool {
  (F64(point) - F64(eye) - 200.0 * 256.0 * share).abs() <= 1.5
}

// Returns none if either end would be off the paper.
pub fn Needle.at(center: Vector, heading: Int) -> Needle? {
  claim if result is some(needle) { needle.heading == heading }

  half = Vector.at_angle(to_radians(heading)) * half_length
  (eye, point) = (try Spot.nearest(center - half), try Spot.nearest(center + half))
  proof {
    rounded_ends_span(center.x, to_radians(heading).cos(), eye.x, point.x)

    // The same argument goes down the paper.
    rounded_ends_span(center.y, to_radians(heading).sin(), eye.y, point.y)
  }

  Needle { eye, point, heading }
}

proof fn rounded_ends_span(center: F64, share: F64, eye: Coordinate, point: Coordinate) {
  require paper.rounds_to(center - share * half_length, eye)
  require paper.rounds_to(center + share * half_length, point)
  claim spans(eye, point, share)

  prove center.abs() <= 1000.0
}

pub fn to_radians(heading: Int) -> F64 {
  claim if heading.abs() <= 1_000_000_000 {
    (result - F64(heading) * 3.141592653589793 / 180_000.0).abs() <= 1e-9
  }

  (F64(heading) / F64(degree)).to_radians()
}

pub fn Needle.center(self) -> Vector { (@eye.position() + @point.position()) / 2.0 }
pub fn Needle.forward(self) -> Vector { Vector.at_angle(to_radians(@heading)) }

// The place on the needle that's `offset` cells from its center, toward its point.
pub fn Needle.along(self, offset: F64) -> Vector { @center() + @forward() * offset }
