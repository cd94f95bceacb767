// Where the needle lies.
import ./paper { Spot }
import ./vector { Vector }

// In cells.
pub const length = 200.0
pub const half_length = length / 2.0

// Headings are whole numbers, of which this many make a degree, so that turns add up exactly.
pub const degree = 1000

// The heading is measured clockwise from pointing right. It never wraps around, so it tells a
// needle that has turned once from one that hasn't turned.
pub type Needle { pub readonly eye: Spot, pub readonly point: Spot, pub readonly heading: Int }

// Returns none if either end would be off the paper.
pub fn Needle.at(center: Vector, heading: Int) -> Needle? {
  claim if result is some(needle) { needle.heading == heading }

  half = Vector.at_angle(to_radians(heading)) * half_length
  Needle { eye: try Spot.nearest(center - half), point: try Spot.nearest(center + half), heading }
}

pub fn to_radians(heading: Int) -> F64 { (F64(heading) / F64(degree)).to_radians() }

pub fn Needle.center(self) -> Vector { (@eye.position() + @point.position()) / 2.0 }
pub fn Needle.forward(self) -> Vector { Vector.at_angle(to_radians(@heading)) }

// The place on the needle that's `offset` cells from its center, toward its point.
pub fn Needle.along(self, offset: F64) -> Vector { @center() + @forward() * offset }
