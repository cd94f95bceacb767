// A position or a direction, in cells. The y axis points down, so positive angles are clockwise.
pub data Vector { x: F64 = 0.0, y: F64 = 0.0 }
pub Vector is vector

pub fn Vector.at_angle(radians: F64) -> Vector { Vector { x: radians.cos(), y: radians.sin() } }

pub fn Vector.length(self) -> F64 { (@x * @x + @y * @y).sqrt() }
pub fn Vector.dot(self, other: Vector) -> F64 { @x * other.x + @y * other.y }

// The same vector, turned a quarter clockwise.
pub fn Vector.sideways(self) -> Vector { Vector { x: -@y, y: @x } }
