// The paper is a square of cells. Positions on it are whole numbers, so that the rules about ink
// can be proved exactly.
import ./vector { Vector }

pub const cells_across = 500
pub const units_per_cell = 256
const units_across = cells_across * units_per_cell

pub const middle = Vector { x: F64(cells_across) / 2.0, y: F64(cells_across) / 2.0 }

// The number of a row or a column.
pub type Line = Int where 0 <= it < cells_across
pub type Coordinate = Int where 0 <= it < units_across

// A place on the paper, in units from its top left corner. There's no way to write one that's off
// the paper, where ink would go uncounted.
pub data Spot { x: Coordinate, y: Coordinate }

// Returns none if the position is off the paper.
pub fn Spot.nearest(position: Vector) -> Spot? {
  claim if result is some(spot) {
    rounds_to(position.x, spot.x) and rounds_to(position.y, spot.y)
  }

  Spot { x: try to_coordinate(position.x), y: try to_coordinate(position.y) }
}

pub spec fn rounds_to(cells: F64, coordinate: Coordinate) -> Bool {
  -1.0 <= cells <= 501.0 and (F64(coordinate) - cells * 256.0).abs() <= 0.51
}

fn to_coordinate(cells: F64) -> Coordinate? {
  claim if result is some(coordinate) { rounds_to(cells, coordinate) }

  Coordinate.of(try (cells * F64(units_per_cell)).round().to_int())
}

pub fn Spot.position(self) -> Vector { Vector { x: F64(@x), y: F64(@y) } / F64(units_per_cell) }

// A rectangle of cells, which includes all four of its edges.
pub data Patch { left: Line, right: Line, top: Line, bottom: Line }

pub fn Patch.has(self, column: Int, row: Int) -> Bool {
  @left <= column <= @right and @top <= row <= @bottom
}
