// The paper is a square of cells. Positions on it are whole numbers, so that the rules about ink
// can be proved exactly.

pub const cells_across = 500
pub const units_per_cell = 256
const units_across = cells_across * units_per_cell

// The number of a row or a column.
pub type Line = Int where 0 <= it < cells_across
pub type Coordinate = Int where 0 <= it < units_across

// A place on the paper, in units from its top left corner. There's no way to write one that's off
// the paper, where ink would go uncounted.
pub data Spot { x: Coordinate, y: Coordinate }

// A rectangle of cells, which includes all four of its edges.
pub data Patch { left: Line, right: Line, top: Line, bottom: Line }

pub fn Patch.has(self, column: Int, row: Int) -> Bool {
  @left <= column <= @right and @top <= row <= @bottom
}
