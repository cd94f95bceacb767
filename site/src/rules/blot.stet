// The cells that have ink on them.
import ./paper { Line, cells_across }

pub type Blot { cells: List<Bool>, pub readonly area: Int }
  claim @cells.size == cells_across * cells_across
  // Each cell is counted once, however often it has been stained.
  claim @area == @cells.count(is_inked => is_inked)

pub fn Blot.new() -> Blot {
  claim result.area == 0
  claim every column: Line, row: Line { not result.has(column, row) }

  Blot { cells: List.filled(cells_across * cells_across, false), area: 0 }
}

pub fn Blot.has(self, column: Line, row: Line) -> Bool { @cells[row * cells_across + column] }

pub fn Blot.stain(edit self, column: Line, row: Line) {
  claim every x: Line, y: Line { @has(x, y) == (old @has(x, y) or (x == column and y == row)) }
  claim @area == old @area + (if old @has(column, row) { 0 } else { 1 })

  if @has(column, row) { return }
  @cells[row * cells_across + column] = true
  @area += 1
}

pub proof fn same_cells_are_one_blot(one: Blot, other: Blot) {
  require every column: Line, row: Line { one.has(column, row) == other.has(column, row) }
  claim identical(one, other)

  prove every i in 0..one.cells.size { one.cells[i] == other.cells[i] } by {
    same_cell(one, other, i % cells_across, i / cells_across)
  }
}

proof fn same_cell(one: Blot, other: Blot, column: Line, row: Line) {
  require every x: Line, y: Line { one.has(x, y) == other.has(x, y) }
  claim one.cells[row * cells_across + column] == other.cells[row * cells_across + column]
}
