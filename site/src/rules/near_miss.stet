// A slide runs beside hundreds of cells that it just misses, and halving is slow to rule those out.
// This does it at a glance, for a cell that's clear of the needle's line before and after the move.
import ./needle { Needle }
import ./paper { Line, units_per_cell }
import ./sweep { fineness, is_over, mix }

part proofs/near_miss

pub fn is_to_one_side(from: Needle, to: Needle, column: Line, row: Line) -> Bool {
  claim if result { not sweep.crosses(from, to, column, row) }

  (before, after) = (side(from, column, row), side(to, column, row))
  bulge = bulge_of(from, to)
  (old_margin, margin) = (reach(from) + bulge, reach(to) + bulge)
  prove every part in 0..=fineness, moment in 0..=fineness {
    if is_over(from, to, part, moment, column, row) {
      (before <= old_margin or after <= margin) and (before >= -old_margin or after >= -margin)
    }
  } by {
    lies_between_lines(from, to, part, moment, column, row)
  }

  (before > old_margin and after > margin) or (before < -old_margin and after < -margin)
}

// How far the middle of a cell is to the right of the needle's line, times the needle's length.
fn side(lying: Needle, column: Line, row: Line) -> Int {
  (x, y) = (middle_of(column) - lying.eye.x, middle_of(row) - lying.eye.y)
  (lying.point.x - lying.eye.x) * y - (lying.point.y - lying.eye.y) * x
}

fn middle_of(line: Line) -> Int { line * units_per_cell + units_per_cell / 2 }

// The greatest `side` of a cell that the needle's line goes through, with a unit more for rounding.
fn reach(lying: Needle) -> Int {
  ((lying.point.x - lying.eye.x).abs() + (lying.point.y - lying.eye.y).abs())
    * (units_per_cell / 2 + 1)
}

// A needle that turns as it slides can stray a little from between its two lines. This bounds that.
fn bulge_of(from: Needle, to: Needle) -> Int {
  (eye_x, point_x) = (to.eye.x - from.eye.x, to.point.x - from.point.x)
  (eye_y, point_y) = (to.eye.y - from.eye.y, to.point.y - from.point.y)
  (point_x - eye_x).abs() * max(eye_y.abs(), point_y.abs())
    + (point_y - eye_y).abs() * max(eye_x.abs(), point_x.abs())
}
