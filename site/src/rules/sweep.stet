// Stains all the paper that the needle crosses between one position and the next.
//
// The needle is cut into pieces that are a cell long. As it moves, a piece stays inside the
// rectangle around its two old ends and its two new ends, so that rectangle is stained.
import ./blot { Blot }
import ./needle { Needle }
import ./paper { Coordinate, Line, Patch, Spot, units_per_cell }

const pieces = 200

// The rule is stated for this many places along the needle, at this many moments of a move.
const fineness = pieces * units_per_cell

spec fn mix(start: Int, end: Int, part: Int) -> Int {
  (start * (fineness - part) + end * part) / fineness
}

// Whether any part of the needle is over this cell at any moment, as its ends go straight from
// where they were to where they will be.
pub spec fn crosses(from: Needle, to: Needle, column: Int, row: Int) -> Bool {
  opaque

  any part in 0..=fineness, moment in 0..=fineness { is_over(from, to, part, moment, column, row) }
}

spec fn is_over(from: Needle, to: Needle, part: Int, moment: Int, column: Int, row: Int) -> Bool {
  x = mix(mix(from.eye.x, from.point.x, part), mix(to.eye.x, to.point.x, part), moment)
  y = mix(mix(from.eye.y, from.point.y, part), mix(to.eye.y, to.point.y, part), moment)
  x / units_per_cell == column and y / units_per_cell == row
}

pub spec fn covers(blot: Blot, from: Needle, to: Needle) -> Bool {
  every column: Line, row: Line {
    if crosses(from, to, column, row) { blot.has(column, row) }
  }
}

pub fn stain(edit blot: Blot, from: Needle, to: Needle) {
  claim covers(blot, from, to)
  claim every column: Line, row: Line {
    if old blot.has(column, row) { blot.has(column, row) }
  }

  claim blot.area >= old blot.area

  for piece in 0..pieces {
    invariant every done in 0..piece { blot.fills(patch_under(from, to, done)) }

    blot.stain(patch_under(from, to, piece))
  }

  prove every column: Line, row: Line {
    if crosses(from, to, column, row) { blot.has(column, row) }
  } by {
    some_piece_crosses(from, to, column, row)
  }
}

type Piece = Int where 0 <= it < pieces
type Cut = Int where 0 <= it <= pieces

fn patch_under(from: Needle, to: Needle, piece: Piece) -> Patch {
  (left, right) = lines_under(from.eye.x, from.point.x, to.eye.x, to.point.x, piece)
  (top, bottom) = lines_under(from.eye.y, from.point.y, to.eye.y, to.point.y, piece)
  Patch { left, right, top, bottom }
}

// The first and last of the columns, or of the rows, that a piece touches.
fn lines_under(
  old_eye: Coordinate,
  old_point: Coordinate,
  eye: Coordinate,
  point: Coordinate,
  piece: Piece,
) -> (Line, Line) {
  (a, b) = (cut_at(old_eye, old_point, piece), cut_at(old_eye, old_point, piece + 1))
  (c, d) = (cut_at(eye, point, piece), cut_at(eye, point, piece + 1))
  (min(min(a, b), min(c, d)) / units_per_cell, max(max(a, b), max(c, d)) / units_per_cell)
}

fn cut_at(eye: Coordinate, point: Coordinate, cut: Cut) -> Coordinate {
  (eye * (pieces - cut) + point * cut) / pieces
}

// Every cell that the needle crosses is in the rectangle of one of its pieces.
proof fn some_piece_crosses(from: Needle, to: Needle, column: Int, row: Int) {
  claim if crosses(from, to, column, row) {
    any piece in 0..pieces { patch_under(from, to, piece).has(column, row) }
  }

  prove every part in 0..=fineness, moment in 0..=fineness {
    if is_over(from, to, part, moment, column, row) {
      patch_under(from, to, piece_at(part)).has(column, row)
    }
  } by {
    stays_in_lines(from.eye.x, from.point.x, to.eye.x, to.point.x, part, moment)

    // The same argument goes for the rows.
    stays_in_lines(from.eye.y, from.point.y, to.eye.y, to.point.y, part, moment)
  }
}

spec fn piece_at(part: Int) -> Int { min(part / units_per_cell, pieces - 1) }

proof fn stays_in_lines(
  old_eye: Coordinate,
  old_point: Coordinate,
  eye: Coordinate,
  point: Coordinate,
  part: Int,
  moment: Int,
) {
  require 0 <= part <= fineness and 0 <= moment <= fineness

  spec lines = lines_under(old_eye, old_point, eye, point, piece_at(part))
  claim lines.0
    <= mix(mix(old_eye, old_point, part), mix(eye, point, part), moment) / units_per_cell
    <= lines.1

  stays_in_piece(old_eye, old_point, part)
  stays_in_piece(eye, point, part)
}

proof fn stays_in_piece(eye: Coordinate, point: Coordinate, part: Int) {
  require 0 <= part <= fineness

  spec first = cut_at(eye, point, piece_at(part))
  spec last = cut_at(eye, point, piece_at(part) + 1)
  claim min(first, last) <= mix(eye, point, part) <= max(first, last)
}
