// Stains all the paper that the needle crosses between one position and the next.
//
// The needle is cut into pieces that are a cell long. As it moves, a piece stays inside the
// rectangle around its two old ends and its two new ends, so that rectangle is stained.
import ./blot { Blot }
import ./needle { Needle }
import ./paper { Coordinate, Line, Patch, Spot, units_per_cell }

part proofs/sweep

const pieces = 200

// The rule is stated for this many places along the needle, at this many moments of a move.
const fineness = pieces * units_per_cell

spec fn mix(start: Int, end: Int, part: Int) -> Int {
  (start * (fineness - part) + end * part) / fineness
}

// Whether any part of the needle is over this cell at any moment, as its ends go straight from
// where they were to where they will be.
pub spec fn crosses(from: Needle, to: Needle, column: Int, row: Int) -> Bool {
  opaque

  any part in 0..=fineness, moment in 0..=fineness { is_over(from, to, part, moment, column, row) }
}

spec fn is_over(from: Needle, to: Needle, part: Int, moment: Int, column: Int, row: Int) -> Bool {
  x = mix(mix(from.eye.x, from.point.x, part), mix(to.eye.x, to.point.x, part), moment)
  y = mix(mix(from.eye.y, from.point.y, part), mix(to.eye.y, to.point.y, part), moment)
  x / units_per_cell == column and y / units_per_cell == row
}

pub spec fn covers(blot: Blot, from: Needle, to: Needle) -> Bool {
  every column: Line, row: Line {
    if crosses(from, to, column, row) { blot.has(column, row) }
  }
}

// A move, as it's seen along one axis of the paper.
spec data Shadow { old_eye: Coordinate, old_point: Coordinate, eye: Coordinate, point: Coordinate }

spec fn across(from: Needle, to: Needle) -> Shadow {
  Shadow { old_eye: from.eye.x, old_point: from.point.x, eye: to.eye.x, point: to.point.x }
}

spec fn down(from: Needle, to: Needle) -> Shadow {
  Shadow { old_eye: from.eye.y, old_point: from.point.y, eye: to.eye.y, point: to.point.y }
}

spec fn Shadow.before(self, part: Int) -> Int { mix(@old_eye, @old_point, part) }
spec fn Shadow.after(self, part: Int) -> Int { mix(@eye, @point, part) }
spec fn Shadow.distance(self) -> Int { max((@eye - @old_eye).abs(), (@point - @old_point).abs()) }

// Whether a move stains this cell, which is when it's in the rectangle of one of the pieces.
pub spec fn reaches(from: Needle, to: Needle, column: Int, row: Int) -> Bool {
  opaque

  any piece in 0..pieces { piece_reaches(from, to, piece, column, row) }
}

spec fn piece_reaches(from: Needle, to: Needle, piece: Int, column: Int, row: Int) -> Bool {
  opaque

  across(from, to).touches(piece, column) and down(from, to).touches(piece, row)
}

// Whether a column or a row has an old or new end of the piece, or lies between two that do.
spec fn Shadow.touches(self, piece: Int, line: Int) -> Bool {
  (first, last) = (piece * units_per_cell, (piece + 1) * units_per_cell)
  (a, b, c, d) = (@before(first), @before(last), @after(first), @after(last))
  min(min(a, b), min(c, d)) / units_per_cell <= line <= max(max(a, b), max(c, d)) / units_per_cell
}

// Whether some place on the needle, before it moves, is no further from this cell than an end
// moves and half a piece more. That's measured across the paper, and again down it.
pub spec fn is_beside(from: Needle, to: Needle, column: Int, row: Int) -> Bool {
  opaque

  any part in 0..=fineness {
    across(from, to).is_beside(part, column) and down(from, to).is_beside(part, row)
  }
}

spec fn Shadow.is_beside(self, part: Int, line: Int) -> Bool {
  opaque

  margin = @distance() + (@old_point - @old_eye).abs() / (2 * pieces) + 1
  line * units_per_cell - margin <= @before(part) < (line + 1) * units_per_cell + margin
}

pub fn stain(edit blot: Blot, from: Needle, to: Needle) {
  claim covers(blot, from, to)
  claim every column: Line, row: Line {
    blot.has(column, row) == (old blot.has(column, row) or reaches(from, to, column, row))
  }

  claim every column: Line, row: Line {
    blot.has(column, row) == (old blot.has(column, row) or crosses(from, to, column, row))
  }

  // Crossing old ink is free.
  claim if covers(old blot, from, to) { blot.area == old blot.area }

  // The player isn't charged for paper that the needle went nowhere near.
  claim every column: Line, row: Line {
    if blot.has(column, row) {
      old blot.has(column, row) or is_beside(from, to, column, row)
    }
  } by {
    reaches_only_beside(from, to, column, row)
  }

  claim blot.area >= old blot.area

  for piece in 0..pieces {
    invariant every column: Line, row: Line {
      blot.has(column, row)
        == (old blot.has(column, row)
          or any done in 0..piece { piece_reaches(from, to, done, column, row) })
    }

    blot.stain(patch_under(from, to, piece))
  }

  prove every column: Line, row: Line {
    if crosses(from, to, column, row) { blot.has(column, row) }
  } by {
    some_piece_crosses(from, to, column, row)
  }
}

type Piece = Int where 0 <= it < pieces
type Cut = Int where 0 <= it <= pieces

fn patch_under(from: Needle, to: Needle, piece: Piece) -> Patch {
  claim every column: Int, row: Int {
    result.has(column, row) == piece_reaches(from, to, piece, column, row)
  }

  (left, right) = lines_under(from.eye.x, from.point.x, to.eye.x, to.point.x, piece)
  (top, bottom) = lines_under(from.eye.y, from.point.y, to.eye.y, to.point.y, piece)
  Patch { left, right, top, bottom }
}

// The first and last of the columns, or of the rows, that a piece touches.
fn lines_under(
  old_eye: Coordinate,
  old_point: Coordinate,
  eye: Coordinate,
  point: Coordinate,
  piece: Piece,
) -> (Line, Line) {
  claim every line: Int {
    (result.0 <= line <= result.1) == Shadow { old_eye, old_point, eye, point }.touches(piece, line)
  }

  (a, b) = (cut_at(old_eye, old_point, piece), cut_at(old_eye, old_point, piece + 1))
  (c, d) = (cut_at(eye, point, piece), cut_at(eye, point, piece + 1))
  (min(min(a, b), min(c, d)) / units_per_cell, max(max(a, b), max(c, d)) / units_per_cell)
}

fn cut_at(eye: Coordinate, point: Coordinate, cut: Cut) -> Coordinate {
  claim result == mix(eye, point, cut * units_per_cell)

  (eye * (pieces - cut) + point * cut) / pieces
}
