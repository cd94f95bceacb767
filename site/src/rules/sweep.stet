// Stains the paper that the needle crosses between one position and the next, and no other.
//
// The needle is cut into pieces that are a cell long. As it moves, a piece stays inside the
// rectangle around its two old ends and its two new ends, so only those cells need a closer look.
import ./blot { Blot, same_cells_are_one_blot }
import ./near_miss
import ./needle { Needle }
import ./paper { Line, units_per_cell }
import ./stretch { Stretch }

const pieces = 200

// The rule is stated for this many places along the needle, at this many moments of a move.
pub const fineness = pieces * units_per_cell

pub spec fn mix(start: Int, end: Int, part: Int) -> Int {
  (start * (fineness - part) + end * part) / fineness
}

// Whether any part of the needle is over this cell at any moment, as its ends go straight from
// where they were to where they will be.
pub spec fn crosses(from: Needle, to: Needle, column: Int, row: Int) -> Bool {
  opaque

  any part in 0..=fineness, moment in 0..=fineness { is_over(from, to, part, moment, column, row) }
}

pub spec fn is_over(
  from: Needle,
  to: Needle,
  part: Int,
  moment: Int,
  column: Int,
  row: Int,
) -> Bool {
  x = mix(mix(from.eye.x, from.point.x, part), mix(to.eye.x, to.point.x, part), moment)
  y = mix(mix(from.eye.y, from.point.y, part), mix(to.eye.y, to.point.y, part), moment)
  x / units_per_cell == column and y / units_per_cell == row
}

pub spec fn covers(blot: Blot, from: Needle, to: Needle) -> Bool {
  every column: Line, row: Line {
    if crosses(from, to, column, row) { blot.has(column, row) }
  }
}

pub fn stain(edit blot: Blot, from: Needle, to: Needle) {
  claim covers(blot, from, to)
  claim every column: Line, row: Line {
    blot.has(column, row) == (old blot.has(column, row) or crosses(from, to, column, row))
  }

  // Crossing old ink is free.
  claim if covers(old blot, from, to) { blot.area == old blot.area }
  claim blot.area >= old blot.area

  spec before = blot
  for number in 0..pieces {
    invariant every column: Line, row: Line {
      blot.has(column, row)
        == (before.has(column, row)
          or any done in 0..number { piece_crosses(from, to, done, column, row) })
    }

    stain_piece(edit blot, piece(from, to, number))
  }

  prove every column: Line, row: Line {
    blot.has(column, row) == (before.has(column, row) or crosses(from, to, column, row))
  } by {
    pieces_make_the_needle(from, to, column, row)
  }

  proof {
    if covers(before, from, to) { same_cells_are_one_blot(blot, before) }
  }
}

type PieceNumber = Int where 0 <= it < pieces

fn piece(from: Needle, to: Needle, number: PieceNumber) -> Stretch {
  Stretch { from, to, first: number * units_per_cell, last: (number + 1) * units_per_cell }
}

fn stain_piece(edit blot: Blot, moved: Stretch) {
  claim every column: Line, row: Line {
    blot.has(column, row) == (old blot.has(column, row) or moved.crosses(column, row))
  }

  claim blot.area >= old blot.area

  patch = moved.patch()
  for row in patch.top..=patch.bottom {
    invariant every x: Line, y: Line {
      blot.has(x, y) == (old blot.has(x, y) or (moved.crosses(x, y) and y < row))
    }

    for column in patch.left..=patch.right {
      invariant every x: Line, y: Line {
        blot.has(x, y)
          == (old blot.has(x, y)
            or (moved.crosses(x, y) and (y < row or (y == row and x < column))))
      }

      if not blot.has(column, row) and is_crossed(moved, column, row) { blot.stain(column, row) }
    }
  }
}

fn is_crossed(moved: Stretch, column: Line, row: Line) -> Bool {
  claim result == moved.crosses(column, row)

  not near_miss.is_to_one_side(moved.from, moved.to, column, row) and moved.passes_over(column, row)
}

spec fn piece_crosses(from: Needle, to: Needle, number: Int, column: Int, row: Int) -> Bool {
  opaque

  0 <= number < pieces and piece(from, to, number).crosses(column, row)
}

proof fn pieces_make_the_needle(from: Needle, to: Needle, column: Int, row: Int) {
  claim crosses(from, to, column, row)
    == any number in 0..pieces { piece_crosses(from, to, number, column, row) }

  prove every part in 0..=fineness, moment in 0..=fineness {
    if is_over(from, to, part, moment, column, row) {
      stretch.part_crosses(from, to, part, column, row)
        and piece_crosses(from, to, min(part / units_per_cell, pieces - 1), column, row)
    }
  }
}
