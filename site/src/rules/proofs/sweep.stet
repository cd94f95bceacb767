// Why the pieces' rectangles hold all that the needle crosses, and little else.
part of sweep

// Every cell that the needle crosses is in the rectangle of one of its pieces.
proof fn some_piece_crosses(from: Needle, to: Needle, column: Int, row: Int) {
  claim if crosses(from, to, column, row) { reaches(from, to, column, row) }

  prove every part in 0..=fineness, moment in 0..=fineness {
    if is_over(from, to, part, moment, column, row) {
      piece_reaches(from, to, piece_at(part), column, row)
    }
  } by {
    stays_in_lines(across(from, to), part, moment)

    // The same argument goes for the rows.
    stays_in_lines(down(from, to), part, moment)
  }
}

spec fn piece_at(part: Int) -> Int { min(part / units_per_cell, pieces - 1) }

proof fn stays_in_lines(move: Shadow, part: Int, moment: Int) {
  require 0 <= part <= fineness and 0 <= moment <= fineness

  spec at = mix(move.before(part), move.after(part), moment)
  claim move.touches(piece_at(part), at / units_per_cell)

  stays_in_piece(move.old_eye, move.old_point, part)
  stays_in_piece(move.eye, move.point, part)
}

proof fn stays_in_piece(eye: Coordinate, point: Coordinate, part: Int) {
  require 0 <= part <= fineness

  spec first = mix(eye, point, piece_at(part) * units_per_cell)
  spec last = mix(eye, point, (piece_at(part) + 1) * units_per_cell)
  claim min(first, last) <= mix(eye, point, part) <= max(first, last)
}

// Every cell of a piece's rectangle is beside the middle of that piece.
proof fn reaches_only_beside(from: Needle, to: Needle, column: Int, row: Int) {
  claim if reaches(from, to, column, row) { is_beside(from, to, column, row) }

  prove every piece in 0..pieces {
    if piece_reaches(from, to, piece, column, row) { is_beside(from, to, column, row) }
  } by {
    stays_by_middle(across(from, to), piece, column)
    stays_by_middle(down(from, to), piece, row)
  }
}

proof fn stays_by_middle(move: Shadow, piece: Int, line: Int) {
  require 0 <= piece < pieces

  spec first = piece * units_per_cell
  claim if move.touches(piece, line) { move.is_beside(first + units_per_cell / 2, line) }

  moves_no_further(move, first)
  moves_no_further(move, first + units_per_cell)
}

// No place on the needle moves further than its ends do.
proof fn moves_no_further(move: Shadow, part: Int) {
  require 0 <= part <= fineness
  claim (move.after(part) - move.before(part)).abs() <= move.distance()
}
