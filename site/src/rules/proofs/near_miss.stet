// Why a cell that's to one side of a move is never crossed in it.
part of near_miss

const squared = fineness * fineness

// A move along one axis of the paper, with nothing rounded.
spec data Axis { old_eye: Int, old_point: Int, eye: Int, point: Int }

// How far a place on the needle moves, times `fineness`.
spec fn Axis.travel(self, part: Int) -> Int {
  (@eye - @old_eye) * (fineness - part) + (@point - @old_point) * part
}

// Where that place is at a moment, times `fineness` squared.
spec fn Axis.at(self, part: Int, moment: Int) -> Int {
  (@old_eye * (fineness - part) + @old_point * part) * (fineness - moment)
    + (@eye * (fineness - part) + @point * part) * moment
}

// A cell that the needle crosses can't be clear of both its lines on the same side.
proof fn lies_between_lines(
  from: Needle,
  to: Needle,
  part: Int,
  moment: Int,
  column: Line,
  row: Line,
) {
  require 0 <= part <= fineness and 0 <= moment <= fineness

  spec (before, after) = (side(from, column, row), side(to, column, row))
  spec (old_margin, margin) = (reach(from) + bulge_of(from, to), reach(to) + bulge_of(from, to))
  claim if is_over(from, to, part, moment, column, row) {
    (before <= old_margin or after <= margin) and (before >= -old_margin or after >= -margin)
  }

  if not is_over(from, to, part, moment, column, row) { return }
  x = Axis { old_eye: from.eye.x, old_point: from.point.x, eye: to.eye.x, point: to.point.x }
  y = Axis { old_eye: from.eye.y, old_point: from.point.y, eye: to.eye.y, point: to.point.y }
  is_near_middle(x, part, moment, column)
  is_near_middle(y, part, moment, row)
  (off_x, off_y) = (
    x.at(part, moment) - middle_of(column) * squared,
    y.at(part, moment) - middle_of(row) * squared,
  )
  (old_dx, old_dy, dx, dy) =
    (x.old_point - x.old_eye, y.old_point - y.old_eye, x.point - x.eye, y.point - y.eye)
  (travel_x, travel_y) = (x.travel(part), y.travel(part))
  old_drift = old_dx * travel_y - old_dy * travel_x
  drift = dx * travel_y - dy * travel_x

  // The place has drifted from the old line for `moment`, and has the rest of the move to drift
  // onto the new one.
  prove before * squared + (old_dx * off_y - old_dy * off_x) == moment * old_drift
  prove after * squared + (dx * off_y - dy * off_x) == (moment - fineness) * drift
  cross_is_bounded(old_dx, old_dy, off_x, off_y, 129 * squared, 129 * squared)
  cross_is_bounded(dx, dy, off_x, off_y, 129 * squared, 129 * squared)

  // The two drifts are nearly equal, so it can't be far to the same side of both lines.
  most_x = max((x.eye - x.old_eye).abs(), (x.point - x.old_point).abs())
  most_y = max((y.eye - y.old_eye).abs(), (y.point - y.old_point).abs())
  travels_no_further(x, part)
  travels_no_further(y, part)
  cross_is_bounded(
    dx - old_dx,
    dy - old_dy,
    travel_x,
    travel_y,
    most_x * fineness,
    most_y * fineness,
  )
  prove (drift - old_drift).abs() <= bulge_of(from, to) * fineness
  one_is_small(old_drift, drift, moment, bulge_of(from, to))
  one_is_small(-old_drift, -drift, moment, bulge_of(from, to))
}

proof fn is_near_middle(move: Axis, part: Int, moment: Int, line: Line) {
  require 0 <= part <= fineness and 0 <= moment <= fineness
  require move.old_eye >= 0 and move.old_point >= 0 and move.eye >= 0 and move.point >= 0
  require mix(mix(move.old_eye, move.old_point, part), mix(move.eye, move.point, part), moment)
      / units_per_cell
    == line
  claim (move.at(part, moment) - middle_of(line) * squared).abs() <= 129 * squared

  (before, after) = (mix(move.old_eye, move.old_point, part), mix(move.eye, move.point, part))
  old_lost = move.old_eye * (fineness - part) + move.old_point * part - before * fineness
  lost = move.eye * (fineness - part) + move.point * part - after * fineness
  prove 0 <= old_lost < fineness and 0 <= lost < fineness
}

proof fn travels_no_further(move: Axis, part: Int) {
  require 0 <= part <= fineness
  claim move.travel(part).abs()
    <= max((move.eye - move.old_eye).abs(), (move.point - move.old_point).abs()) * fineness
}

proof fn cross_is_bounded(dx: Int, dy: Int, x: Int, y: Int, most_x: Int, most_y: Int) {
  require x.abs() <= most_x and y.abs() <= most_y
  claim (dx * y - dy * x).abs() <= dx.abs() * most_y + dy.abs() * most_x
}

proof fn one_is_small(old_drift: Int, drift: Int, moment: Int, bulge: Int) {
  require 0 <= moment <= fineness and (drift - old_drift).abs() <= bulge * fineness
  claim moment * old_drift <= bulge * squared or (moment - fineness) * drift <= bulge * squared
}
