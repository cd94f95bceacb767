// Finds whether a stretch of the needle crosses a cell, without trying every place and moment.
import ./needle { Needle }
import ./paper { Coordinate, Line, Patch, units_per_cell }
import ./sweep { fineness, is_over, mix }

// A place along the needle, from 0 at the eye.
pub type Part = Int where 0 <= it <= fineness

// The places from `first` to `last`, during one move.
pub data Stretch { from: Needle, to: Needle, first: Part, last: Part } where first <= last

pub spec fn Stretch.crosses(self, column: Int, row: Int) -> Bool {
  opaque

  any part in @first..=@last { part_crosses(@from, @to, part, column, row) }
}

pub spec fn part_crosses(from: Needle, to: Needle, part: Int, column: Int, row: Int) -> Bool {
  opaque

  any moment in 0..=fineness { is_over(from, to, part, moment, column, row) }
}

// The rectangle round its old and new ends.
pub fn Stretch.patch(self) -> Patch {
  claim result.left <= result.right and result.top <= result.bottom
  claim every column: Int, row: Int {
    if @crosses(column, row) { result.has(column, row) }
  }

  (left, right) = @across().lines()
  (top, bottom) = @down().lines()
  Patch { left, right, top, bottom }
}

// Halves the stretch until it finds a place that crosses the cell, or has ruled them all out.
pub fn Stretch.passes_over(self, column: Line, row: Line) -> Bool {
  claim result == @crosses(column, row)

  if not @may_pass_over(column, row) { return false }
  middle = (@first + @last) / 2
  @cut(middle, middle).may_pass_over(column, row)
    or (@first < middle and @cut(@first, middle - 1).passes_over(column, row))
    or (middle < @last and @cut(middle + 1, @last).passes_over(column, row))
}

fn Stretch.cut(self, first: Part, last: Part) -> Stretch {
  require first <= last

  Stretch { ..self, first, last }
}

// Whether its shadows are over the column and the row at once. For a single place, that's exact.
fn Stretch.may_pass_over(self, column: Line, row: Line) -> Bool {
  claim if @crosses(column, row) { result }
  claim if result and @first == @last { @crosses(column, row) }

  both = @across().moments_over(column).within(@down().moments_over(row))
  prove if @first == @last and both.first <= both.last {
    is_over(@from, @to, @first, both.first, column, row)
      and part_crosses(@from, @to, @first, column, row)
  }

  both.first <= both.last
}

// What a stretch spans along one axis of the paper, before the move and after it.
data Shadow { old_low: Coordinate, old_high: Coordinate, low: Coordinate, high: Coordinate }

fn Stretch.across(self) -> Shadow { @shadow(@from.eye.x, @from.point.x, @to.eye.x, @to.point.x) }
fn Stretch.down(self) -> Shadow { @shadow(@from.eye.y, @from.point.y, @to.eye.y, @to.point.y) }

fn Stretch.shadow(
  self,
  old_eye: Coordinate,
  old_point: Coordinate,
  eye: Coordinate,
  point: Coordinate,
) -> Shadow {
  claim every part in @first..=@last, moment in 0..=fineness {
    result.touches(
      moment,
      mix(mix(old_eye, old_point, part), mix(eye, point, part), moment) / units_per_cell,
    )
  } by {
    stays_between(old_eye, old_point, @first, @last, part)
    stays_between(eye, point, @first, @last, part)
    stays_in_shadow(result, mix(old_eye, old_point, part), mix(eye, point, part), moment)
  }

  (a, b) = (position(old_eye, old_point, @first), position(old_eye, old_point, @last))
  (c, d) = (position(eye, point, @first), position(eye, point, @last))
  Shadow { old_low: min(a, b), old_high: max(a, b), low: min(c, d), high: max(c, d) }
}

fn position(eye: Coordinate, point: Coordinate, part: Part) -> Coordinate {
  claim result == mix(eye, point, part)

  (eye * (fineness - part) + point * part) / fineness
}

// Whether the shadow is over a column, or a row, at this moment.
spec fn Shadow.touches(self, moment: Int, line: Int) -> Bool {
  (low, high) = (mix(@old_low, @low, moment), mix(@old_high, @high, moment))
  0 <= moment <= fineness and low / units_per_cell <= line <= high / units_per_cell
}

// The first and last of the columns, or of the rows, that it ever touches.
fn Shadow.lines(self) -> (Line, Line) {
  claim every moment: Int, line: Int {
    if @touches(moment, line) { result.0 <= line <= result.1 }
  }

  (min(@old_low, @low) / units_per_cell, max(@old_high, @high) / units_per_cell)
}

fn Shadow.moments_over(self, line: Line) -> Moments {
  claim every moment: Int {
    (result.first <= moment <= result.last) == @touches(moment, line)
  }

  (near, far) = (line * units_per_cell, (line + 1) * units_per_cell)
  past_near_edge = while_not_negative((@old_high - near) * fineness, @high - @old_high)
  short_of_far_edge = while_not_negative((far - @old_low) * fineness - 1, @old_low - @low)
  past_near_edge.within(short_of_far_edge)
}

// There are none if `first` is after `last`.
data Moments { first: Int, last: Int }

fn Moments.within(self, other: Moments) -> Moments {
  Moments { first: max(@first, other.first), last: min(@last, other.last) }
}

// The moments at which a number that changes steadily is 0 or more.
fn while_not_negative(start: Int, rate: Int) -> Moments {
  claim every moment: Int {
    (result.first <= moment <= result.last)
      == (0 <= moment <= fineness and start + rate * moment >= 0)
  }

  end = start + rate * fineness
  if start < 0 and end < 0 { return Moments { first: 1, last: 0 } }
  Moments {
    first: if start < 0 { (rate - 1 - start) / rate } else { 0 },
    last: if end < 0 { start / -rate } else { fineness },
  }
}

proof fn stays_between(eye: Coordinate, point: Coordinate, first: Int, last: Int, part: Int) {
  require 0 <= first <= part <= last <= fineness

  spec (a, b) = (mix(eye, point, first), mix(eye, point, last))
  claim min(a, b) <= mix(eye, point, part) <= max(a, b)
}

proof fn stays_in_shadow(shadow: Shadow, before: Int, after: Int, moment: Int) {
  require shadow.old_low <= before <= shadow.old_high and shadow.low <= after <= shadow.high
  require 0 <= moment <= fineness
  claim mix(shadow.old_low, shadow.low, moment)
    <= mix(before, after, moment)
    <= mix(shadow.old_high, shadow.high, moment)
}
