// How a finished blot measures up, and the player's best on each sheet.
import json { Json }
import ./attempt { Attempt }
import ./flick { Flick }
import ./sheets { Sheet }

// The cells in the circle whose diameter is the needle, and in the equilateral triangle whose
// height is the needle.
pub const circle_area = 31_416
pub const triangle_area = 23_094

// One for finishing, one for staining less than the circle, and one for less than the triangle.
pub fn stars(area: Int) -> Int {
  if area < triangle_area { 3 } else if area < circle_area { 2 } else { 1 }
}

// The flicks are enough to draw the blot again. `margin` is by how much it beat the best before it.
pub data Best { area: Size, flicks: List<Flick>, margin: Int? = none }
Best is Json

pub type Bests { by_sheet: Map<Text, Best> = Map() }
pub Bests is Json

pub fn Bests.new() -> Bests { Bests {} }

pub fn Bests.on(self, sheet: Sheet) -> Best? { @by_sheet.get(sheet.name) }

// Keeps the attempt if it's a complete turn, and smaller than any before it on this sheet.
pub fn Bests.offer(edit self, sheet: Sheet, turn: Attempt) {
  spec is_smaller = if old @on(sheet) is some(best) { turn.blot.area < best.area }
  claim if turn.is_complete() and is_smaller {
    @on(sheet) is some(best) and best.area == turn.blot.area and best.flicks == turn.flicks
  } else {
    identical(self, old self)
  }

  // Nobody loses a best, on this sheet or another, except to a smaller one.
  claim every other: Sheet {
    if old @on(other) is some(before) { @on(other) is some(after) and after.area <= before.area }
  }

  claim every other: Sheet { other == sheet or identical(@on(other), old @on(other)) }

  margin = @on(sheet).map(best => best.area - turn.blot.area)
  if turn.is_complete() and (margin else 1) > 0 {
    @by_sheet[sheet.name] = Best { area: turn.blot.area, flicks: turn.flicks, margin }
  }
}
