import ./paper { middle }
import ./vector { Vector }

// The claim would allow ruling out nothing, which would only make slides slow.
test "the cells beside a slanted slide are ruled out, and those on its line aren't" {
  center = middle + Vector { x: 0.1 }
  from = Needle.at(center, 45_000) else panic("the needle is off the paper")
  to = Needle.at(center + from.forward(), 45_000) else panic("the needle is off the paper")

  // It goes a tenth of a cell to the right of the corners on the diagonal.
  columns = [259, 260, 261, 262]
  expect columns.map(column => is_to_one_side(from, to, column, 260)) == [true, false, false, true]
}
