import ./paper { middle }

const cells_per_pixel = 0.7

// Drags between two positions that are measured from the middle of a needle at this heading.
fn dragged(from: (F64, F64), to: (F64, F64), degrees: Int = 0) -> Flick? {
  on = try Needle.at(middle, degrees * needle.degree)
  var pull = try Pull.begin(on, middle + Vector { x: from.0, y: from.1 }, cells_per_pixel)
  pull.move_to(middle + Vector { x: to.0, y: to.1 }, cells_per_pixel)
  pull.flick(on)
}

test "the needle is pushed the opposite way to the pull" {
  expect dragged((100.0, 0.0), (100.0, -85.0)) == Flick { place: 100, angle: 90, strength: 50 }
  expect dragged((-50.0, 9.0), (-20.0, 40.0)) == Flick { place: 25, angle: -127, strength: 27 }
}

test "the place and the angle are measured from the needle, however it lies" {
  tap = dragged((0.0, 100.0), (85.0, 100.0), degrees: 90)
  expect tap == Flick { place: 100, angle: 90, strength: 50 }
}

test "a pull that's nearly lengthwise is a perfect slide" {
  expect dragged((0.0, 0.0), (-100.0, 10.0))?.angle == 0
  expect dragged((0.0, 0.0), (100.0, 10.0))?.angle == 180
  expect dragged((0.0, 0.0), (-100.0, 20.0))?.angle == -11
}

test "a very long pull has full strength" {
  expect dragged((0.0, 0.0), (0.0, 9000.0))?.strength == 100
}

test "a press too far away, a click and a pull that comes back aren't flicks" {
  expect dragged((0.0, 30.0), (0.0, 100.0)) is none
  expect dragged((0.0, 20.0), (1.0, 21.0)) is none
  expect dragged((0.0, 0.0), (5.0, 5.0)) is none
}
