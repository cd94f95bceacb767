import ./rules/flick { Flick }

// Taps across the point of a needle with no pins about. A negative strength swings it back.
fn swung(strengths: [Int]) -> Attempt {
  Attempt.replay([], strengths.map(strength => Flick {
    place: 100,
    angle: if strength < 0 { -90 } else { 90 },
    strength: strength.abs(),
  }))
}

expect degrees(179_999) == 179 and degrees(-179_999) == 179

test "backward rotation is shown as a subtraction" {
  expect turning(swung([72])) == "of 180°, clockwise"
  expect turning(swung([72, -65])) == "99° on, less 81° back"
  expect turning(swung([-72, 20])) == "99° on, less 7° back"
}

test "the advice says how far is left, or how far to come back" {
  expect advice(swung([96])).starts_with("2° to go.")
  expect advice(swung([-100])) == "Too far. Bring it back by about 8°."
  expect advice(swung([97])) == "The needle faces backward. The turn is complete."
}

fn outlook_between(before: Attempt, after: Attempt) -> Text {
  outlook(Forecast.of_next_flick(prospect.of_attempt(after)), before.blot.area)
}

test "the outlook tells a finishing flick from one that overshoots, and knows a free one" {
  expect outlook_between(swung([]), swung([97])) == "This flick completes the turn."
  expect outlook_between(swung([]), swung([100])) == "This flick leaves the needle too far round."
  expect outlook_between(swung([60, -50]), swung([60, -50, 5])) == "This flick is free."
}

expect against_shapes(15_708) == "That's 50% less than the circle, and 31% less than the triangle."

expect against_shapes(31_417)
  == "That's a little more than the circle, and 36% more than the triangle."

expect against_shapes(23_094) == "That's 26% less than the circle, and the same as the triangle."

test "the outlook doesn't call a blocked flick free" {
  slide = Flick { place: 50, angle: 0, strength: 100 }
  at_the_edge = Attempt.replay([], [slide])
  expect outlook_between(at_the_edge, at_the_edge.after(slide))
    == "This flick is blocked by a pin or the edge."
}

expect advice(swung([])).starts_with("Pull ")
