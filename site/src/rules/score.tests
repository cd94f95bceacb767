import math { pi }
import ./needle

expect circle_area == (pi * needle.half_length * needle.half_length).round().to_int()
expect triangle_area == (needle.length * needle.length / 3.0.sqrt()).round().to_int()

expect [23_093, 23_094, 31_415, 31_416].map(stars) == [3, 2, 2, 1]

fn swing(strength: flick.Strength) -> Attempt {
  Attempt.replay([], [Flick { place: 100, angle: 90, strength }])
}

test "only a smaller, complete turn replaces a best" {
  var bests = Bests()
  bests.offer(:gate, swing(50))
  expect bests.on(:gate) is none

  bests.offer(:gate, swing(99))
  expect bests.on(:gate) == Best { area: swing(99).blot.area, flicks: swing(99).flicks }

  margin = swing(99).blot.area - swing(97).blot.area
  for strength in [97, 98, 97, 50] { bests.offer(:gate, swing(strength)) }
  expect bests.on(:gate) == Best { area: swing(97).blot.area, flicks: swing(97).flicks, margin }
  expect bests.on(:first) is none
}
