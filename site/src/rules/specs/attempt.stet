// The terms that an attempt's claims are stated in. They never run, and are kept apart from the
// code that they check, even where the two look alike, so that one slip can't change both.
part of attempt

// Each flick's glide begins where the one before it ended.
pub spec fn route_of(pins: [Vector], flicks: [Flick]) -> [Step] {
  claim result.size > 0

  tap = flicks.last() else return [Step { needle: start, time: 0.0 }]
  before = route_of(pins, flicks[..flicks.size - 1])
  before + until_caught(glide.path(before[before.size - 1].needle, tap, pins), tap)
}

// A glide that ends before its catch is left whole.
pub spec fn until_caught(whole: [Step], tap: Flick) -> [Step] {
  if tap.caught_after is some(count) and count < whole.size { whole[..count] } else { whole }
}

// Whether a flick that's made after the `earlier` ones is caught before its glide would end.
pub spec fn is_cut_short(pins: [Vector], earlier: [Flick], tap: Flick) -> Bool {
  before = route_of(pins, earlier)
  tap.caught_after is some(count)
    and count < glide.path(before[before.size - 1].needle, tap, pins).size
}

pub spec fn ends_backward(route: [Step]) -> Bool {
  route.last() is some(step) and 180_000 <= step.needle.heading.abs() < 190_000
}

// Whether the turn was still unfinished before each of these flicks.
pub spec fn is_playable(pins: [Vector], flicks: [Flick]) -> Bool {
  every count in 0..flicks.size { not ends_backward(route_of(pins, flicks[..count])) }
}

// Whether the last of these flicks completes a turn.
pub spec fn is_whole_turn(pins: [Vector], flicks: [Flick]) -> Bool {
  is_playable(pins, flicks) and ends_backward(route_of(pins, flicks))
}

pub spec fn is_swept(route: [Step], column: Int, row: Int) -> Bool {
  any i in 0..route.size - 1 {
    sweep.crosses(route[i].needle, route[i + 1].needle, column, row)
  }
}

pub spec fn area_swept(route: [Step]) -> Int {
  opaque

  range_list(0, 500 * 500).count(cell => is_swept(route, cell % 500, cell / 500))
}

// The score and the net rotation once these flicks have been played on a clean sheet.
pub spec fn area_after(pins: [Vector], flicks: [Flick]) -> Int {
  area_swept(route_of(pins, flicks))
}

pub spec fn rotation_after(pins: [Vector], flicks: [Flick]) -> Int {
  route = route_of(pins, flicks)
  route[route.size - 1].needle.heading
}

// How far the needle turns one way along a route. `way` is 1 for clockwise, and -1 for the other.
pub spec fn turning(route: [Step], way: Int) -> Int {
  [.., from, to] = route else return 0
  turning(route[..route.size - 1], way) + max(0, way * (to.needle.heading - from.needle.heading))
}
