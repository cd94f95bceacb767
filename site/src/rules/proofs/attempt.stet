// What follows from an attempt's claims, for the player and for other modules' proofs.
part of attempt

// There's no cheap way round. A complete turn has faced every way between forward and backward, to
// within 3°, and left ink under the whole needle there.
pub proof fn skips_no_heading(turn: Attempt, heading: Int) {
  require turn.is_complete() and 0 <= heading <= 180_000
  claim any i in 0..turn.reached {
    (turn.route[i].needle.heading.abs() - heading).abs() <= 3_000
      and sweep.covers(turn.blot, turn.route[i].needle, turn.route[i + 1].needle)
  }

  comes_near(turn, heading, turn.reached)
}

proof fn comes_near(turn: Attempt, heading: Int, until: Int) {
  require 0 < until <= turn.reached and 0 <= heading <= turn.route[until].needle.heading.abs()
  claim any i in 0..until {
    (turn.route[i].needle.heading.abs() - heading).abs() <= 3_000
  }

  if until > 1 and heading <= turn.route[until - 1].needle.heading.abs() {
    comes_near(turn, heading, until - 1)
  }
}

// Two attempts with the same pins and flicks end alike, however they got there. So live play at any
// frame rate, a forecast and a replay all give the same blot and the same figures.
pub proof fn same_flicks_end_alike(one: Attempt, other: Attempt) {
  require identical(one.pins, other.pins) and one.flicks == other.flicks
  require one.is_resting() and other.is_resting()
  claim identical(one.route, other.route) and identical(one.blot, other.blot)
  claim one.clockwise == other.clockwise and one.counterclockwise == other.counterclockwise
  claim one.is_complete() == other.is_complete()

  blot.same_cells_are_one_blot(one.blot, other.blot)
}

// Replaying an attempt's flicks gives that attempt again.
pub proof fn replay_is_faithful(played: Attempt) {
  require played.is_resting() and Attempt.replay(played.pins, played.flicks) returns _

  spec again = Attempt.replay(played.pins, played.flicks)
  claim again.flicks == played.flicks and identical(again.route, played.route)
  claim identical(again.blot, played.blot) and again.is_complete() == played.is_complete()

  same_flicks_end_alike(again, played)
}

// The route if every flick glides to its end. This ignores catches, where `route_of` obeys them.
spec fn route_left_alone(pins: [Vector], flicks: [Flick]) -> [Step] {
  claim result.size > 0

  tap = flicks.last() else return [Step { needle: start, time: 0.0 }]
  before = route_left_alone(pins, flicks[..flicks.size - 1])
  before + glide.path(before[before.size - 1].needle, tap, pins)
}

// In a turn with no catch, every flick glides to its end. Its ink and its rotation follow from its
// route.
pub proof fn uncaught_glides_are_whole(pins: [Vector], flicks: [Flick]) {
  require flicks.all(tap => tap.caught_after is none)
  claim identical(route_of(pins, flicks), route_left_alone(pins, flicks))

  if flicks.size > 0 { uncaught_glides_are_whole(pins, flicks[..flicks.size - 1]) }
}

// The score depends on nothing but the route.
pub proof fn score_is_area_swept(played: Attempt) {
  claim if played.is_resting() { played.blot.area == area_swept(played.route) }

  if not played.is_resting() { return }
  prove identical(played.route[..=played.reached], played.route)
}

pub proof fn no_flicks_stain_nothing(pins: [Vector]) { claim area_after(pins, []) == 0 }

// Two replays of the same flicks stop at the same one.
pub proof fn replays_stop_alike(one: Attempt, other: Attempt, flicks: [Flick]) {
  require identical(one.pins, other.pins)
  require one.flicks.is_prefix_of(flicks) and (one.flicks == flicks or one.is_complete())
  require other.flicks.is_prefix_of(flicks) and (other.flicks == flicks or other.is_complete())
  claim one.flicks == other.flicks
}
