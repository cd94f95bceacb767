// One try at turning the needle around, from a clean sheet to a finished blot.
import ./blot { Blot }
import ./flick { Flick }
import ./glide { Step }
import ./needle { Needle, degree }
import ./paper { Line }
import ./sweep
import ./vector { Vector }

pub const half_turn = 180 * degree

// Nobody could stop on 180° exactly. A needle that's this far past it no longer faces backward.
pub const too_far = 190 * degree

const start = Needle.at(paper.middle, 0) else panic("the paper is too small for the needle")

// The score, the rotation and the place in the route as a flick was made, whether that flick was
// blocked, and whether a catch cuts its glide short.
pub data Launch { area: Int, rotation: Int, reached: Int, is_blocked: Bool, is_caught: Bool }

// The route is every position that the needle has taken, and after `reached`, those that it has
// yet to take. Frames only decide when it gets to each, so they can't change what's stained.
pub type Attempt {
  pub readonly pins: List<Vector>,
  pub readonly flicks: List<Flick> = [],
  pub readonly launches: List<Launch> = [],
  pub readonly route: List<Step>,
  pub readonly reached: Int = 0,
  pub readonly blot: Blot,
  pub readonly clockwise: Int = 0,
  pub readonly counterclockwise: Int = 0,
  // If it began as someone else's turn, this is what that turn stained.
  pub readonly borrowed_area: Int? = none,
  seconds_gliding: F64 = 0.0,
}
  claim 0 <= @reached < @route.size
  // The pins and the flicks settle the route, and no flick came after the turn was over.
  claim identical(@route, route_of(@pins, @flicks))
  claim is_playable(@pins, @flicks)
  // The needle begins pointing right, and never jumps.
  claim @route[0].needle.heading == 0
  claim every i in 0..@route.size - 1 { glide.is_short(@route[i].needle, @route[i + 1].needle) }
  // Ink covers the whole sweep of every move so far.
  claim every i in 0..@reached { sweep.covers(@blot, @route[i].needle, @route[i + 1].needle) }
  // A cell has ink on it exactly when one of those moves crossed it.
  claim every column: Line, row: Line {
    @blot.has(column, row) == is_swept(@route[..=@reached], column, row)
  }
  // One way less the other is exactly how far the needle has turned from where it began.
  claim @clockwise - @counterclockwise == @route[@reached].needle.heading - @route[0].needle.heading
  claim @clockwise >= 0 and @counterclockwise >= 0
  // Each total has just the moves that went its way, so the two can't grow alike.
  claim @clockwise == turning(@route[..=@reached], 1)
  claim @counterclockwise == turning(@route[..=@reached], -1)
  // Each flick was made with the score and the rotation that the flicks before it leave.
  claim @launches.size == @flicks.size
  claim every i, launch in @launches {
    launch.area == area_after(@pins, @flicks[..i])
      and launch.rotation == rotation_after(@pins, @flicks[..i])
  }
  // Each glide began where the earlier ones ended, and is marked if a catch cuts it short.
  claim every i, launch in @launches {
    launch.reached == route_of(@pins, @flicks[..i]).size - 1
      and launch.is_caught == is_cut_short(@pins, @flicks[..i], @flicks[i])
  }
  claim if @launches.last() is some(launch) { launch.reached <= @reached }
  // A needle at rest, whether or not it was caught, doesn't move or stain until it's flicked.
  claim every method except [flick] {
    if old @is_resting() {
      @is_resting() and @needle() == old @needle() and identical(@blot, old @blot)
    }
  }
  // Time passing changes nothing but how far along its route the needle is.
  claim every method except [flick, catch_needle] {
    identical(@pins, old @pins) and @flicks == old @flicks and identical(@route, old @route)
  }
  // Playing on never makes a borrowed turn the player's own.
  claim every method { @borrowed_area == old @borrowed_area }

// Each flick's glide begins where the one before it ended.
pub spec fn route_of(pins: [Vector], flicks: [Flick]) -> [Step] {
  claim result.size > 0

  tap = flicks.last() else return [Step { needle: start, time: 0.0 }]
  before = route_of(pins, flicks[..flicks.size - 1])
  before + until_caught(glide.path(before[before.size - 1].needle, tap, pins), tap)
}

// A glide that ends before its catch is left whole.
pub spec fn until_caught(whole: [Step], tap: Flick) -> [Step] {
  if tap.caught_after is some(count) and count < whole.size { whole[..count] } else { whole }
}

// Whether a flick that's made after the `earlier` ones is caught before its glide would end.
pub spec fn is_cut_short(pins: [Vector], earlier: [Flick], tap: Flick) -> Bool {
  before = route_of(pins, earlier)
  tap.caught_after is some(count)
    and count < glide.path(before[before.size - 1].needle, tap, pins).size
}

pub spec fn ends_backward(route: [Step]) -> Bool {
  route.last() is some(step) and 180_000 <= step.needle.heading.abs() < 190_000
}

// Whether the turn was still unfinished before each of these flicks.
pub spec fn is_playable(pins: [Vector], flicks: [Flick]) -> Bool {
  every count in 0..flicks.size { not ends_backward(route_of(pins, flicks[..count])) }
}

// Whether the last of these flicks completes a turn.
pub spec fn is_whole_turn(pins: [Vector], flicks: [Flick]) -> Bool {
  is_playable(pins, flicks) and ends_backward(route_of(pins, flicks))
}

pub spec fn is_swept(route: [Step], column: Int, row: Int) -> Bool {
  any i in 0..route.size - 1 {
    sweep.crosses(route[i].needle, route[i + 1].needle, column, row)
  }
}

pub spec fn area_swept(route: [Step]) -> Int {
  opaque

  range_list(0, 500 * 500).count(cell => is_swept(route, cell % 500, cell / 500))
}

// The score and the net rotation once these flicks have been played on a clean sheet.
pub spec fn area_after(pins: [Vector], flicks: [Flick]) -> Int {
  area_swept(route_of(pins, flicks))
}

pub spec fn rotation_after(pins: [Vector], flicks: [Flick]) -> Int {
  route = route_of(pins, flicks)
  route[route.size - 1].needle.heading
}

// How far the needle turns one way along a route. `way` is 1 for clockwise, and -1 for the other.
pub spec fn turning(route: [Step], way: Int) -> Int {
  [.., from, to] = route else return 0
  turning(route[..route.size - 1], way) + max(0, way * (to.needle.heading - from.needle.heading))
}

pub fn Attempt.new(pins: [Vector], borrowed_area: Int? = none) -> Attempt {
  claim result.is_resting() and result.rotation() == 0 and result.blot.area == 0
  claim identical(result.pins, pins) and result.flicks.is_empty()
  claim result.borrowed_area == borrowed_area

  Attempt { pins, route: [Step { needle: start, time: 0.0 }], blot: Blot(), borrowed_area }
}

// Plays the flicks one after another, each until the needle rests.
pub fn Attempt.replay(pins: [Vector], flicks: [Flick], borrowed_area: Int? = none) -> Attempt {
  claim result.is_resting() and identical(result.pins, pins)
  claim result.borrowed_area == borrowed_area

  // It leaves out only the flicks that come after the turn is complete.
  claim result.flicks.is_prefix_of(flicks)
  claim result.flicks == flicks or result.is_complete()
  claim (result.flicks == flicks) == is_playable(pins, flicks)

  var attempt = Attempt(pins, borrowed_area: borrowed_area)
  for at, tap in flicks {
    invariant attempt.is_resting() and identical(attempt.pins, pins)
    invariant attempt.flicks.size == at or attempt.is_complete()

    attempt = attempt.after(tap)
  }

  attempt
}

// Someone else's turn, for the player to work on.
pub fn Attempt.borrow(pins: [Vector], flicks: [Flick]) -> Attempt {
  claim result.is_resting() and identical(result.pins, pins)
  claim if is_playable(pins, flicks) { result.flicks == flicks }
  claim result.borrowed_area == result.blot.area

  var turn = Attempt.replay(pins, flicks)
  turn.borrowed_area = turn.blot.area
  turn
}

// Returns none if the flicks stop short of a complete turn, or go on after it.
pub fn Attempt.replay_whole(pins: [Vector], flicks: [Flick]) -> Attempt? {
  claim (result is not none) == is_whole_turn(pins, flicks)
  claim if result is some(turn) {
    turn.is_complete() and identical(turn.pins, pins) and turn.flicks == flicks
  }

  played = Attempt.replay(pins, flicks)
  if played.is_complete() and played.flicks == flicks { played } else { none }
}

// How things would stand once this flick had run its course.
pub fn Attempt.after(take self, tap: Flick) -> Attempt {
  claim result.is_resting() and identical(result.pins, old @pins)
  claim result.borrowed_area == old @borrowed_area
  claim result.flicks == if old @can_flick() { old @flicks + [tap] } else { old @flicks }

  _ = @flick(tap)
  @settle()
  self
}

pub fn Attempt.needle(self) -> Needle { @route[@reached].needle }
pub fn Attempt.is_resting(self) -> Bool { @reached == @route.size - 1 }

// Whether the needle has been caught in this flick. A replayed one may still be on its way there.
pub fn Attempt.was_caught(self, at: Int) -> Bool {
  @launches.get(at) is some(launch)
    and launch.is_caught
    and (@is_resting() or at < @flicks.size - 1)
}

// The net rotation, which is positive if it's clockwise.
pub fn Attempt.rotation(self) -> Int { @clockwise - @counterclockwise }

pub fn Attempt.is_complete(self) -> Bool {
  spec turned = (@route[@route.size - 1].needle.heading - @route[0].needle.heading).abs()
  claim result == (@reached == @route.size - 1 and 180_000 <= turned < 190_000)

  // Rocking to and fro earns nothing, since all of it has to be made up on top of the half turn.
  claim if result {
    max(@clockwise, @counterclockwise) >= 180_000 + min(@clockwise, @counterclockwise)
  }

  @is_resting() and half_turn <= @rotation().abs() < too_far
}

pub fn Attempt.can_flick(self) -> Bool { @is_resting() and not @is_complete() }

// A borrowed turn counts for the player only when it's smaller than the turn that was borrowed.
pub fn Attempt.counts_for_player(self) -> Bool {
  if @borrowed_area is some(area) { @blot.area < area } else { true }
}

// Returns false if the needle is still moving, or the turn is over.
pub fn Attempt.flick(edit self, tap: Flick) -> Bool {
  claim result == (old @is_resting() and not old @is_complete())
  claim if result { @flicks == old @flicks + [tap] } else { identical(self, old self) }
  claim identical(@blot, old @blot) and @needle() == old @needle()

  // The route so far is kept, and the glide is added to its end.
  claim if result {
    identical(@route, old @route + until_caught(glide.path(old @needle(), tap, @pins), tap))
  }

  claim @reached == old @reached and identical(@pins, old @pins)
  claim if result { @seconds_gliding == 0.0 }

  if not @can_flick() { return false }
  proof score_is_area_swept(self)
  whole = glide.path(@needle(), tap, @pins)
  count = min(tap.caught_after else whole.size, whole.size)
  @launches.push(Launch {
    area: @blot.area,
    rotation: @rotation(),
    reached: @reached,
    is_blocked: glide.is_blocked(@needle(), tap, whole),
    is_caught: count < whole.size,
  })

  @route.extend(whole[..count])
  @flicks.push(tap)
  @seconds_gliding = 0.0
  true
}

// Stops the needle dead. The catch goes into its flick, so that playing the flicks again gives this
// same turn. Returns false if the needle is at rest.
pub fn Attempt.catch_needle(edit self) -> Bool {
  claim result == not old @is_resting()
  claim result or identical(self, old self)

  // It rests just where it was, with the ink and the rotation that it had.
  claim @is_resting() and @needle() == old @needle() and identical(@blot, old @blot)
  claim identical(@route, old @route[..=@reached]) and identical(@pins, old @pins)
  claim @clockwise == old @clockwise and @counterclockwise == old @counterclockwise

  // The last flick gains a catch, and no flick changes in any other way or becomes blocked.
  claim @flicks.size == old @flicks.size and (if result { @was_caught(@flicks.size - 1) })
  claim every i, tap in old @flicks {
    @launches[i].is_blocked == (old @launches)[i].is_blocked
      and @flicks[i] == Flick { ..tap, caught_after: @flicks[i].caught_after }
      and (i == @flicks.size - 1 or @flicks[i] == tap)
  }

  if @is_resting() { return false }
  last = @flicks.size - 1
  @flicks[last].caught_after = @reached - @launches[last].reached
  @launches[last].is_caught = true
  @route.truncate(@reached + 1)
  true
}

// Lets time pass. Returns the hardest knock against a pin in that time, or 0.
pub fn Attempt.advance(edit self, seconds: F64) -> F64 {
  claim identical(@route, old @route) and @reached >= old @reached
  claim @blot.area >= old @blot.area

  // It takes every step that has come due, and no other.
  claim identical(@seconds_gliding, old @seconds_gliding + seconds)
  claim every i in old @reached..@reached { @route[i + 1].time <= @seconds_gliding }
  claim @is_resting() or not (@route[@reached + 1].time <= @seconds_gliding)

  @seconds_gliding += seconds
  var knock = 0.0
  while not @is_resting() and @route[@reached + 1].time <= @seconds_gliding {
    @take_step()
    knock = max(knock, @route[@reached].knock)
  }

  knock
}

// Goes straight to the end of the glide.
pub fn Attempt.settle(edit self) {
  claim @is_resting() and identical(@route, old @route)

  while not @is_resting() { @take_step() }
}

fn Attempt.take_step(edit self) {
  require not @is_resting()
  claim identical(@route, old @route) and @reached == old @reached + 1
  claim @blot.area >= old @blot.area

  (from, to) = (@needle(), @route[@reached + 1].needle)
  sweep.stain(edit @blot, from, to)
  @clockwise += max(0, to.heading - from.heading)
  @counterclockwise += max(0, from.heading - to.heading)
  @reached += 1
}

// There's no cheap way round. A complete turn has faced every way between forward and backward, to
// within 3°, and left ink under the whole needle there.
pub proof fn skips_no_heading(turn: Attempt, heading: Int) {
  require turn.is_complete() and 0 <= heading <= 180_000
  claim any i in 0..turn.reached {
    (turn.route[i].needle.heading.abs() - heading).abs() <= 3_000
      and sweep.covers(turn.blot, turn.route[i].needle, turn.route[i + 1].needle)
  }

  comes_near(turn, heading, turn.reached)
}

proof fn comes_near(turn: Attempt, heading: Int, until: Int) {
  require 0 < until <= turn.reached and 0 <= heading <= turn.route[until].needle.heading.abs()
  claim any i in 0..until {
    (turn.route[i].needle.heading.abs() - heading).abs() <= 3_000
  }

  if until > 1 and heading <= turn.route[until - 1].needle.heading.abs() {
    comes_near(turn, heading, until - 1)
  }
}

// Two attempts with the same pins and flicks end alike, however they got there. So live play at any
// frame rate, a forecast and a replay all give the same blot and the same figures.
pub proof fn same_flicks_end_alike(one: Attempt, other: Attempt) {
  require identical(one.pins, other.pins) and one.flicks == other.flicks
  require one.is_resting() and other.is_resting()
  claim identical(one.route, other.route) and identical(one.blot, other.blot)
  claim one.clockwise == other.clockwise and one.counterclockwise == other.counterclockwise
  claim one.is_complete() == other.is_complete()

  blot.same_cells_are_one_blot(one.blot, other.blot)
}

// Replaying an attempt's flicks gives that attempt again.
pub proof fn replay_is_faithful(played: Attempt) {
  require played.is_resting() and Attempt.replay(played.pins, played.flicks) returns _

  spec again = Attempt.replay(played.pins, played.flicks)
  claim again.flicks == played.flicks and identical(again.route, played.route)
  claim identical(again.blot, played.blot) and again.is_complete() == played.is_complete()

  same_flicks_end_alike(again, played)
}

// The route as it was defined before there was catching, with every glide whole.
spec fn route_left_alone(pins: [Vector], flicks: [Flick]) -> [Step] {
  claim result.size > 0

  tap = flicks.last() else return [Step { needle: start, time: 0.0 }]
  before = route_left_alone(pins, flicks[..flicks.size - 1])
  before + glide.path(before[before.size - 1].needle, tap, pins)
}

// Catching takes nothing from a turn in which nothing is caught. Its ink and its rotation follow
// from its route.
pub proof fn uncaught_glides_are_whole(pins: [Vector], flicks: [Flick]) {
  require flicks.all(tap => tap.caught_after is none)
  claim identical(route_of(pins, flicks), route_left_alone(pins, flicks))

  if flicks.size > 0 { uncaught_glides_are_whole(pins, flicks[..flicks.size - 1]) }
}

// The score depends on nothing but the route.
pub proof fn score_is_area_swept(played: Attempt) {
  claim if played.is_resting() { played.blot.area == area_swept(played.route) }

  if not played.is_resting() { return }
  prove identical(played.route[..=played.reached], played.route)
}

pub proof fn no_flicks_stain_nothing(pins: [Vector]) { claim area_after(pins, []) == 0 }

// Two replays of the same flicks stop at the same one.
pub proof fn replays_stop_alike(one: Attempt, other: Attempt, flicks: [Flick]) {
  require identical(one.pins, other.pins)
  require one.flicks.is_prefix_of(flicks) and (one.flicks == flicks or one.is_complete())
  require other.flicks.is_prefix_of(flicks) and (other.flicks == flicks or other.is_complete())
  claim one.flicks == other.flicks
}
