// One try at turning the needle around, from a clean sheet to a finished blot.
import ./blot { Blot }
import ./flick { Flick }
import ./glide { Step }
import ./needle { Needle, degree }
import ./paper { Line }
import ./sweep
import ./vector { Vector }

// specs/ defines the terms in the claims here, such as `route_of`, and proofs/ has the lemmas.
part specs/attempt, proofs/attempt

pub const half_turn = 180 * degree

// Nobody could stop on 180° exactly. A needle that's this far past it no longer faces backward.
pub const too_far = 190 * degree

const start = Needle.at(paper.middle, 0) else panic("the paper is too small for the needle")

// The score, the rotation and the place in the route as a flick was made, and whether it's blocked.
// `ends_in_catch` says that a catch cuts its glide short, even if the needle hasn't got there yet.
pub data Launch { area: Int, rotation: Int, reached: Int, is_blocked: Bool, ends_in_catch: Bool }

// The route is every position that the needle has taken, and after `reached`, those that it has
// yet to take. Frames only decide when it gets to each, so they can't change what's stained.
pub type Attempt {
  pub readonly pins: List<Vector>,
  pub readonly flicks: List<Flick> = [],
  pub readonly launches: List<Launch> = [],
  pub readonly route: List<Step>,
  pub readonly reached: Int = 0,
  pub readonly blot: Blot,
  pub readonly clockwise: Int = 0,
  pub readonly counterclockwise: Int = 0,
  // If it began as someone else's turn, this is what that turn stained.
  pub readonly borrowed_area: Int? = none,
  seconds_gliding: F64 = 0.0,
}
  claim 0 <= @reached < @route.size
  // The pins and the flicks settle the route, and no flick came after the turn was over.
  claim identical(@route, route_of(@pins, @flicks))
  claim is_playable(@pins, @flicks)
  // The needle begins pointing right, and never jumps.
  claim @route[0].needle.heading == 0
  claim every i in 0..@route.size - 1 { glide.is_short(@route[i].needle, @route[i + 1].needle) }
  // Ink covers the whole sweep of every move so far.
  claim every i in 0..@reached { sweep.covers(@blot, @route[i].needle, @route[i + 1].needle) }
  // A cell has ink on it exactly when one of those moves crossed it.
  claim every column: Line, row: Line {
    @blot.has(column, row) == is_swept(@route[..=@reached], column, row)
  }
  // One way less the other is exactly how far the needle has turned from where it began.
  claim @clockwise - @counterclockwise == @route[@reached].needle.heading - @route[0].needle.heading
  claim @clockwise >= 0 and @counterclockwise >= 0
  // Each total has just the moves that went its way, so the two can't grow alike.
  claim @clockwise == turning(@route[..=@reached], 1)
  claim @counterclockwise == turning(@route[..=@reached], -1)
  // Each flick was made with the score and the rotation that the flicks before it leave.
  claim @launches.size == @flicks.size
  claim every i, launch in @launches {
    launch.area == area_after(@pins, @flicks[..i])
      and launch.rotation == rotation_after(@pins, @flicks[..i])
  }
  // Each glide began where the earlier ones ended, and is marked if a catch cuts it short.
  claim every i, launch in @launches {
    launch.reached == route_of(@pins, @flicks[..i]).size - 1
      and launch.ends_in_catch == is_cut_short(@pins, @flicks[..i], @flicks[i])
  }
  claim if @launches.last() is some(launch) { launch.reached <= @reached }
  // A needle at rest, whether or not it was caught, doesn't move or stain until it's flicked.
  claim every method except [flick] {
    if old @is_resting() {
      @is_resting() and @needle() == old @needle() and identical(@blot, old @blot)
    }
  }
  // Time passing changes nothing but how far along its route the needle is.
  claim every method except [flick, catch_needle] {
    identical(@pins, old @pins) and @flicks == old @flicks and identical(@route, old @route)
  }
  // Playing on never makes a borrowed turn the player's own.
  claim every method { @borrowed_area == old @borrowed_area }

pub fn Attempt.new(pins: [Vector], borrowed_area: Int? = none) -> Attempt {
  claim result.is_resting() and result.rotation() == 0 and result.blot.area == 0
  claim identical(result.pins, pins) and result.flicks.is_empty()
  claim result.borrowed_area == borrowed_area

  Attempt { pins, route: [Step { needle: start, time: 0.0 }], blot: Blot(), borrowed_area }
}

// Plays the flicks one after another, each until the needle rests.
pub fn Attempt.replay(pins: [Vector], flicks: [Flick], borrowed_area: Int? = none) -> Attempt {
  claim result.is_resting() and identical(result.pins, pins)
  claim result.borrowed_area == borrowed_area

  // It leaves out only the flicks that come after the turn is complete.
  claim result.flicks.is_prefix_of(flicks)
  claim result.flicks == flicks or result.is_complete()
  claim (result.flicks == flicks) == is_playable(pins, flicks)

  var attempt = Attempt(pins, borrowed_area: borrowed_area)
  for at, tap in flicks {
    invariant attempt.is_resting() and identical(attempt.pins, pins)
    invariant attempt.flicks.size == at or attempt.is_complete()

    attempt = attempt.after(tap)
  }

  attempt
}

// Someone else's turn, for the player to work on.
pub fn Attempt.borrow(pins: [Vector], flicks: [Flick]) -> Attempt {
  claim result.is_resting() and identical(result.pins, pins)
  claim if is_playable(pins, flicks) { result.flicks == flicks }
  claim result.borrowed_area == result.blot.area

  var turn = Attempt.replay(pins, flicks)
  turn.borrowed_area = turn.blot.area
  turn
}

// Returns none if the flicks stop short of a complete turn, or go on after it.
pub fn Attempt.replay_whole(pins: [Vector], flicks: [Flick]) -> Attempt? {
  claim (result is not none) == is_whole_turn(pins, flicks)
  claim if result is some(turn) {
    turn.is_complete() and identical(turn.pins, pins) and turn.flicks == flicks
  }

  played = Attempt.replay(pins, flicks)
  if played.is_complete() and played.flicks == flicks { played } else { none }
}

// How things would stand once this flick had run its course.
pub fn Attempt.after(take self, tap: Flick) -> Attempt {
  claim result.is_resting() and identical(result.pins, old @pins)
  claim result.borrowed_area == old @borrowed_area
  claim result.flicks == if old @can_flick() { old @flicks + [tap] } else { old @flicks }

  _ = @flick(tap)
  @settle()
  self
}

pub fn Attempt.needle(self) -> Needle { @route[@reached].needle }
pub fn Attempt.is_resting(self) -> Bool { @reached == @route.size - 1 }

// Whether the needle has been caught in this flick. A replayed one may still be on its way there.
pub fn Attempt.was_caught(self, at: Int) -> Bool {
  @launches.get(at) is some(launch)
    and launch.ends_in_catch
    and (@is_resting() or at < @flicks.size - 1)
}

// The net rotation, which is positive if it's clockwise.
pub fn Attempt.rotation(self) -> Int { @clockwise - @counterclockwise }

pub fn Attempt.is_complete(self) -> Bool {
  spec turned = (@route[@route.size - 1].needle.heading - @route[0].needle.heading).abs()
  claim result == (@reached == @route.size - 1 and 180_000 <= turned < 190_000)

  // Rocking to and fro earns nothing, since all of it has to be made up on top of the half turn.
  claim if result {
    max(@clockwise, @counterclockwise) >= 180_000 + min(@clockwise, @counterclockwise)
  }

  @is_resting() and half_turn <= @rotation().abs() < too_far
}

pub fn Attempt.can_flick(self) -> Bool { @is_resting() and not @is_complete() }

// A borrowed turn counts for the player only when it's smaller than the turn that was borrowed.
pub fn Attempt.counts_for_player(self) -> Bool {
  if @borrowed_area is some(area) { @blot.area < area } else { true }
}

// Returns false if the needle is still moving, or the turn is over.
pub fn Attempt.flick(edit self, tap: Flick) -> Bool {
  claim result == (old @is_resting() and not old @is_complete())
  claim if result { @flicks == old @flicks + [tap] } else { identical(self, old self) }
  claim identical(@blot, old @blot) and @needle() == old @needle()

  // The route so far is kept, and the glide is added to its end.
  claim if result {
    identical(@route, old @route + until_caught(glide.path(old @needle(), tap, @pins), tap))
  }

  claim @reached == old @reached and identical(@pins, old @pins)
  claim if result { @seconds_gliding == 0.0 }

  if not @can_flick() { return false }
  proof score_is_area_swept(self)
  whole = glide.path(@needle(), tap, @pins)
  count = min(tap.caught_after else whole.size, whole.size)
  @launches.push(Launch {
    area: @blot.area,
    rotation: @rotation(),
    reached: @reached,
    is_blocked: glide.is_blocked(@needle(), tap, whole),
    ends_in_catch: count < whole.size,
  })

  @route.extend(whole[..count])
  @flicks.push(tap)
  @seconds_gliding = 0.0
  true
}

// Stops the needle dead. The catch goes into its flick, so that playing the flicks again gives this
// same turn. Returns false if the needle is at rest.
pub fn Attempt.catch_needle(edit self) -> Bool {
  claim result == not old @is_resting()
  claim result or identical(self, old self)

  // It rests just where it was, with the ink and the rotation that it had.
  claim @is_resting() and @needle() == old @needle() and identical(@blot, old @blot)
  claim identical(@route, old @route[..=@reached]) and identical(@pins, old @pins)
  claim @clockwise == old @clockwise and @counterclockwise == old @counterclockwise

  // The last flick gains a catch, and no flick changes in any other way or becomes blocked.
  claim @flicks.size == old @flicks.size and (if result { @was_caught(@flicks.size - 1) })
  claim every i, tap in old @flicks {
    @launches[i].is_blocked == (old @launches)[i].is_blocked
      and @flicks[i] == Flick { ..tap, caught_after: @flicks[i].caught_after }
      and (i == @flicks.size - 1 or @flicks[i] == tap)
  }

  if @is_resting() { return false }
  last = @flicks.size - 1
  @flicks[last].caught_after = @reached - @launches[last].reached
  @launches[last].ends_in_catch = true
  @route.truncate(@reached + 1)
  true
}

// Lets time pass. Returns the hardest knock against a pin in that time, or 0.
pub fn Attempt.advance(edit self, seconds: F64) -> F64 {
  claim identical(@route, old @route) and @reached >= old @reached
  claim @blot.area >= old @blot.area

  // It takes every step that has come due, and no other.
  claim identical(@seconds_gliding, old @seconds_gliding + seconds)
  claim every i in old @reached..@reached { @route[i + 1].time <= @seconds_gliding }
  claim @is_resting() or not (@route[@reached + 1].time <= @seconds_gliding)

  @seconds_gliding += seconds
  var knock = 0.0
  while not @is_resting() and @route[@reached + 1].time <= @seconds_gliding {
    @take_step()
    knock = max(knock, @route[@reached].knock)
  }

  knock
}

// Goes straight to the end of the glide.
pub fn Attempt.settle(edit self) {
  claim @is_resting() and identical(@route, old @route)

  while not @is_resting() { @take_step() }
}

fn Attempt.take_step(edit self) {
  require not @is_resting()
  claim identical(@route, old @route) and @reached == old @reached + 1
  claim @blot.area >= old @blot.area

  (from, to) = (@needle(), @route[@reached + 1].needle)
  sweep.stain(edit @blot, from, to)
  @clockwise += max(0, to.heading - from.heading)
  @counterclockwise += max(0, from.heading - to.heading)
  @reached += 1
}
