// The flick that's chosen to be reworked. All that's set for it is in its Choice, and ends with it.
import ./rules/attempt { Attempt }
import ./rules/flick { Flick }
import ./rules/rework { Change }

pub data Choice {
  // Where the flick is in the turn, and what it is there.
  at: Int,
  original: Flick,
  // The attempt as it stood just before that flick.
  before: Attempt,
  // What the sliders are set to. It begins as the original, so Replace alone keeps a catch.
  dialed: Flick,
  is_inserting: Bool = false,
}

pub var choice: Choice? = none

pub fn choose(turn: Attempt, at: Int) {
  original = turn.flicks[at]
  @choice = Choice { at, original, before: rework.before(turn, at), dialed: original }
}

// The turn stays as it is, and the sliders go back to what they showed before the choice.
pub fn call_off() { @choice = none }

pub fn set_dialed(tap: Flick) {
  if edit @choice is some(choice) { choice.dialed = tap }
}

pub fn set_inserting(is_inserting: Bool) {
  if edit @choice is some(choice) { choice.is_inserting = is_inserting }
}

// What making this flick would do to the turn. One that's inserted is new, and so has no catch.
pub fn Choice.change(self, aim: Flick) -> Change {
  if @is_inserting { :insert(aim.uncaught()) } else { :replace(aim) }
}
