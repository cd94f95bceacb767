// Changes one flick of a turn, and makes the later ones again.
import ./attempt { Attempt }
import ./flick { Flick }

// A new flick is inserted before the chosen one.
pub type Change = replace(Flick) | insert(Flick) | remove

// The flicks to make, once the one at `at` has been changed.
pub fn changed(flicks: [Flick], at: Int, change: Change) -> List<Flick> {
  require 0 <= at < flicks.size
  claim result == match change {
    :replace(tap) => flicks[..at] + [tap] + flicks[at + 1..]
    :insert(tap) => flicks[..at] + [tap] + flicks[at..]
    :remove => flicks[..at] + flicks[at + 1..]
  }

  var list: List<Flick> = flicks
  match change {
    :replace(tap) => list[at] = tap
    :insert(tap) => list.insert(at, tap)
    :remove => _ = list.remove(at)
  }

  list
}

// The needle and the ink as they were just before a flick.
pub fn before(turn: Attempt, at: Int) -> Attempt {
  require 0 <= at < turn.flicks.size
  claim result.flicks == turn.flicks[..at] and identical(result.pins, turn.pins)
  claim result.can_flick() and result.borrowed_area == turn.borrowed_area

  Attempt.replay(turn.pins, turn.flicks[..at], borrowed_area: turn.borrowed_area)
}

// `dropped` counts the flicks that came after the turn was complete.
pub data Reworked { turn: Attempt, dropped: Int }

pub fn apply(turn: Attempt, at: Int, change: Change) -> Reworked {
  require 0 <= at < turn.flicks.size

  spec wanted = changed(turn.flicks, at, change)
  claim result.turn.is_resting() and identical(result.turn.pins, turn.pins)
  claim result.turn.borrowed_area == turn.borrowed_area
  claim result.turn.flicks.is_prefix_of(wanted)
  claim result.dropped == wanted.size - result.turn.flicks.size

  // Flicks are dropped only from a complete turn.
  claim result.dropped == 0 or result.turn.is_complete()

  // It's just what its own flicks give on a clean sheet.
  claim result.turn.blot.area == attempt.area_after(turn.pins, result.turn.flicks)
  claim result.turn.rotation() == attempt.rotation_after(turn.pins, result.turn.flicks)

  flicks = changed(turn.flicks, at, change)
  remade = Attempt.replay(turn.pins, flicks, borrowed_area: turn.borrowed_area)
  proof attempt.score_is_area_swept(remade)
  Reworked { turn: remade, dropped: flicks.size - remade.flicks.size }
}
