// What a list of flicks would come to, with just what a forecast shows of it.
import ./attempt { Attempt }
import ./flick { Flick }
import ./outline
import ./rework { Change }
import ./vector { Vector }

// `edge` is the blot's outline, and `dropped` counts the flicks after the turn is complete.
pub data Prospect { edge: Text, area: Int, rotation: Int, is_complete: Bool, dropped: Int }

pub fn of(pins: [Vector], flicks: [Flick]) -> Prospect {
  turn = Attempt.replay(pins, flicks)
  Prospect {
    edge: outline.of(turn.blot),
    area: turn.blot.area,
    rotation: turn.rotation(),
    is_complete: turn.is_complete(),
    dropped: flicks.size - turn.flicks.size,
  }
}

// The forecast of a change is what making that change gives.
pub proof fn is_what_the_change_gives(turn: Attempt, at: Int, change: Change) {
  require 0 <= at < turn.flicks.size and rework.apply(turn, at, change) returns _
  require of(turn.pins, rework.changed(turn.flicks, at, change)) returns _

  spec foreseen = of(turn.pins, rework.changed(turn.flicks, at, change))
  spec made = rework.apply(turn, at, change)
  claim foreseen.area == made.turn.blot.area and foreseen.rotation == made.turn.rotation()
  claim foreseen.is_complete == made.turn.is_complete() and foreseen.dropped == made.dropped
  claim foreseen.edge == outline.of(made.turn.blot)

  spec flicks = rework.changed(turn.flicks, at, change)
  attempt.replays_stop_alike(Attempt.replay(turn.pins, flicks), made.turn, flicks)
  attempt.same_flicks_end_alike(Attempt.replay(turn.pins, flicks), made.turn)
}
