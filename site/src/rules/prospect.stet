// What a list of flicks would come to, with just what a forecast shows of it.
import ./attempt { Attempt }
import ./flick { Flick }
import ./needle { Needle }
import ./outline
import ./rework { Change }
import ./vector { Vector }

// `edge` is the blot's outline, `is_blocked` is about the last flick that's made, and `dropped`
// counts the flicks after the turn is complete.
pub data Prospect {
  edge: Text,
  area: Int,
  rotation: Int,
  needle: Needle,
  is_complete: Bool,
  is_blocked: Bool,
  dropped: Int,
}

// What the flick that's being aimed would do.
pub data Forecast {
  // Whether it changes a chosen flick, rather than coming after the last.
  is_change: Bool,
  // How things would stand just after it.
  after_flick: Prospect,
  // How they'd stand after any later flicks too. This is none while it's being worked out.
  after_all: Prospect?,
}

pub fn Forecast.of_next_flick(after_flick: Prospect) -> Forecast {
  Forecast { is_change: false, after_flick, after_all: after_flick }
}

pub fn of(pins: [Vector], flicks: [Flick]) -> Prospect {
  turn = Attempt.replay(pins, flicks)
  of_attempt(turn, dropped: flicks.size - turn.flicks.size)
}

pub fn of_attempt(turn: Attempt, dropped: Int = 0) -> Prospect {
  Prospect {
    edge: outline.of(turn.blot),
    area: turn.blot.area,
    rotation: turn.rotation(),
    needle: turn.needle(),
    is_complete: turn.is_complete(),
    is_blocked: turn.launches.last()?.is_blocked else false,
    dropped,
  }
}

// The forecast of a change is what making that change gives.
pub proof fn is_what_the_change_gives(turn: Attempt, at: Int, change: Change) {
  require 0 <= at < turn.flicks.size and rework.apply(turn, at, change) returns _
  require of(turn.pins, rework.changed(turn.flicks, at, change)) returns _

  spec foreseen = of(turn.pins, rework.changed(turn.flicks, at, change))
  spec made = rework.apply(turn, at, change)
  claim foreseen.area == made.turn.blot.area and foreseen.rotation == made.turn.rotation()
  claim foreseen.is_complete == made.turn.is_complete() and foreseen.dropped == made.dropped
  claim foreseen.edge == outline.of(made.turn.blot)

  spec flicks = rework.changed(turn.flicks, at, change)
  attempt.replays_stop_alike(Attempt.replay(turn.pins, flicks), made.turn, flicks)
  attempt.same_flicks_end_alike(Attempt.replay(turn.pins, flicks), made.turn)
}
