// What a list of flicks would come to, with just what a forecast shows of it.
import ./attempt { Attempt }
import ./flick { Flick }
import ./outline
import ./vector { Vector }

// `edge` is the blot's outline, and `dropped` counts the flicks after the turn is complete.
pub data Prospect { edge: Text, area: Int, rotation: Int, is_complete: Bool, dropped: Int }

pub fn of(pins: [Vector], flicks: [Flick]) -> Prospect {
  turn = Attempt.replay(pins, flicks)
  Prospect {
    edge: outline.of(turn.blot),
    area: turn.blot.area,
    rotation: turn.rotation(),
    is_complete: turn.is_complete(),
    dropped: flicks.size - turn.flicks.size,
  }
}
