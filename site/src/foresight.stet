// Forecasts the whole turn that a change would give. That can take longer than a frame, or a second
// for a long turn, so it's done in a worker while the player goes on aiming.
import worker
import ./game
import ./hand
import ./reworking
import ./rules/flick { Flick }
import ./rules/prospect { Prospect }
import ./rules/rework

// A forecast that's behind the aim stays up this long, so that it doesn't flicker during a pull.
const patience = 300ms

// The flicks that the turn would have, while the player aims at a chosen one.
live wanted: List<Flick>? = if reworking.choice is some(choice) and hand.is_aiming {
  rework.changed(game.current.flicks, choice.at, choice.change(hand.aim))
} else {
  none
}

var latest: Prospect? = none

pub live whole_turn: Prospect? = if @wanted is none { none } else { @latest }

task keep_up {
  run while @wanted is not none

  @latest = none
  while @wanted is some(flicks) {
    await race(() => await work_out(flicks), () => await lose_patience(flicks))
    await until @wanted != flicks or @latest is none
  }
}

fn work_out(flicks: List<Flick>) {
  pins = game.sheet.pins()
  found = await worker.run(() => prospect.of(pins, flicks))

  // If the worker's script can't be loaded, a slow forecast is better than none.
  @latest = found else prospect.of(pins, flicks)
}

// Slow work is dropped as soon as the aim has moved on. Quick work never is, or a steady pull would
// get no forecast at all.
fn lose_patience(flicks: List<Flick>) {
  await sleep(patience)
  @latest = none
  await until @wanted != flicks
}
