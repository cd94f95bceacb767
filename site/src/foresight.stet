// Forecasts the flick that's being aimed. For a change, the later flicks have to be made again too.
// That can take a second in a long turn, so it's done in a worker while the player goes on aiming.
import worker
import ./game
import ./hand
import ./reworking
import ./rules/flick { Flick }
import ./rules/prospect { Forecast, Prospect }
import ./rules/rework

// A forecast that's behind the aim stays up this long, so that it doesn't flicker during a pull.
const patience = 300ms

// The flicks that the turn would have, while the player aims at a chosen one.
live wanted: List<Flick>? = if reworking.choice is some(choice) and hand.is_aiming {
  rework.changed(game.current.flicks, choice.at, choice.change(hand.aim))
} else {
  none
}

// The worker's latest answer, which may be for an earlier aim.
var latest: Prospect? = none

live after_flick = prospect.of_attempt(game.at_hand.after(hand.aim))

pub live forecast: Forecast? = if not hand.is_aiming {
  none
} else if reworking.choice is none {
  Forecast.of_next_flick(@after_flick)
} else {
  Forecast { is_change: true, after_flick: @after_flick, after_all: @latest }
}

task keep_up {
  run while @wanted is not none

  @latest = none
  while @wanted is some(flicks) {
    await race(() => await work_out(flicks), () => await lose_patience(flicks))
    await until @wanted != flicks or @latest is none
  }
}

fn work_out(flicks: List<Flick>) {
  pins = game.sheet.pins()
  found = await worker.run(() => prospect.of(pins, flicks))

  // If the worker's script can't be loaded, a slow forecast is better than none.
  @latest = found else prospect.of(pins, flicks)
}

// Slow work is dropped as soon as the aim has moved on. Quick work never is, or a steady pull would
// get no forecast at all.
fn lose_patience(flicks: List<Flick>) {
  await sleep(patience)
  @latest = none
  await until @wanted != flicks
}
