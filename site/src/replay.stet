// Plays a finished turn back on the paper. The player's own attempt waits, untouched.
import ./frames
import ./game
import ./reworking
import ./rules/attempt { Attempt }
import ./rules/flick { Flick }
import ./sound

// How long each flick's arrow is shown before the flick is made.
const pause = 600ms

pub table Maker | title: Str {
  player        | "Your best turn"
  friend        | "A friend's turn"
  computer      | "The computer's turn"
}

pub data Replay { maker: Maker, flicks: List<Flick>, attempt: Attempt }

pub var playing: Replay? = none

pub live is_on = @playing is not none

// The attempt that's on the paper.
pub live shown: Attempt = if @playing is some(replay) { replay.attempt } else { game.at_hand }

// The flick that's about to be made.
pub live upcoming: Flick? = if @playing is some(replay) and replay.attempt.is_resting() {
  replay.flicks.get(replay.attempt.flicks.size)
} else {
  none
}

pub action play(maker: Maker, flicks: List<Flick>) {
  restart if running

  reworking.call_off()
  @playing = Replay { maker, flicks, attempt: Attempt(game.sheet.pins()) }
  Window.scroll_into_view("paper")
  for tap in flicks {
    await sleep(pause)
    if edit @playing is some(replay) { _ = replay.attempt.flick(tap) }
    sound.tap()
    await glide()
  }
}

fn glide() {
  var last_frame = await Window.next_frame()
  while not @shown.is_resting() {
    (now, seconds) = await frames.next(last_frame)
    last_frame = now
    if edit @playing is some(replay) { sound.knock(replay.attempt.advance(seconds)) }
  }
}

pub fn stop() {
  play.stop()
  @playing = none
}

pub fn work_on(maker: Maker, flicks: List<Flick>) {
  stop()
  game.make(:work_on(flicks, is_borrowed: maker != :player))
  Window.scroll_into_view("paper")
}

// This takes the place of the sliders during a replay.
pub view Banner(watched: Replay) {
  <section class="notice" aria-label="Replay">
    <h2>{watched.maker.title}</h2>
    <p id="replay-progress">
      "Flick {max(1, watched.attempt.flicks.size)} of {watched.flicks.size}. Your own sheet is as you left it."
    </p>
    <footer>
      <button class="primary" on.click={stop()}>"My turn"</button>
      <button on.click={play(watched.maker, watched.flicks)}>"Watch again"</button>
      <button on.click={work_on(watched.maker, watched.flicks)}>"Work on this"</button>
    </footer>
  </section>
}
