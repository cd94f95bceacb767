// The sheet that's on the desk, and the player's attempt at it.
import storage
import extra/undo { History }
import ./frames
import ./rules/attempt { Attempt }
import ./rules/flick { Flick }
import ./rules/score { Bests }
import ./rules/sheets { Sheet }
import ./sound

// Each step back keeps a whole sheet of cells.
const most_undos = 100

data Work { attempt: Attempt, history: History<Attempt> }

pub var sheet = Sheet.first
pub var current = Attempt(Sheet.first.pins())
var history = History<Attempt>.new(max_steps: most_undos)

// Neither Undo nor a change of sheets may leave an attempt among another sheet's pins.
tested claim @current.pins == @sheet.pins()

// The other sheets wait here as they were left.
var put_aside = Map<Sheet, Work>()

live saved = storage.slot("bests", Bests(), from_text: Bests.read)
pub live bests = @saved.value
pub live best = @bests.on(@sheet)

pub live can_undo = @history.can_undo()
pub live is_clean = @current.flicks.is_empty()

pub fn choose(chosen: Sheet) {
  @put_aside[@sheet] = Work { attempt: @current, history: @history }
  work = @put_aside.swap_remove(chosen)
    else Work { attempt: Attempt(chosen.pins()), history: History.new(max_steps: most_undos) }
  @sheet = chosen
  @current = work.attempt
  @history = work.history
}

pub fn flick(tap: Flick) {
  if not @current.can_flick() { return }
  @history.record(@current)
  if @current.flick(tap) { sound.tap() }
}

pub fn take_back() { @history.undo(edit @current) }

pub fn start_over() {
  if @is_clean { return }
  @history.record(@current)
  @current = Attempt(@sheet.pins())
}

task glide {
  run while not @current.is_resting()

  var last_frame = await Window.next_frame()
  loop {
    (now, seconds) = await frames.next(last_frame)
    last_frame = now
    sound.knock(@current.advance(seconds))
    if @current.is_complete() { finish(@sheet, @current) }
  }
}

fn finish(played: Sheet, turn: Attempt) {
  @saved.change(it => it.offer(played, turn))
  sound.chime()
}
