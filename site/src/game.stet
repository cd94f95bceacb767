// The sheet that's on the desk, and the player's attempt at it.
import ./frames
import ./reworking
import ./rules/attempt { Attempt }
import ./rules/sheets { Sheet }
import ./rules/work { Move, Work }
import ./saving
import ./sound

pub var sheet = Sheet.first
var work = saving.reopen(Sheet.first)

// The other sheets wait here as they were left.
var put_aside = Map<Sheet, Work>()

pub live current = @work.attempt
pub live dropped = @work.dropped
pub live can_undo = @work.history.can_undo()
pub live can_redo = @work.history.can_redo()
pub live is_clean = @work.is_clean()
pub live best = saving.bests.on(@sheet)

// The attempt whose needle the player aims at.
pub live at_hand: Attempt = if reworking.choice is some(choice) { choice.before } else { @current }

// Neither Undo nor a change of sheets may leave an attempt among another sheet's pins.
tested claim @current.pins == @sheet.pins()

// Nor may a choice outlast the turn that it was made in.
tested claim if reworking.choice is some(choice) {
  @current.is_resting()
    and @current.flicks[..=choice.at] == choice.before.flicks + [choice.original]
}

// Every move comes through here, so none goes unsaved or leaves a flick chosen.
pub fn make(move: Move) {
  if not @work.make(move) { return }
  reworking.call_off()
  if move.is_play() {
    if not @current.is_complete() { sound.tap() }
    finish_if_complete()
  }

  saving.save_turn(@sheet, @current)
}

pub fn remove_chosen_flick() {
  if reworking.choice is some(choice) { make(:change(choice.at, :remove)) }
}

pub fn choose_sheet(chosen: Sheet) {
  reworking.call_off()
  @put_aside[@sheet] = @work
  @sheet = chosen
  if @put_aside.swap_remove(chosen) is some(left) {
    @work = left
  } else {
    @work = saving.reopen(chosen)
    finish_if_complete()
  }
}

task finish_on_opening { finish_if_complete() }

task glide {
  run while not @current.is_resting()

  var last_frame = await Window.next_frame()
  loop {
    (now, seconds) = await frames.next(last_frame)
    last_frame = now
    sound.knock(@work.advance(seconds))
    finish_if_complete()
  }
}

// A turn may be completed by a move, by the end of a glide, or by reopening it after the page was
// closed in its last glide. It's finished here in each case.
fn finish_if_complete() {
  if not @current.is_complete() { return }
  saving.hand_in(@sheet, @current)
  sound.chime()
}
