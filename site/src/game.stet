// The sheet that's on the desk, and the player's attempt at it.
import ./frames
import ./rules/attempt { Attempt }
import ./rules/flick { Flick }
import ./rules/rework { Change }
import ./rules/sheets { Sheet }
import ./rules/work { Move, Work }
import ./saving
import ./sound

// A flick that's being reworked, and the attempt as it stood just before that flick.
pub data Choice { at: Int, tap: Flick, before: Attempt }

pub var sheet = Sheet.first
var work = saving.reopen(Sheet.first)
pub var choice: Choice? = none

// The other sheets wait here as they were left.
var put_aside = Map<Sheet, Work>()

pub live current = @work.attempt
pub live dropped = @work.dropped
pub live can_undo = @work.history.can_undo()
pub live can_redo = @work.history.can_redo()
pub live is_clean = @work.is_clean()
pub live best = saving.bests.on(@sheet)

// The attempt whose needle the player aims at.
pub live at_hand: Attempt = if @choice is some(choice) { choice.before } else { @current }

// Neither Undo nor a change of sheets may leave an attempt among another sheet's pins.
tested claim @current.pins == @sheet.pins()

// Nor may a choice outlast the turn that it was made in.
tested claim if @choice is some(choice) {
  @current.is_resting() and @current.flicks[..=choice.at] == choice.before.flicks + [choice.tap]
}

// Every move comes through here, so none goes unsaved or leaves a flick chosen.
pub fn make(move: Move) {
  if not @work.make(move) { return }
  call_off()
  if move.is_play() {
    if not @current.is_complete() { sound.tap() }
    finish_if_complete()
  }

  saving.save_turn(@sheet, @current)
}

pub fn choose_flick(at: Int) {
  @choice = Choice { at, tap: @current.flicks[at], before: rework.before(@current, at) }
}

pub fn call_off() { @choice = none }

pub fn change_chosen(change: Change) {
  if @choice is some(choice) { make(:change(choice.at, change)) }
}

pub fn choose_sheet(chosen: Sheet) {
  call_off()
  @put_aside[@sheet] = @work
  @sheet = chosen
  if @put_aside.swap_remove(chosen) is some(left) {
    @work = left
  } else {
    @work = saving.reopen(chosen)
    finish_if_complete()
  }
}

task finish_on_opening { finish_if_complete() }

task glide {
  run while not @current.is_resting()

  var last_frame = await Window.next_frame()
  loop {
    (now, seconds) = await frames.next(last_frame)
    last_frame = now
    sound.knock(@work.advance(seconds))
    finish_if_complete()
  }
}

// A turn may be completed by a move, by the end of a glide, or by reopening it after the page was
// closed in its last glide. It's finished here in each case.
fn finish_if_complete() {
  if not @current.is_complete() { return }
  saving.hand_in(@sheet, @current)
  sound.chime()
}
