// The sheet that's on the desk, and the player's attempt at it.
import storage
import extra/undo { History }
import ./frames
import ./rules/attempt { Attempt }
import ./rules/flick { Flick }
import ./rules/score { Bests }
import ./rules/sheets { Sheet }
import ./sound

// Each step back keeps a whole sheet of cells.
const most_undos = 100

data Work { attempt: Attempt, history: History<Attempt> }

// Returns false if the flick is refused, and then there's no step to undo.
fn Work.flick(edit self, tap: Flick) -> Bool {
  if not @attempt.can_flick() { return false }
  @history.record(@attempt)
  @attempt.flick(tap)
}

fn Work.take_back(edit self) -> Bool { @history.undo(edit @attempt) }

fn Work.bring_back(edit self) -> Bool { @history.redo(edit @attempt) }

fn Work.start_over(edit self) {
  @history.record(@attempt)
  @attempt = Attempt(@attempt.pins)
}

// The flicks of each sheet's unfinished turn, by the sheet's name. A failure to save them isn't
// announced, since the notice would come back at every flick.
live unfinished = storage.slot("unfinished", Map<Text, List<Flick>>(), shows_notice: false)

pub var sheet = Sheet.first
var work = resumed(Sheet.first, @unfinished.value)
pub live current = @work.attempt

// Neither Undo nor a change of sheets may leave an attempt among another sheet's pins.
tested claim @current.pins == @sheet.pins()

// The other sheets wait here as they were left.
var put_aside = Map<Sheet, Work>()

live saved = storage.slot("bests", Bests(), from_text: Bests.read)
pub live bests = @saved.value
pub live best = @bests.on(@sheet)

pub live can_undo = @work.history.can_undo()
pub live can_redo = @work.history.can_redo()
pub live is_clean = @current.flicks.is_empty()

// Makes a sheet's saved flicks again. The last is left to glide, so that a turn which it completes
// is finished like any other.
fn resumed(on: Sheet, turns: Map<Text, List<Flick>>) -> Work {
  var so_far = Work { attempt: Attempt(on.pins()), history: History.new(max_steps: most_undos) }
  for tap in turns.get(on.name) else [] {
    so_far.attempt.settle()
    _ = so_far.flick(tap)
  }

  so_far
}

// Only a change is saved, so a tab that just looks at a sheet can't erase another tab's turn.
fn save_progress() {
  name = @sheet.name
  flicks = if @current.is_complete() { List<Flick>() } else { @current.flicks }
  @unfinished.change(it => it[name] = copy flicks)
}

pub fn choose(chosen: Sheet) {
  @put_aside[@sheet] = @work
  @work = @put_aside.swap_remove(chosen) else resumed(chosen, @unfinished.value)
  @sheet = chosen
}

pub fn flick(tap: Flick) {
  if not @work.flick(tap) { return }
  save_progress()
  sound.tap()
}

pub fn take_back() {
  if @work.take_back() { save_progress() }
}

pub fn bring_back() {
  if @work.bring_back() { save_progress() }
}

pub fn start_over() {
  if @is_clean { return }
  @work.start_over()
  save_progress()
}

task glide {
  run while not @current.is_resting()

  var last_frame = await Window.next_frame()
  loop {
    (now, seconds) = await frames.next(last_frame)
    last_frame = now
    sound.knock(@work.attempt.advance(seconds))
    if @current.is_complete() { finish(@sheet, @current) }
  }
}

fn finish(played: Sheet, turn: Attempt) {
  @saved.change(it => it.offer(played, turn))
  save_progress()
  sound.chime()
}
