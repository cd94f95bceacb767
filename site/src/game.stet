// The sheet that's on the desk, and the player's attempt at it.
import json { Json }
import storage
import extra/undo { History }
import ./frames
import ./rules/attempt { Attempt }
import ./rules/flick { Flick }
import ./rules/rework { Change }
import ./rules/score { Bests }
import ./rules/sheets { Sheet }
import ./rules/vector { Vector }
import ./sound

// Each step back keeps a whole sheet of cells.
const most_undos = 100

// A flick that's being reworked, and the attempt as it stood just before that flick.
pub data Choice { at: Int, tap: Flick, before: Attempt }

// `dropped` counts the flicks that the latest step dropped.
data Work { attempt: Attempt, history: History<Attempt>, choice: Choice? = none, dropped: Int = 0 }

// Makes saved flicks again, each as a step of Undo.
fn Work.reopen(pins: [Vector], flicks: [Flick], borrowed_area: Int?) -> Work {
  // It's the turn that was saved, and there's no glide left in it for a press to catch.
  claim if attempt.is_playable(pins, flicks) { result.attempt.flicks == flicks }
  claim identical(result.attempt.pins, pins) and result.attempt.borrowed_area == borrowed_area
  claim result.attempt.is_resting()

  var so_far = Work {
    attempt: Attempt(pins, borrowed_area: borrowed_area),
    history: History.new(max_steps: most_undos),
  }

  for at, tap in flicks {
    invariant identical(so_far.attempt.pins, pins)
    invariant if attempt.is_playable(pins, flicks) { so_far.attempt.flicks == flicks[..at] }

    _ = so_far.flick(tap)
    so_far.attempt.settle()
  }

  so_far
}

// Returns false if the flick is refused, and then there's no step to undo.
fn Work.flick(edit self, tap: Flick) -> Bool {
  if not @attempt.can_flick() { return false }
  @history.record(@attempt)
  @attempt.flick(tap)
}

fn Work.take_back(edit self) -> Bool {
  if not @history.undo(edit @attempt) { return false }
  (@choice, @dropped) = (none, 0)
  true
}

fn Work.bring_back(edit self) -> Bool {
  if not @history.redo(edit @attempt) { return false }
  (@choice, @dropped) = (none, 0)
  true
}

// Puts another attempt on the sheet, as one step of Undo.
fn Work.put(edit self, take next: Attempt, dropped: Int = 0) {
  @history.record(replace(edit @attempt, next))
  (@choice, @dropped) = (none, dropped)
}

// The flicks of each sheet's unfinished turn, by the sheet's name.
live unfinished = storage.slot("unfinished", Map<Text, List<Flick>>(), shows_notice: false)

// `area` is that of the turn that was borrowed, and `flicks` are what the player has made of it.
data Loan { area: Int, flicks: List<Flick> }
Loan is Json

// A borrowed turn is kept here, even when it's complete, and never among the unfinished. So neither
// a failed save nor an older version of the page can take it for the player's own.
live loans = storage.slot("borrowed", Map<Text, Loan>(), shows_notice: false)

// The page warns of this itself, since a slot's notice would cover the paper at every flick. A slot
// keeps what it couldn't save and includes it in its next save, so this speaks for every sheet.
pub live is_unsaved = @unfinished.has_failed or @loans.has_failed

pub var sheet = Sheet.first
var work = resumed(Sheet.first, @unfinished.value, @loans.value)
pub live current = @work.attempt
pub live choice = @work.choice
pub live dropped = @work.dropped

// The attempt whose needle the player aims at.
pub live at_hand: Attempt = if @choice is some(choice) { choice.before } else { @current }

// Neither Undo nor a change of sheets may leave an attempt among another sheet's pins.
tested claim @current.pins == @sheet.pins()

// Nor may a choice outlast the turn that it was made in.
tested claim if @choice is some(choice) {
  @current.is_resting() and @current.flicks[..=choice.at] == choice.before.flicks + [choice.tap]
}

// The other sheets wait here as they were left.
var put_aside = Map<Sheet, Work>()

live saved = storage.slot("bests", Bests(), from_text: Bests.read)
pub live bests = @saved.value
pub live best = @bests.on(@sheet)

pub live can_undo = @work.history.can_undo()
pub live can_redo = @work.history.can_redo()
pub live is_clean = @current.flicks.is_empty() and @current.borrowed_area is none

fn resumed(on: Sheet, turns: Map<Text, List<Flick>>, borrowed: Map<Text, Loan>) -> Work {
  own: List<Flick> = turns.get(on.name) else []
  loan: read Loan? = if own.is_empty() { borrowed.get(on.name) } else { none }
  Work.reopen(on.pins(), loan?.flicks else own, loan?.area)
}

// Only a change is saved, so a tab that just looks at a sheet can't erase another tab's turn.
fn save_progress() {
  name = @sheet.name
  loan = @current.borrowed_area.map(area => Loan { area, flicks: @current.flicks })
  own = if @current.is_complete() or loan is not none { List<Flick>() } else { @current.flicks }
  @unfinished.change(it => it[name] = copy own)
  @loans.change(it => if loan is some(kept) {
    it[name] = copy kept
  } else {
    _ = it.swap_remove(name)
  })
}

pub fn choose(chosen: Sheet) {
  call_off()
  @put_aside[@sheet] = @work
  is_first_visit = not @put_aside.has(chosen)
  @work = @put_aside.swap_remove(chosen) else resumed(chosen, @unfinished.value, @loans.value)
  @sheet = chosen
  if is_first_visit { finish_if_complete() }
}

// A page that's closed during a turn's last glide leaves that turn to be finished as it reopens.
task finish_on_opening { finish_if_complete() }

pub fn flick(tap: Flick) {
  if not @work.flick(tap) { return }
  save_progress()
  sound.tap()
}

// A catch belongs to its flick's step of Undo, so it records none of its own.
pub fn catch_needle() {
  if not @work.attempt.catch_needle() { return }
  if @current.is_complete() { finish(@sheet, @current) } else { sound.tap() }
  save_progress()
}

pub fn choose_flick(at: Int) {
  @work.choice = Choice { at, tap: @current.flicks[at], before: rework.before(@current, at) }
}

pub fn call_off() { @work.choice = none }

pub fn change_chosen(change: Change) {
  chosen = @choice else return
  made = rework.apply(@current, chosen.at, change)
  @work.put(made.turn, dropped: made.dropped)
  if @current.is_complete() { finish(@sheet, @current) } else { sound.tap() }
  save_progress()
}

pub fn work_on(flicks: [Flick], is_borrowed: Bool) {
  pins = @sheet.pins()
  @work.put(if is_borrowed { Attempt.borrow(pins, flicks) } else { Attempt.replay(pins, flicks) })
  save_progress()
}

pub fn take_back() {
  if @work.take_back() { save_progress() }
}

pub fn bring_back() {
  if @work.bring_back() { save_progress() }
}

pub fn start_over() {
  if @is_clean { return }
  @work.put(Attempt(@sheet.pins()))
  save_progress()
}

task glide {
  run while not @current.is_resting()

  var last_frame = await Window.next_frame()
  loop {
    (now, seconds) = await frames.next(last_frame)
    last_frame = now
    sound.knock(@work.attempt.advance(seconds))
    finish_if_complete()
  }
}

fn finish_if_complete() {
  if not @current.is_complete() { return }
  finish(@sheet, @current)

  // A borrowed turn stays as it was saved, and may only have been reopened here.
  if @current.borrowed_area is none { save_progress() }
}

fn finish(played: Sheet, turn: Attempt) {
  // Even a save that changes nothing can fail, and its notice is meant for a best.
  if turn.counts_for_player() { @saved.change(it => it.offer(played, turn)) }
  sound.chime()
}
