// The player's attempt at one sheet, with its steps of Undo.
import extra/undo { History }
import ./attempt { Attempt }
import ./flick { Flick }
import ./rework { Change }
import ./vector { Vector }

// Each step back keeps a whole sheet of cells.
const most_undos = 100

// Everything that the player can do to a turn.
pub type Move =
  | flick(Flick)
  | catch_needle
  | change(at: Int, how: Change)
  | work_on(flicks: List<Flick>, is_borrowed: Bool)
  | start_over
  | undo
  | redo

// Whether it plays the turn. The other moves only put down one that's clean or was played before.
pub fn Move.is_play(self) -> Bool { self is :flick(_) | :catch_needle | :change(_, _) }

pub type Work {
  pub readonly attempt: Attempt,
  pub readonly history: History<Attempt>,
  // How many flicks the latest change dropped.
  pub readonly dropped: Int = 0,
}

// Makes saved flicks again, each as a step of Undo.
pub fn Work.reopen(pins: [Vector], flicks: [Flick], borrowed_area: Int?) -> Work {
  // It's the turn that was saved, and there's no glide left in it for a press to catch.
  claim if attempt.is_playable(pins, flicks) { result.attempt.flicks == flicks }
  claim identical(result.attempt.pins, pins) and result.attempt.borrowed_area == borrowed_area
  claim result.attempt.is_resting()

  var so_far = Work {
    attempt: Attempt(pins, borrowed_area: borrowed_area),
    history: History.new(max_steps: most_undos),
  }

  for at, tap in flicks {
    invariant identical(so_far.attempt.pins, pins)
    invariant if attempt.is_playable(pins, flicks) { so_far.attempt.flicks == flicks[..at] }

    _ = so_far.flick(tap)
    so_far.attempt.settle()
  }

  so_far
}

pub fn Work.is_clean(self) -> Bool {
  @attempt.flicks.is_empty() and @attempt.borrowed_area is none
}

// Lets time pass. Returns the hardest knock against a pin in that time, or 0.
pub fn Work.advance(edit self, seconds: F64) -> F64 { @attempt.advance(seconds) }

// Returns false if the move can't be made now, and then nothing changes.
pub fn Work.make(edit self, move: Move) -> Bool {
  match move {
    :flick(tap) => return @flick(tap)

    // A catch belongs to its flick's step of Undo, so it records none of its own.
    :catch_needle => return @attempt.catch_needle()
    :change(at, how) => {
      made = rework.apply(@attempt, at, how)
      @put(made.turn, dropped: made.dropped)
    }
    :work_on(flicks, true) => @put(Attempt.borrow(@attempt.pins, flicks))
    :work_on(flicks, false) => @put(Attempt.replay(@attempt.pins, flicks))
    :start_over => if @is_clean() { return false } else { @put(Attempt(@attempt.pins)) }
    :undo => if @history.undo(edit @attempt) { @dropped = 0 } else { return false }
    :redo => if @history.redo(edit @attempt) { @dropped = 0 } else { return false }
  }

  true
}

fn Work.flick(edit self, tap: Flick) -> Bool {
  if not @attempt.can_flick() { return false }
  @history.record(@attempt)
  @attempt.flick(tap)
}

// Puts another attempt on the sheet, as one step of Undo.
fn Work.put(edit self, take next: Attempt, dropped: Int = 0) {
  @history.record(replace(edit @attempt, next))
  @dropped = dropped
}
