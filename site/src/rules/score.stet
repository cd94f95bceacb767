// How a finished blot measures up, and the player's best on each sheet.
import json { Json }
import ./attempt { Attempt }
import ./flick { Flick }
import ./sheets { Sheet }

// The cells in the circle whose diameter is the needle, and in the equilateral triangle whose
// height is the needle.
pub const circle_area = 31_416
pub const triangle_area = 23_094

// One for finishing, one for staining less than the circle, and one for less than the triangle.
pub fn stars(area: Int) -> Int {
  if area < triangle_area { 3 } else if area < circle_area { 2 } else { 1 }
}

// The flicks are enough to draw the blot again. `margin` is by how much it beat the best before it.
pub data Best { area: Size, flicks: List<Flick>, margin: Int? = none }
Best is Json

// Whether the flicks are a whole turn among this sheet's pins, and stain just that area.
pub spec fn Best.is_earned_on(self, sheet: Sheet) -> Bool {
  opaque

  attempt.is_whole_turn(sheet.pins(), @flicks)
    and @area == attempt.area_swept(attempt.route_of(sheet.pins(), @flicks))
}

// As a claim on the type, one false best in the saved text would make all of it unreadable.
pub type Bests { by_sheet: Map<Text, Best> = Map() }
  claim every pub method {
    if old @are_earned() { @are_earned() }
  }

pub Bests is Json

pub spec fn Bests.are_earned(self) -> Bool {
  every sheet: Sheet {
    if @on(sheet) is some(best) { best.is_earned_on(sheet) }
  }
}

pub fn Bests.new() -> Bests {
  claim result.are_earned()

  Bests {}
}

// Saved text may be damaged, or come from a version with other physics, so it's not taken on trust.
pub fn Bests.read(text: Str) -> Bests? {
  claim if result is some(bests) { bests.are_earned() }

  // Text that can be decoded is never refused, and nobody loses a best that they earned.
  claim if json.try_decode<Bests>(text) is some(saved) {
    result is some(bests) and every sheet: Sheet {
      if saved.on(sheet) is some(best) and best.is_earned_on(sheet) { bests.on(sheet) == best }
    }
  }

  (try json.try_decode<Bests>(text)).checked()
}

// Plays each best again, to measure it afresh. One that isn't a whole turn is dropped.
fn Bests.checked(self) -> Bests {
  claim result.are_earned()

  // Nobody loses a best that they earned.
  claim every sheet: Sheet {
    if @on(sheet) is some(best) and best.is_earned_on(sheet) { result.on(sheet) == best }
  }

  var kept = self
  for at, sheet in Sheet.all {
    invariant every other: Sheet {
      if Int(other) < at {
        (if kept.on(other) is some(best) { best.is_earned_on(other) })
          and (if @on(other) is some(best) and best.is_earned_on(other) { kept.on(other) == best })
      } else {
        kept.on(other) == @on(other)
      }
    }

    saved = @on(sheet) else continue
    if saved.checked_on(sheet) is some(best) {
      kept.by_sheet[sheet.name] = best
    } else {
      _ = kept.by_sheet.swap_remove(sheet.name)
    }
  }

  kept
}

fn Best.checked_on(self, sheet: Sheet) -> Best? {
  claim if result is some(best) { best.is_earned_on(sheet) and best.flicks == @flicks }
  claim if @is_earned_on(sheet) { result == self }

  turn = try Attempt.replay_whole(sheet.pins(), @flicks)
  proof earns_a_best(sheet, turn)
  if turn.blot.area == @area { self } else { Best { area: turn.blot.area, flicks: @flicks } }
}

pub fn Bests.on(self, sheet: Sheet) -> Best? { @by_sheet.get(sheet.name) }

// Keeps the attempt if it's a complete turn, and smaller than any before it on this sheet. A
// borrowed one has to be smaller than the turn that was borrowed too.
pub fn Bests.offer(edit self, sheet: Sheet, turn: Attempt) {
  require turn.pins == sheet.pins()

  spec is_smaller = (if old @on(sheet) is some(best) { turn.blot.area < best.area })
    and (if turn.borrowed_area is some(borrowed) { turn.blot.area < borrowed })
  claim if turn.is_complete() and is_smaller {
    @on(sheet) is some(best) and best.area == turn.blot.area and best.flicks == turn.flicks
  } else {
    identical(self, old self)
  }

  claim if turn.is_complete() and is_smaller and @on(sheet) is some(best) {
    if old @on(sheet) is some(beaten) {
      best.margin == beaten.area - best.area
    } else {
      best.margin is none
    }
  }

  claim every other: Sheet { other == sheet or identical(@on(other), old @on(other)) }

  // The next two follow from the rule above. They name the harms that it's there to prevent, so a
  // later change to the rule, made alike in the code and in its claim, still can't let those in.

  // Nobody is credited with someone else's score, or with a worse one made from it.
  claim if turn.borrowed_area is some(borrowed) and @on(sheet) is some(best) {
    best.area < borrowed or old @on(sheet) == best
  }

  // Nobody loses a best, on this sheet or another, except to a smaller one.
  claim every other: Sheet {
    if old @on(other) is some(before) { @on(other) is some(after) and after.area <= before.area }
  }

  proof earns_a_best(sheet, turn)
  margin = @on(sheet).map(best => best.area - turn.blot.area)
  if turn.is_complete() and turn.counts_for_player() and (margin else 1) > 0 {
    @by_sheet[sheet.name] = Best { area: turn.blot.area, flicks: turn.flicks, margin }
  }
}

proof fn earns_a_best(sheet: Sheet, turn: Attempt) {
  require turn.pins == sheet.pins()
  claim every best: Best {
    if turn.is_complete() and best.flicks == turn.flicks {
      best.is_earned_on(sheet) == (best.area == turn.blot.area)
    }
  }

  attempt.score_is_area_swept(turn)
}
