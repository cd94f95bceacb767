import ./helpers { flicks_of, on_trio, rough_turn }
import ./ledger
import ./needle { degree }
import ./sheets { Sheet }

fn rough() -> Attempt { on_trio(rough_turn) }

fn tap_of(written: Str) -> Flick { flicks_of(written)[0] }

// The flicks, the cells and the degrees.
fn figures(turn: Attempt) -> (Int, Int, Int) {
  (turn.flicks.size, turn.blot.area, turn.rotation().abs() / degree)
}

test "before a flick, the paper has only the earlier ones" {
  expect figures(before(rough(), 3)) == (3, 15_542, 110)
  expect figures(before(rough(), 0)) == (0, 0, 0)
}

test "the flicks after a replaced one are made again" {
  made = apply(rough(), 3, :replace(tap_of("90.10.38")))
  expect figures(made.turn) == (6, 18_103, 183) and made.turn.is_complete() and made.dropped == 0
}

test "an inserted flick goes before the chosen one" {
  turn = apply(rough(), 3, :insert(tap_of("50.180.10"))).turn
  expect figures(turn) == (7, 18_404, 184) and turn.is_complete()
  expect turn.flicks[3] == tap_of("50.180.10") and ledger.of(turn)[3].cells == 6
}

test "removing a flick can leave the turn unfinished, or the sheet clean" {
  made = apply(rough(), 4, :remove)
  expect figures(made.turn) == (5, 20_610, 178) and made.turn.can_flick() and made.dropped == 0
  expect figures(apply(before(rough(), 1), 0, :remove).turn) == (0, 0, 0)
}

test "the flicks after the turn is complete are dropped" {
  made = apply(rough(), 4, :replace(tap_of("15.-110.58")))
  expect figures(made.turn) == (5, 20_935, 184) and made.dropped == 1
  expect apply(rough(), 4, :insert(tap_of("15.-110.58"))).dropped == 2
}

test "a blocked flick moves once an earlier change has made room for it" {
  stuck = on_trio(flicks_of("100.-90.60_100.-90.60_100.-90.50"))
  entries = ledger.of(apply(stuck, 0, :replace(tap_of("100.-90.30"))).turn)
  expect entries.map(entry => entry.cells) == [3_665, 13_646, 5_211]
  expect not entries.any(entry => entry.is_blocked)
}

test "after any changes, a turn and its list are what its flicks give when played by hand" (
  sheet: Sheet,
  taps: [Flick; 3],
  changes: [(u8, Change); 2],
) {
  set_time_limit(120s)
  var turn = Attempt.replay(sheet.pins(), taps)
  for (place, change) in changes {
    if not turn.flicks.is_empty() {
      turn = apply(turn, Int(place) % turn.flicks.size, change).turn
    }
  }

  var by_hand = Attempt(sheet.pins())
  for entry in ledger.of(turn) {
    area = by_hand.blot.area
    expect by_hand.flick(entry.tap)
    while not by_hand.is_resting() { _ = by_hand.advance(0.1) }
    expect entry.cells == by_hand.blot.area - area and entry.rotation == by_hand.rotation()
  }

  expect turn.blot == by_hand.blot and turn.rotation() == by_hand.rotation()
}

test "a later flick is caught again after as many steps, if its glide still gets that far" {
  slid = Attempt.replay([], flicks_of("50.0.10_50.0.50.c72"))
  moved = apply(slid, 0, :replace(tap_of("50.0.20"))).turn
  expect moved.blot.area == 201 + 18 + 72 and moved.was_caught(1)

  // This slide of 112½ cells leaves the next only 37½ before the edge.
  cramped = apply(slid, 0, :replace(tap_of("50.0.50"))).turn
  expect cramped.blot.area == 350 and not cramped.was_caught(1)
  expect apply(cramped, 0, :remove).turn.blot.area == 201 + 72
}
