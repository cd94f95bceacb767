import ./helpers { flick_and_catch, flicks_of, on_trio, rough_turn }
import ./needle { degree }

fn entries_of(flicks: [Flick]) -> List<Entry> { of(on_trio(flicks)) }

fn blocked(entries: [Entry]) -> List<Bool> { entries.map(entry => entry.is_blocked) }

expect entries_of([]).is_empty()

test "each flick has the cells that it added, and the net rotation after it" {
  entries = entries_of(rough_turn)
  expect entries.map(entry => entry.tap) == rough_turn
  expect entries.map(entry => entry.cells) == [11_863, 2_263, 1_416, 1_342, 169, 1_823]
  expect entries.map(entry => entry.rotation.abs() / degree) == [50, 61, 110, 125, 132, 184]
  expect not blocked(entries).has(true)
}

test "the cells add up to the score at every frame of a glide" {
  var turn = on_trio(rough_turn[..2])
  expect turn.flick(rough_turn[2])
  while not turn.is_resting() {
    _ = turn.advance(0.05)
    expect of(turn).sum(entry => entry.cells) == turn.blot.area
    expect of(turn)[2].rotation == turn.rotation()
  }
}

test "a flick into a pin that the needle leans on is blocked, but not the one that got there" {
  expect blocked(entries_of(flicks_of("100.-90.60_100.-90.60_100.-90.50"))) == [false, false, true]
}

test "a flick into the edge is blocked, and a free one away from it isn't" {
  entries = entries_of(flicks_of("50.0.100_50.0.100_50.180.30"))
  expect blocked(entries) == [false, true, false] and entries[2].cells == 0
}

test "on open paper no flick is blocked, however gentle" (tap: Flick) {
  for strength in 1..=6 {
    expect blocked(of(Attempt.replay([], [Flick { ..tap, strength }]))) == [false]
  }
}

test "at the edge, a flick is blocked if it would otherwise have gone a cell" {
  // These would go 0.72 and 1.125 cells.
  expect blocked(entries_of(flicks_of("50.0.100_50.0.4_50.0.5"))) == [false, false, true]
}

test "a flick that's stopped after a cell or two isn't blocked" {
  // Sliding back 1.62 cells leaves room for just that much.
  expect blocked(entries_of(flicks_of("50.0.100_50.180.6_50.0.100"))) == [false, false, false]
}

test "a swing isn't blocked for leaving one end where it was" {
  // A tap two thirds of the way along pivots the needle about its eye.
  turn = Attempt.replay([], flicks_of("67.90.10"))
  expect (turn.needle().eye.position() - turn.route[0].needle.eye.position()).length() < 1.0
  expect blocked(of(turn)) == [false]
}

fn caught(entries: [Entry]) -> List<Bool> { entries.map(entry => entry.is_caught) }

test "a caught flick has what it did until the catch, and isn't blocked however early that was" {
  (seconds, cells) = each((0.0, 0), (0.004, 202), (0.304, 273))
  var turn = Attempt([])
  flick_and_catch(edit turn, flicks_of("50.0.50")[0], seconds)
  for played in [turn, Attempt.replay([], turn.flicks)] {
    expect of(played)[0].cells == cells
    expect caught(of(played)) == [true] and blocked(of(played)) == [false]
  }
}

test "a flick that's made again is marked only once it has got to its catch" {
  var turn = Attempt.replay([], flicks_of("50.0.50.c72"))
  expect turn.flick(flicks_of("50.180.50.c9")[0]) and caught(of(turn)) == [true, false]
  turn.settle()
  expect caught(of(turn)) == [true, true]
}

test "a glide that ends before its catch isn't marked" {
  // Each slide takes 113 steps.
  expect caught(entries_of(flicks_of("50.0.50.c113_50.180.50.c112_50.0.50")))
    == [false, true, false]
}
