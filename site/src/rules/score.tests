import math { pi }
import ./computer
import ./helpers { better_turn, flicks_of, good_turn, on_trio, rough_turn }
import ./needle
import ./rework

expect circle_area == (pi * needle.half_length * needle.half_length).round().to_int()
expect triangle_area == (needle.length * needle.length / 3.0.sqrt()).round().to_int()

expect [23_093, 23_094, 31_415, 31_416].map(stars) == [3, 2, 2, 1]

// These stain 17,357, 16,155 and 16,097 cells.
fn good() -> Attempt { on_trio(good_turn) }
fn better() -> Attempt { on_trio(better_turn) }
fn smallest() -> Attempt { on_trio(computer.turn(:first)) }

fn unfinished() -> Attempt { on_trio(good_turn[..1]) }

test "only a smaller, complete turn replaces a best" {
  var bests = Bests()
  bests.offer(:first, unfinished())
  expect bests.on(:first) is none

  bests.offer(:first, good())
  expect bests.on(:first) == Best { area: 17_357, flicks: good_turn }

  for turn in [smallest(), better(), smallest(), unfinished()] { bests.offer(:first, turn) }
  expect bests.on(:first) == Best { area: 16_097, flicks: smallest().flicks, margin: 1_260 }
  expect bests.on(:gate) is none
}

test "a borrowed turn sets a best only when it's smaller than the turn that was borrowed" {
  borrowed = Attempt.borrow(Sheet.first.pins(), computer.turn(:first))
  larger = rework.apply(borrowed, 6, :replace(Flick { place: 20, angle: 73, strength: 45 })).turn
  by_hand = rework.apply(borrowed, 6, :remove).turn.after(borrowed.flicks[6])
  smaller = rework.apply(borrowed, 0, :replace(Flick { place: 81, angle: -39, strength: 46 })).turn
  expect [larger, by_hand, smaller].map(turn => turn.blot.area) == [16_099, 16_097, 16_094]

  // Beating the player's own best isn't enough.
  var bests = Bests()
  if each(false, true) { bests.offer(:first, good()) }
  before = bests.on(:first)
  for turn in [borrowed, larger, by_hand] {
    bests.offer(:first, turn)
    expect turn.is_complete() and bests.on(:first) == before
  }

  bests.offer(:first, smaller)
  expect bests.on(:first)?.area == 16_094
}

test "a borrowed turn that's been improved still has to beat the player's best" {
  var bests = Bests()
  bests.offer(:first, smallest())
  bests.offer(:first, Attempt.replay(Sheet.first.pins(), better_turn, borrowed_area: 17_357))
  expect bests.on(:first)?.area == 16_097
}

test "earned bests read back as they were saved" {
  var bests = Bests()
  bests.offer(:first, good())
  for sheet in Sheet.all {
    bests.offer(sheet, Attempt.replay(sheet.pins(), computer.turn(sheet)))
  }

  expect bests.by_sheet.size == 5 and Bests.read(json.encode(bests)) == bests
}

test "a best keeps its catch, and a flick with none is saved as it always was" {
  var bests = Bests()
  bests.offer(:first, on_trio(rough_turn[..5] + flicks_of("15.-110.60.c130")))
  text = json.encode(bests)
  expect text.contains(`"strength":30},{"place":15,"angle":-110,"strength":60,"caught_after":130}]`)
  expect Bests.read(text) == bests
}

fn read_back(saved: [(Text, Best)]) -> Bests {
  text = json.encode(Bests { by_sheet: Map.of(saved, entry => entry) })
  Bests.read(text) else panic("the bests are unreadable")
}

test "a saved area that's wrong is measured again, and its margin is forgotten" {
  wrong = Best { area: each(0, 17_356, 17_358), flicks: good_turn, margin: 5 }
  expect read_back([("first", wrong)]).on(:first) == Best { area: 17_357, flicks: good_turn }
}

test "saved flicks that aren't a whole turn on their sheet lose that best, and no other" {
  whole = computer.turn(:gate)
  flicks = each(whole[..0], whole[..3], whole + [whole[0]], good_turn)
  earned = Best { area: 17_357, flicks: good_turn }
  bests = read_back([("gate", Best { area: 16_590, flicks }), ("first", earned)])
  expect bests.on(:gate) is none and bests.on(:first) == earned
}

test "a best on a sheet that only a later version has is left for that version" {
  later = Best { area: 1, flicks: [] }
  expect read_back([("moon", later)]).by_sheet.get("moon") == later
}
