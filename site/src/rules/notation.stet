// Writes a turn as text that can go in a link, such as "gate_50.0.30_100.-90.60". After the sheet
// come the place, the angle and the strength of each flick. One that was caught after 72 steps ends
// in ".c72".
import ./attempt { Attempt }
import ./flick { Angle, Flick, Place, Strength }
import ./sheets { Sheet }

part proofs/notation

// Reading a turn means playing it, so a longer one could freeze the page.
pub const most_flicks = 200

pub data Turn { sheet: Sheet, flicks: List<Flick> }

// Links that have been sent already rest on this spelling.
spec fn spelled(tap: Flick) -> [u8] {
  opaque

  signed_decimal(tap.place)
    + ['.']
    + signed_decimal(tap.angle)
    + ['.']
    + signed_decimal(tap.strength)
    + (if tap.caught_after is some(count) { ['.', 'c'] + signed_decimal(count) } else { [] })
}

spec fn listed(flicks: [Flick]) -> [u8] { flicks.flat_map(tap => ['_'] + spelled(tap)) }

pub fn write(turn: Turn) -> Text {
  claim result == turn.sheet.name + listed(turn.flicks)

  var text: Text = turn.sheet.name
  for tap in turn.flicks { text.add("_" + write_flick(tap)) }

  text
}

fn write_flick(tap: Flick) -> Text {
  claim result == spelled(tap)

  var text = "{tap.place}.{tap.angle}.{tap.strength}"
  if tap.caught_after is some(count) { text.add(".c{count}") }
  text
}

// A link has no score in it to forge. It's none unless its flicks really do turn the needle around.
pub fn read(text: Str) -> Turn? {
  claim if result is some(turn) {
    turn.flicks.size <= 200 and attempt.is_whole_turn(turn.sheet.pins(), turn.flicks)
  }

  // The link to a whole turn is never refused, and never read as some other turn.
  claim every turn: Turn {
    if text == write(turn)
        and turn.flicks.size <= 200
        and attempt.is_whole_turn(turn.sheet.pins(), turn.flicks) {
      result == turn
    }
  } by {
    parses_as_written(turn)
  }

  turn = try parse(text)
  if Attempt.replay_whole(turn.sheet.pins(), turn.flicks) is none { none } else { turn }
}

fn parse(text: Str) -> Turn? {
  (name, some(rest)) = text.cut('_') else return none
  Turn { sheet: try Sheet.from_name(name), flicks: try parse_flicks(rest) }
}

pub fn parse_flicks(text: Str) -> List<Flick>? {
  claim every taps: List<Flick> {
    if taps.size <= 200 and text.parts('_') == taps.map(spelled) { result == taps }
  }

  claim if result is some(flicks) { flicks.size <= 200 }

  var flicks = List<Flick>()
  for part in text.split('_') {
    invariant _rest.remaining() == text.parts('_')[flicks.size..]
    invariant every i, earlier in flicks {
      every tap: Flick {
        if text.parts('_')[i] == spelled(tap) { earlier == tap }
      }
    }

    if flicks.size == most_flicks { return none }
    flicks.push(try parse_flick(part))
  }

  flicks
}

fn parse_flick(text: Str) -> Flick? {
  claim every tap: Flick {
    if text == spelled(tap) { result == tap }
  } by {
    has_its_parts(tap)
  }

  parts = text.split('.').list()
  [place, angle, strength, ..] = parts else return none
  caught_after: Size? = match parts[3..] {
    [] => none
    [count] => try Size.of(try (try count.strip_prefix("c")).to_int())
    else => return none
  }

  Flick {
    place: try Place.of(try place.to_int()),
    angle: try Angle.of(try angle.to_int()),
    strength: try Strength.of(try strength.to_int()),
    caught_after,
  }
}
