// Writes a turn as text that can go in a link, such as "gate_50.0.30_100.-90.60". After the sheet
// come the place, the angle and the strength of each flick.
import ./attempt { Attempt }
import ./flick { Angle, Flick, Place, Strength }
import ./sheets { Sheet }

// Reading a turn means playing it, so a longer one could freeze the page.
pub const most_flicks = 200

pub data Turn { sheet: Sheet, flicks: List<Flick> }

pub fn write(turn: Turn) -> Text {
  turn.sheet.name + turn.flicks.map(tap => "_{tap.place}.{tap.angle}.{tap.strength}").join("")
}

// A link has no score in it to forge. It's none unless its flicks really do turn the needle around.
pub fn read(text: Str) -> Turn? {
  turn = try parse(text)
  played = Attempt.replay(turn.sheet.pins(), turn.flicks)
  if played.is_complete() and played.flicks == turn.flicks { turn } else { none }
}

fn parse(text: Str) -> Turn? {
  (name, some(rest)) = text.cut('_') else return none
  Turn { sheet: try Sheet.from_name(name), flicks: try parse_flicks(rest) }
}

pub fn parse_flicks(text: Str) -> List<Flick>? {
  var flicks = List<Flick>()
  for part in text.split('_') {
    if flicks.size == most_flicks { return none }
    flicks.push(try parse_flick(part))
  }

  flicks
}

fn parse_flick(text: Str) -> Flick? {
  [place, angle, strength] = text.split('.').list() else return none
  Flick {
    place: try Place.of(try place.to_int()),
    angle: try Angle.of(try angle.to_int()),
    strength: try Strength.of(try strength.to_int()),
  }
}
