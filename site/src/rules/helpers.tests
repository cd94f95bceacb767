// What the tests of the rules share.
import ./attempt { Attempt }
import ./blot { Blot }
import ./flick { Flick }
import ./notation
import ./paper { Patch }

pub fn blot_of(patches: [Patch]) -> Blot {
  var blot = Blot()
  for patch in patches {
    for row in patch.top..=patch.bottom {
      for column in patch.left..=patch.right { blot.stain(column, row) }
    }
  }

  blot
}

pub fn flicks_of(written: Str) -> List<Flick> {
  notation.parse_flicks(written) else panic("the flicks are misspelled")
}

// Flicks the needle, and catches it this many seconds later.
pub fn flick_and_catch(edit turn: Attempt, tap: Flick, seconds: F64) {
  expect turn.flick(tap)
  _ = turn.advance(seconds)
  expect turn.catch_needle()
}

// A complete turn on the first sheet, which stains 18,876 cells.
pub fn rough_turn() -> List<Flick> {
  flicks_of("20.-90.55_10.-170.35_80.120.55_90.10.40_20.-10.30_15.-110.55")
}
