// What the tests of the rules share. The page tests use these turns too.
import ./attempt { Attempt }
import ./blot { Blot }
import ./flick { Flick }
import ./notation
import ./paper { Patch }
import ./sheets { Sheet }

pub fn blot_of(patches: [Patch]) -> Blot {
  var blot = Blot()
  for patch in patches {
    for row in patch.top..=patch.bottom {
      for column in patch.left..=patch.right { blot.stain(column, row) }
    }
  }

  blot
}

pub fn flicks_of(written: Str) -> List<Flick> {
  notation.parse_flicks(written) else panic("the flicks are misspelled")
}

pub fn repeated(flicks: [Flick], times: Int) -> List<Flick> {
  List.filled_by(flicks.size * times, i => flicks[i % flicks.size])
}

// Flicks the needle, and catches it this many seconds later.
pub fn flick_and_catch(edit turn: Attempt, tap: Flick, seconds: F64) {
  expect turn.flick(tap)
  _ = turn.advance(seconds)
  expect turn.catch_needle()
}

// Three complete turns on the first sheet, which stain 18,876, 17,357 and 16,155 cells.
pub const rough_turn = flicks_of("20.-90.55_10.-170.35_80.120.55_90.10.40_20.-10.30_15.-110.55")
pub const good_turn = flicks_of("21.-85.55_8.-173.37_82.123.54_89.9.38_21.-7.29_16.-108.57")

pub const better_turn =
  flicks_of("20.144.55_100.-177.24_76.-145.49_87.-7.42_19.28.45_11.156.70_83.-132.47")

pub fn on_trio(flicks: [Flick]) -> Attempt { Attempt.replay(Sheet.first.pins(), flicks) }
