// What each flick of an attempt did.
import ./attempt { Attempt, area_after, rotation_after }
import ./flick { Flick }

// `cells` is what the flick added to the score, and `rotation` is the net rotation after it.
pub data Entry { tap: Flick, cells: Int, rotation: Int, is_blocked: Bool, is_caught: Bool }

// While the last flick glides, its entry says what it has done so far.
pub fn of(turn: Attempt) -> List<Entry> {
  claim result.size == turn.flicks.size
  claim every i, entry in result { entry.tap == turn.flicks[i] }
  claim result.sum(entry => entry.cells) == turn.blot.area

  // Each entry is what playing that far on a clean sheet would show.
  claim every i, entry in result {
    if turn.is_resting() or i < result.size - 1 {
      entry.rotation == rotation_after(turn.pins, turn.flicks[..i + 1])
        and entry.cells
          == area_after(turn.pins, turn.flicks[..i + 1]) - area_after(turn.pins, turn.flicks[..i])
        and entry.is_caught == attempt.is_cut_short(turn.pins, turn.flicks[..i], turn.flicks[i])
    }
  }

  proof {
    attempt.score_is_area_swept(turn)
    attempt.no_flicks_stain_nothing(turn.pins)
  }

  var entries = List<Entry>()
  for i, launch in turn.launches {
    invariant entries.sum(entry => entry.cells) == (turn.launches.get(i)?.area else turn.blot.area)

    next = turn.launches.get(i + 1)
    entries.push(Entry {
      tap: turn.flicks[i],
      cells: (next?.area else turn.blot.area) - launch.area,
      rotation: next?.rotation else turn.rotation(),
      is_blocked: launch.is_blocked,
      is_caught: turn.was_caught(i),
    })
  }

  entries
}
