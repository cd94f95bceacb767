// What the browser keeps for each sheet: its best, and the turn that the player is working on.
import json { Json }
import storage
import ./rules/attempt { Attempt }
import ./rules/flick { Flick }
import ./rules/score { Bests }
import ./rules/sheets { Sheet }
import ./rules/work { Work }

// The flicks of the player's own unfinished turns, by the sheet's name.
live unfinished_slot = storage.slot("unfinished", Map<Text, List<Flick>>(), shows_notice: false)

// `area` is that of the turn that was borrowed, and `flicks` are what the player has made of it.
data Loan { area: Int, flicks: List<Flick> }
Loan is Json

// A borrowed turn is kept here, even when it's complete, and never among the unfinished. So neither
// a failed save nor an older version of the page can take it for the player's own.
live loans_slot = storage.slot("borrowed", Map<Text, Loan>(), shows_notice: false)

live bests_slot = storage.slot("bests", Bests(), from_text: Bests.read)
pub live bests = @bests_slot.value

// The page warns of this itself, since a slot's notice would cover the paper at every flick. A slot
// keeps what it couldn't save and includes it in its next save, so this speaks for every sheet.
pub live has_failed = @unfinished_slot.has_failed or @loans_slot.has_failed

// Saving a loan clears the player's own turn. So if a sheet has both, either an older version of
// the page has saved the own turn since, or a save half failed. The own turn wins, since a borrowed
// one can be borrowed again.
pub fn reopen(sheet: Sheet) -> Work {
  own: List<Flick> = @unfinished_slot.value.get(sheet.name) else []
  loan: Loan? = if own.is_empty() { @loans_slot.value.get(sheet.name) } else { none }
  Work.reopen(sheet.pins(), loan?.flicks else own, loan?.area)
}

// This writes over any turn that another tab has saved, so it's only for one that has changed.
pub fn save_turn(sheet: Sheet, turn: Attempt) {
  loan = turn.borrowed_area.map(area => Loan { area, flicks: turn.flicks })
  own = if turn.is_complete() or loan is not none { List<Flick>() } else { turn.flicks }
  @unfinished_slot.change(it => it[sheet.name] = copy own)
  @loans_slot.change(it => if loan is some(kept) {
    it[sheet.name] = copy kept
  } else {
    _ = it.swap_remove(sheet.name)
  })
}

// Offers a complete turn as the sheet's best. The player's own is kept only that way from now on,
// so what's saved of it changes. A loan is kept whether or not it's complete.
pub fn hand_in(sheet: Sheet, turn: Attempt) {
  // Even a save that changes nothing can fail, and its notice is meant for a best.
  if turn.counts_for_player() { @bests_slot.change(it => it.offer(sheet, turn)) }
  if turn.borrowed_area is none { save_turn(sheet, turn) }
}
