import test_tabs { css, open_tab, wait }
import ./helpers {
  best, color_at, dial, drag, gauges, is_inked, opening, play_into_last_glide, pull, sheet,
  tab_with_saved, text_of, trio_stars,
}
import ./rules/helpers as rules { flicks_of, good_turn, repeated, rough_turn }

with test_tabs

test "Undo takes back one flick, with its ink and its rotation" {
  tab = open_tab("/")
  expect tab.is_disabled("Undo") and tab.is_disabled("Clean sheet")
  drag(tab, (0.0, 0.0), (-85.0, 0.0))
  drag(tab, (212.0, 0.0), (212.0, 85.0))
  expect text_of(tab, "#turned") == "48°" and is_inked(tab, 180.0, -40.0)
  tab.click("Undo")
  expect text_of(tab, "#turned") == "0°" and text_of(tab, "#area") == "313"
  expect not is_inked(tab, 180.0, -40.0)
  tab.click("Undo")
  expect text_of(tab, "#area") == "0" and tab.is_disabled("Undo")
}

test "Undo stops a needle that's still gliding" {
  tab = open_tab("/")
  pull(tab, (100.0, 0.0), (100.0, 85.0))
  tab.pointer_up()
  wait(200ms)
  tab.click("Undo")
  wait(2s)
  expect text_of(tab, "#area") == "0"
}

test "a clean sheet can be undone too" {
  tab = open_tab("/")
  drag(tab, (0.0, 0.0), (-85.0, 0.0))
  tab.click("Clean sheet")
  expect text_of(tab, "#area") == "0"
  tab.click("Undo")
  expect text_of(tab, "#area") == "313"
}

test "Redo brings back what was undone, and saves it" {
  tab = open_tab("/")
  dial(tab, 50, 0, 50)
  dial(tab, 100, -90, 50)
  expect tab.is_disabled("Redo")
  for _ in 0..2 { tab.press("u") }
  tab.click("Redo")
  expect text_of(tab, "#turned, #area") == "0°|313"
  tab.press("r")
  expect text_of(tab, "#turned") == "48°" and tab.is_disabled("Redo")
  tab.reload()
  expect text_of(tab, "#flicks") == "cells, in 2 flicks"
}

test "any new step empties Redo" {
  tab = open_tab("/")
  dial(tab, 50, 0, 50)
  dial(tab, 50, 180, 20)
  tab.press("u")
  expect tab.is_enabled("Redo")
  tab.press(each("f", "c"))
  expect tab.is_disabled("Redo")
}

test "a flick that's undone in its glide goes on gliding when it's redone" {
  tab = open_tab("/")
  tab.press("f")
  wait(200ms)
  tab.press("u")
  tab.press("r")
  expect text_of(tab, "#advice") == "Gliding… Press the paper, or S, to catch it."
  wait(2s)
  expect text_of(tab, "#turned") == "48°"
}

test "each sheet has its own pins, ink and Undo" {
  tab = open_tab("/")
  drag(tab, (0.0, 0.0), (-85.0, 0.0))
  expect color_at(tab, 55.0, -55.0).a < 100
  tab.click(sheet("Posts"))
  expect text_of(tab, "#area") == "0" and tab.is_disabled("Undo")
  brass = color_at(tab, 55.0, -55.0)
  expect brass.a == 255 and brass.r > brass.b + 80

  // With no pin in the way, this would be 84°.
  drag(tab, (100.0, 0.0), (100.0, 109.0))
  expect text_of(tab, "#turned") != "84°" and text_of(tab, "#turned") != "0°"

  tab.click(sheet("Trio"))
  tab.click(sheet("Trio"))
  expect text_of(tab, "#area") == "313" and tab.is_enabled("Undo")
}

test "changing the sheet in the middle of a pull drops the needle" {
  tab = open_tab("/")
  pull(tab, (100.0, 0.0), (100.0, 85.0))
  tab.press_in(css("[aria-selected=true]"), "right")
  tab.pointer_up()
  wait(2s)
  expect tab.has_text(css("[aria-selected=true]"), "Gate") and text_of(tab, "#area") == "0"
}

test "a turn that's put aside in its last glide counts when it ends, and only on its own sheet" {
  set_time_limit(120s)
  tab = open_tab("/")
  play_into_last_glide(tab, good_turn)
  tab.click(sheet("Gate"))
  wait(2s)
  expect text_of(tab, "#area") == "0" and trio_stars(tab) == "0 of 3 stars"

  tab.click(sheet("Trio"))
  wait(2s)
  expect text_of(tab, "#area") == "17,357" and best(tab) == "17,357"
  tab.click(sheet("Gate"))
  expect best(tab) == "" and trio_stars(tab) == "3 of 3 stars"
}

test "Undo goes back exactly 100 steps, and a reload gives it more and empties Redo" {
  set_time_limit(120s)
  tab = tab_with_saved(repeated(flicks_of("50.0.20_50.180.20"), 60))
  for _ in 0..99 { tab.press("u") }
  tab.click("Undo")
  expect gauges(tab) == "0°|219|cells, in 20 flicks"
  expect tab.is_disabled("Undo") and tab.is_enabled("Redo")
  tab.reload()
  expect gauges(tab) == "0°|219|cells, in 20 flicks"
  expect tab.is_enabled("Undo") and tab.is_disabled("Redo")
}

test "a last flick that's undone in its glide sets no best until it's redone" {
  set_time_limit(120s)
  tab = open_tab("/")
  play_into_last_glide(tab, rough_turn)
  tab.click("Undo")
  wait(2s)
  expect gauges(tab) == opening and best(tab) == ""
  tab.click("Redo")
  expect text_of(tab, "#advice").starts_with("Gliding") and best(tab) == ""
  wait(2s)
  expect text_of(tab, ".stamp b") == "18,876" and best(tab) == "18,876"
  tab.reload()
  expect gauges(tab) == "0°|0|cells, in 0 flicks" and best(tab) == "18,876"
}
