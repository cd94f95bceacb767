import test_tabs { BrowserTab, open_tab, wait }
import ./helpers { best, dial, drag, has_arrow, play, sheet, text_of }
import ./rules/helpers as rules { good_turn }

with test_tabs

// Leaves a best of 17,357 cells, and an attempt that has stained 313.
fn tab_with_a_best() -> BrowserTab {
  tab = open_tab("/")
  play(tab, good_turn)
  tab.click("Try again")
  dial(tab, 50, 0, 50)
  tab
}

test "a replay makes the same blot, and leaves the player's sheet alone" {
  set_time_limit(120s)
  tab = tab_with_a_best()
  tab.click("Watch: Your best")
  expect text_of(tab, "#area") == "0" and tab.is_disabled("Undo")
  for key in ["f", "u", "c"] { tab.press(key) }
  drag(tab, (100.0, 0.0), (100.0, 85.0))
  wait(10s)
  expect text_of(tab, "#area") == "17,357" and text_of(tab, "#turned") == "180°"
  expect text_of(tab, "#replay-progress").starts_with("Flick 6 of 6.")
  expect text_of(tab, "#advice") == "Can you do it in less than 17,357 cells?"

  tab.click("Watch again")
  expect text_of(tab, "#area") == "0"
  wait(1s)
  tab.click("My turn")
  wait(3s)
  expect text_of(tab, "#area") == "313" and text_of(tab, "#flicks") == "cells, in 1 flick"
}

test "Escape and another sheet both end a replay" {
  set_time_limit(120s)
  tab = tab_with_a_best()
  tab.click("Watch: Your best")
  wait(1s)
  tab.press("escape")
  expect text_of(tab, "#area") == "313"
  tab.click("Watch: Your best")
  wait(1s)
  tab.click(sheet("Gate"))
  wait(2s)
  expect text_of(tab, "#area") == "0" and not tab.is_visible("My turn")
}

test "Show me plays the computer's turn, which doesn't become the player's best" {
  set_time_limit(120s)
  tab = open_tab("/")
  tab.set_frame_rate(10)
  tab.click(sheet("Gate"))
  expect text_of(tab, "#yardstick-computer .cells") == "16,590"
  tab.click("Show me")
  wait(15s)
  expect tab.is_visible("The computer's turn") and text_of(tab, ".stamp b") == "16,590"
  expect best(tab) == ""
}

test "a replay shows each flick's arrow before it's made" {
  tab = open_tab("/")
  tab.click("Show me")

  // The first flick is 62 cells from the middle, at -40°, and its arrow is 79 cells long.
  expect has_arrow(tab, 1.5, 50.8)
  wait(800ms)
  expect not has_arrow(tab, 1.5, 50.8)
}
