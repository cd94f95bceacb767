import test_tabs { css, open_tab, wait }
import ./helpers { play_up_to_last, text_of, trio_stars }
import ./rules/helpers as rules { good_turn }

with test_tabs

test "a turn isn't complete until the needle rests, and then it's measured" {
  set_time_limit(120s)
  tab = open_tab("/")
  play_up_to_last(tab, good_turn)
  expect text_of(tab, "#advice") == "This flick completes the turn."
  tab.click("Flick")
  wait(500ms)
  expect not tab.is_visible("Try again") and trio_stars(tab) == "0 of 3 stars"

  wait(1s)
  expect tab.is_visible("Try again") and trio_stars(tab) == "3 of 3 stars"
  expect text_of(tab, "#area") == "17,357" and text_of(tab, ".stamp b") == "17,357"
  expect text_of(tab, "#against-shapes")
    == "That's 44% less than the circle, and 24% less than the triangle."
  expect text_of(tab, "#against-best") == "It's your best on this sheet so far."

  tab.press("f")
  wait(2s)
  expect text_of(tab, "#flicks") == "cells, in 6 flicks"
  tab.click("Next sheet")
  expect tab.has_text(css("[aria-selected=true]"), "Gate") and text_of(tab, "#area") == "0"
}
