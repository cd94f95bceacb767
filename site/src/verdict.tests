import test_tabs { BrowserTab, css, open_tab, wait }
import ./helpers { gauges, play, play_up_to_last, text_of, trio_stars }
import ./rules/helpers as rules { flicks_of, good_turn, rough_turn }

with test_tabs

test "a turn isn't complete until the needle rests, and then it's measured" {
  set_time_limit(120s)
  tab = open_tab("/")
  play_up_to_last(tab, good_turn)
  expect text_of(tab, "#advice") == "This flick completes the turn."
  tab.click("Flick")
  wait(500ms)
  expect not tab.is_visible("Try again") and trio_stars(tab) == "0 of 3 stars"

  wait(1s)
  expect tab.is_visible("Try again") and trio_stars(tab) == "3 of 3 stars"
  expect text_of(tab, "#area") == "17,357" and text_of(tab, ".stamp b") == "17,357"
  expect text_of(tab, "#against-shapes")
    == "That's 44% less than the circle, and 24% less than the triangle."
  expect text_of(tab, "#against-best") == "It's your best on this sheet so far."

  tab.press("f")
  wait(2s)
  expect text_of(tab, "#flicks") == "cells, in 6 flicks"
  tab.click("Next sheet")
  expect tab.has_text(css("[aria-selected=true]"), "Gate") and text_of(tab, "#area") == "0"
}

test "a turn that's larger than the circle earns one star, and one between the shapes earns two" {
  set_time_limit(120s)
  tab = open_tab("/")
  play(tab, flicks_of("50.0.50_50.90.40_100.90.98"))
  expect gauges(tab) == "185°|43,490|cells, in 3 flicks"
  expect_result(tab, 1, "Turned around")

  tab.click("Try again")
  play(tab, flicks_of("50.-90.30") + rough_turn)
  expect text_of(tab, "#area") == "24,901"
  expect_result(tab, 2, "Smaller than the circle")
  expect text_of(tab, "#against-shapes")
    == "That's 20% less than the circle, and 7% more than the triangle."
}

fn expect_result(tab: BrowserTab, stars: Int, heading: Str) {
  expect tab.attribute(css(".notice .stars"), "aria-label") == "{stars} of 3 stars"
  expect trio_stars(tab) == "{stars} of 3 stars"
  expect text_of(tab, ".notice h2").replace("★", "").trim() == heading
}

test "a turn that ties with the best doesn't take its place" {
  set_time_limit(120s)
  tab = open_tab("/")
  play(tab, rough_turn)
  tab.click("Try again")
  play(tab, flicks_of("50.0.1_50.180.1") + rough_turn)
  expect gauges(tab) == "184°|18,876|cells, in 8 flicks"
  expect text_of(tab, "#against-best") == "It ties with your best."
  expect text_of(tab, "#yardstick-best .gap") == "level"
  tab.click("Work on this: Your best")
  expect gauges(tab) == "184°|18,876|cells, in 6 flicks"
}
