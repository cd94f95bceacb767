import test_tabs { css, open_tab, wait }
import ./helpers { best, play, play_into_last_glide, play_up_to_last, sheet, text_of, trio_stars }
import ./rules/helpers as rules { better_turn, good_turn }

with test_tabs

test "a turn isn't complete until the needle rests, and then it's measured" {
  set_time_limit(120s)
  tab = open_tab("/")
  play_up_to_last(tab, good_turn)
  expect text_of(tab, "#advice") == "This flick completes the turn."
  tab.click("Flick")
  wait(500ms)
  expect not tab.is_visible("Try again") and trio_stars(tab) == "0 of 3 stars"

  wait(1s)
  expect tab.is_visible("Try again") and trio_stars(tab) == "3 of 3 stars"
  expect text_of(tab, "#area") == "17,357" and text_of(tab, ".stamp b") == "17,357"
  expect text_of(tab, "#against-shapes")
    == "That's 44% less than the circle, and 24% less than the triangle."
  expect text_of(tab, "#against-best") == "It's your best on this sheet so far."

  tab.press("f")
  wait(2s)
  expect text_of(tab, "#flicks") == "cells, in 6 flicks"
  tab.click("Next sheet")
  expect tab.has_text(css("[aria-selected=true]"), "Gate") and text_of(tab, "#area") == "0"
}

test "a best outlasts a reload, and only a smaller blot replaces it" {
  set_time_limit(120s)
  tab = open_tab("/")
  play(tab, good_turn)
  tab.reload()
  expect trio_stars(tab) == "3 of 3 stars"
  play(tab, better_turn)
  expect text_of(tab, "#against-best") == "It's your best on this sheet, by 1,202 cells."
  tab.click("Try again")
  play(tab, good_turn)
  expect text_of(tab, "#against-best") == "Your best has 1,202 cells fewer."
}

test "when two tabs finish at about the same time, the smaller blot is kept" {
  set_time_limit(120s)
  (one, other) = (open_tab("/"), open_tab("/"))
  play_up_to_last(one, better_turn)
  play_up_to_last(other, good_turn)
  one.click("Flick")
  other.click("Flick")
  wait(2s)
  expect text_of(one, "#against-best").starts_with("It's your best")
  expect text_of(other, "#against-best") == "Your best has 1,202 cells fewer."
}

test "a turn is still measured when it can't be saved" {
  set_time_limit(120s)
  tab = open_tab("/")
  tab.set_storage_full(true)
  play(tab, good_turn)
  expect tab.is_visible("Try again") and text_of(tab, "#area") == "17,357"
}

test "a saved best that its flicks don't make earns no stars, and can't keep a real one out" {
  set_time_limit(120s)
  tab = open_tab("/")
  tab.store(:local, "bests", `{"by_sheet":{"first":{"area":0,"flicks":[]}}}`)
  tab.reload()
  expect trio_stars(tab) == "0 of 3 stars" and best(tab) == ""
  play(tab, good_turn)
  expect text_of(tab, "#against-best") == "It's your best on this sheet so far."
  tab.reload()
  expect best(tab) == "17,357"
}

test "a turn that's put aside in its last glide counts when it ends, and only on its own sheet" {
  set_time_limit(120s)
  tab = open_tab("/")
  play_into_last_glide(tab, good_turn)
  tab.click(sheet("Gate"))
  wait(2s)
  expect text_of(tab, "#area") == "0" and trio_stars(tab) == "0 of 3 stars"

  tab.click(sheet("Trio"))
  wait(2s)
  expect text_of(tab, "#area") == "17,357" and best(tab) == "17,357"
  tab.click(sheet("Gate"))
  expect best(tab) == "" and trio_stars(tab) == "3 of 3 stars"
}

test "a turn still counts if its tab is closed during its last glide" {
  set_time_limit(120s)
  tab = open_tab("/")
  play_into_last_glide(tab, good_turn)
  tab.close()

  later = open_tab("/")
  expect best(later) == "17,357" and later.is_visible("Try again")
}
