// Work on this, and the terms on which someone else's turn is borrowed.
import random
import test_tabs { open_tab }
import ./helpers {
  best, dial, gauges, is_borrowed, play, remove_flick, replace_flick, rough_link, sheet,
  tab_after_rough_turn, text_of, trio_stars,
}
import ./rules/helpers as rules { rough_turn }

with test_tabs

test "the player's best can be worked on and beaten" {
  tab = tab_after_rough_turn()
  tab.reload()
  expect text_of(tab, "#area") == "0"
  tab.click("Work on this: Your best")
  expect text_of(tab, "#area") == "18,876" and not is_borrowed(tab)
  replace_flick(tab, 4, 90, 10, 38)
  expect text_of(tab, "#against-best") == "It's your best on this sheet, by 773 cells."
  tab.click("Copy link")
  expect (tab.copied() else "").ends_with(
    "?turn=first_20.-90.55_10.-170.35_80.120.55_90.10.38_20.-10.30_15.-110.55"
  )

  tab.click("Undo")
  expect text_of(tab, "#area") == "18,876" and best(tab) == "18,103"
  tab.click("Redo")
  expect text_of(tab, "#area") == "18,103" and best(tab) == "18,103"
}

test "the computer's turn sets no best and adds no stars until it's smaller" {
  tab = open_tab("/")
  tab.click("Work on this: Computer")
  expect text_of(tab, ".stamp b") == "16,097" and best(tab) == ""
  expect text_of(tab, "#borrowed")
    == "This turn is borrowed. It sets no best and adds no stars unless it ends under 16,097 cells."
  replace_flick(tab, 7, 20, 73, 45)
  expect text_of(tab, ".stamp b") == "16,099"
    and best(tab) == ""
    and trio_stars(tab) == "0 of 3 stars"
  tab.click("Undo")
  replace_flick(tab, 1, 81, -39, 46)
  expect best(tab) == "16,094" and trio_stars(tab) == "3 of 3 stars"
  expect text_of(tab, "#borrowed, #against-best")
    == "This turn was borrowed at 16,097 cells, and beats that by 3.|It's your best on this sheet so far."
}

test "a friend's turn is still borrowed after a reload, but not after a clean sheet" {
  set_time_limit(120s)
  tab = open_tab(rough_link)
  tab.set_frame_rate(10)
  tab.click("Work on this")
  remove_flick(tab, 6)
  tab.reload()
  tab.click("My turn")
  dial(tab, 15, -110, 55)
  expect text_of(tab, ".stamp b") == "18,876" and best(tab) == "" and is_borrowed(tab)
  tab.click("Clean sheet")
  play(tab, rough_turn)
  expect best(tab) == "18,876" and not is_borrowed(tab)
}

test "a borrowed turn that's smaller than the player's best isn't said to be it, or to tie" {
  tab = tab_after_rough_turn()
  expect text_of(tab, "#against-best") != ""
  tab.click("Work on this: Computer")
  expect best(tab) == "18,876" and text_of(tab, "#against-best") == ""
  tab.click("Work on this: Your best")
  expect not is_borrowed(tab)
}

test "Work on this is one step, and Undo and Redo bring a turn back borrowed or not" {
  tab = open_tab("/")
  dial(tab, 50, 0, 50)
  tab.click("Work on this: Computer")
  tab.click("Clean sheet")
  steps = [("u", "16,097", true), ("u", "313", false), ("r", "16,097", true), ("r", "0", false)]
  for (key, area, was_borrowed) in steps {
    tab.press(key)
    expect text_of(tab, "#area") == area and is_borrowed(tab) == was_borrowed
  }

  expect best(tab) == ""
}

test "a complete borrowed turn outlasts a change of sheet and a reload, right back to no flicks" {
  tab = open_tab("/")
  tab.set_frame_rate(10)
  tab.click("Work on this: Computer")
  tab.click(sheet("Gate"))
  expect not is_borrowed(tab)
  tab.click(sheet("Trio"))
  tab.reload()
  expect text_of(tab, ".stamp b") == "16,097" and is_borrowed(tab) and best(tab) == ""
  for _ in 0..7 { tab.press("u") }
  tab.reload()
  expect gauges(tab) == "0°|0|cells, in 0 flicks" and is_borrowed(tab)
  tab.click("Clean sheet")
  tab.reload()
  expect not is_borrowed(tab)
}

test "no mix of steps in two tabs makes the computer's turn a best" {
  set_time_limit(120s)
  var rng = random.new(each(0..3))
  tabs = [open_tab("/"), open_tab("/")]
  for tab in tabs { tab.set_frame_rate(4) }
  for _ in 0..16 {
    tab = tabs[rng.below(2)]
    flicks = text_of(tab, "#flicks")
    match rng.below(8) {
      0 => tab.press("u")
      1 => tab.press("r")
      2 => tab.reload()
      3 => tab.set_storage_full(rng.below(2) == 0)
      _ if flicks == "cells, in 7 flicks" and tab.is_enabled("Rework flick 7") => {
        remove_flick(tab, 7)
      }
      _ if flicks == "cells, in 6 flicks" => dial(tab, 20, 72, 45)
      else => tab.click("Work on this: Computer")
    }

    expect best(tab) == "" and (is_borrowed(tab) or text_of(tab, "#area") == "0")
  }
}
