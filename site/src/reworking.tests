import test_tabs { css, open_tab, wait }
import ./helpers {
  best, canvas, dial, gauges, in_pixels, is_inked, listed, play, pull, replace_flick, set_sliders,
  sheet, tab_after_rough_turn, tab_with_saved, text_of,
}
import ./rules/helpers as rules { flicks_of, repeated, rough_turn }

with test_tabs

const rough = "184°|18,876|cells, in 6 flicks"

test "choosing a flick shows the paper as it was before it, and that flick on the sliders" {
  tab = tab_after_rough_turn()
  expect gauges(tab) == rough and tab.count(css(".stamp")) == 1
  tab.click("Rework flick 4")
  expect gauges(tab) == "110°|15,542|cells, in 3 flicks" and tab.count(css(".stamp")) == 0
  expect text_of(tab, ".amount") == "90%|10°|40%" and tab.is_focused("Place")
  expect text_of(tab, "[aria-current=true]") == "4" and listed(tab, "Cells").size == 6
  expect is_inked(tab, -60.0, -20.0)
  tab.click("Rework flick 1")
  expect not is_inked(tab, -60.0, -20.0) and text_of(tab, ".amount") == "20%|-90°|55%"
}

test "calling a choice off changes nothing" {
  set_time_limit(120s)
  tab = tab_after_rough_turn()
  for way in ["key", "button", "sheet", "replay"] {
    tab.click("Rework flick 4")
    tab.type("Strength", "38")
    wait(1s)
    match way {
      "key" => tab.press("escape")
      "button" => tab.click("Cancel")
      "sheet" => for title in ["Gate", "Trio"] { tab.click(sheet(title)) }
      else => for button in ["Show me", "My turn"] { tab.click(button) }
    }

    expect gauges(tab) == rough and best(tab) == "18,876" and tab.is_visible("Try again")
  }

  tab.click("Undo")
  expect text_of(tab, "#flicks") == "cells, in 5 flicks" and text_of(tab, "#next-area") == ""
  expect text_of(tab, ".amount") == "100%|-90°|50%"
}

test "a replaced flick gives its result at once, and Undo doesn't take the best away" {
  tab = tab_after_rough_turn()
  replace_flick(tab, 4, 90, 10, 38)
  expect gauges(tab) == "183°|18,103|cells, in 6 flicks" and text_of(tab, "#dropped") == ""
  expect text_of(tab, "#against-best") == "It's your best on this sheet, by 773 cells."
  tab.click("Undo")
  expect gauges(tab) == rough and best(tab) == "18,103"
}

test "a flick can be inserted before the chosen one" {
  tab = tab_after_rough_turn()
  tab.click("Rework flick 4")
  tab.click("Insert before")
  set_sliders(tab, 50, 180, 10)
  tab.click("Insert")
  expect gauges(tab) == "184°|18,404|cells, in 7 flicks" and tab.is_visible("Try again")
  expect listed(tab, "Cells")[3] == "6" and listed(tab, "Angle")[3..5] == ["180°", "10°"]

  // The next choice begins by replacing again.
  tab.click("Rework flick 2")
  expect tab.is_checked("Replace 2")
}

test "a turn that a removal leaves unfinished is saved, and can be played on" {
  tab = tab_after_rough_turn()
  tab.click("Rework flick 5")
  tab.click("Remove")
  expect gauges(tab) == "178°|20,610|cells, in 5 flicks" and tab.is_visible("Flick")
  tab.reload()
  expect gauges(tab) == "178°|20,610|cells, in 5 flicks" and best(tab) == "18,876"
  dial(tab, 50, 0, 10)
  expect text_of(tab, "#flicks") == "cells, in 6 flicks"
}

test "the page says how many flicks were dropped, and one Undo brings them back" {
  tab = tab_after_rough_turn()
  replace_flick(tab, 5, 15, -110, 58)
  expect gauges(tab) == "184°|20,935|cells, in 5 flicks"
  expect text_of(tab, "#dropped") == "The turn was complete sooner, so 1 flick was dropped."
  tab.click("Undo")
  expect gauges(tab) == rough and text_of(tab, "#dropped") == ""
}

test "a blocked flick is made again like any other" {
  tab = open_tab("/")
  play(tab, flicks_of("100.-90.60_100.-90.60_100.-90.50"))
  replace_flick(tab, 1, 100, -90, 30)
  expect listed(tab, "Cells") == ["3,665", "13,646", "5,211"]
}

test "a pull by mouse or finger takes the needle from where it lay, and makes the change" {
  tab = open_tab("/")
  play(tab, flicks_of("50.90.20_50.90.20_50.90.20"))
  tab.click("Rework flick 1")
  if each(true, false) {
    pull(tab, (0.0, 0.0), (-85.0, 0.0))
    tab.pointer_up()
  } else {
    tab.finger_down(canvas(), in_pixels(tab, 0.0), in_pixels(tab, 0.0))
    tab.finger_move(canvas(), in_pixels(tab, -85.0), in_pixels(tab, 0.0))
    tab.finger_up()
  }

  expect listed(tab, "Angle") == ["0°", "90°", "90°"] and listed(tab, "Cells")[0] == "313"
}

test "no flick can be chosen during a glide or a replay" {
  tab = open_tab("/")
  tab.press("f")
  expect tab.is_disabled("Rework flick 1")
  wait(2s)
  expect tab.is_enabled("Rework flick 1")
  tab.click("Show me")
  wait(1900ms)
  expect tab.is_disabled("Rework flick 1") and listed(tab, "Place")[0] == "81%"
}

test "a double click on Replace makes one change, and no flick after it" {
  tab = open_tab("/")
  dial(tab, 50, 0, 50)
  tab.click("Rework flick 1")
  tab.type("Strength", "40")
  tab.double_click("Replace")
  expect listed(tab, "Strength") == ["40%"]
}

test "a turn can be reworked by keys alone" {
  tab = tab_after_rough_turn()
  for key in ["x", "i", "p", "n", "p", "p"] { tab.press(key) }
  expect text_of(tab, "[aria-current=true]") == "4" and tab.is_focused("Place")
  for key in ["tab", "tab", "left", "left"] { tab.press(key) }
  expect text_of(tab, ".amount") == "90%|10°|38%"

  // The slider that has the focus follows the choice too.
  for key in ["n", "p"] { tab.press(key) }
  expect tab.value("Strength") == "40"
  for key in ["tab", "tab", "left", "left", "f"] { tab.press(key) }
  expect text_of(tab, ".stamp b") == "18,103"

  for key in ["n", "p", "i", "f"] { tab.press(key) }
  expect listed(tab, "Place")[..3] == ["20%", "20%", "10%"]
  for key in ["n", "x"] { tab.press(key) }
  expect text_of(tab, ".stamp b") == "18,103"
}

test "Undo, Redo, a clean sheet and Work on this each end a choice" {
  tab = tab_after_rough_turn()
  for button in ["Undo", "Redo", "Work on this: Computer", "Clean sheet"] {
    tab.click("Rework flick 4")
    tab.type("Strength", "38")
    tab.click(button)
    wait(2s)
    expect not tab.is_visible("Cancel") and text_of(tab, "#next-area") == ""
  }

  expect best(tab) == "18,876"
}

test "a change or Work on this empties Redo, and a choice that's called off doesn't" {
  tab = tab_after_rough_turn()
  for key in ["u", "p", "escape"] { tab.press(key) }
  expect tab.is_enabled("Redo")
  if each(true, false) {
    replace_flick(tab, 1, 50, 0, 50)
  } else {
    tab.click("Work on this: Computer")
  }

  expect tab.is_disabled("Redo")
}

test "a turn of 200 flicks can be reworked at either end" {
  set_time_limit(120s)
  tab = tab_with_saved(repeated(flicks_of("50.0.20_50.180.20"), 100))
  for (key, number) in [("n", "1"), ("p", "200")] {
    tab.press("escape")
    tab.press(key)
    wait(100ms)
    expect text_of(tab, "[aria-current=true]") == number
    expect tab.bounding_box(css("[aria-current=true]"))
      .overlaps(tab.bounding_box(css("#flick-list")))
  }

  tab.type("Strength", "50")
  wait(1s)
  foreseen = text_of(tab, "#next-area")
  tab.press("f")

  // The point has been as far as column 368, and the last slide takes the eye to column 55.
  expect foreseen == "→ 314" and gauges(tab) == "0°|314|cells, in 200 flicks"
}

test "the sliders forget a removed flick's new aim, and keep that of one that's replaced" {
  set_time_limit(120s)
  tab = open_tab("/")
  play(tab, rough_turn[..5])
  tab.click("Rework flick 4")
  tab.type("Strength", "38")
  tab.click("Remove")
  expect text_of(tab, "#area, #flicks") == "16,243|cells, in 4 flicks"
  expect text_of(tab, ".amount") == "20%|-10°|30%"

  tab.click("Undo")
  tab.click("Rework flick 4")
  expect text_of(tab, ".amount") == "90%|10°|40%"
  tab.type("Strength", "38")
  tab.click("Replace")
  wait(1s)
  expect text_of(tab, "#area") == "16,831" and text_of(tab, ".amount") == "90%|10°|38%"
  expect text_of(tab, "#next-turned, #next-area") == ""
}
