// Catching the gliding needle, and what becomes of the catch afterward.
import test_tabs { BrowserTab, css, open_tab, wait }
import ./helpers {
  best, canvas, dial, gauges, in_pixels, listed, opening, point, set_sliders, tab_with_saved,
  text_of,
}
import ./rules/helpers as rules { flicks_of, rough_turn }

with test_tabs

fn figure(tab: BrowserTab, selector: Str) -> Int {
  text_of(tab, selector).replace(",", "").replace("°", "").to_int() else panic("that's no figure")
}

// Left alone, this slide would stain 313 cells.
fn tab_in_a_slide() -> BrowserTab {
  tab = open_tab("/")
  set_sliders(tab, 50, 0, 50)
  tab.click("Flick")
  wait(300ms)
  tab
}

fn expect_a_caught_slide(tab: BrowserTab, area: Int) {
  expect 250 <= area <= 295 and figure(tab, "#area") == area
  wait(2s)
  expect figure(tab, "#area") == area and listed(tab, "Cells") == ["caught {area}"]
}

// Plays five flicks, and leaves a sixth gliding. Left alone, it would overshoot.
fn tab_in_the_last_swing() -> BrowserTab {
  tab = tab_with_saved(rough_turn[..5])
  expect gauges(tab) == opening
  set_sliders(tab, 15, -110, 60)
  tab.set_frame_rate(60)
  tab.click("Flick")
  tab
}

fn catch_between(tab: BrowserTab, least: Int, most: Int) {
  for _ in 0..100 {
    if figure(tab, "#turned") >= least { break }
    wait(20ms)
  }

  expect least <= figure(tab, "#turned") <= most
  tab.press("s")
}

test "S stops the needle where it is, and the next flick has its whole glide" {
  tab = tab_in_a_slide()
  area = figure(tab, "#area")
  tab.press("s")
  expect_a_caught_slide(tab, area)
  tab.type("Strength", "40")
  expect text_of(tab, "#next-area") == "+72"
  dial(tab, 50, 0, 40)
  expect listed(tab, "Cells") == ["caught {area}", "72"]
}

test "a press on a corner or on the needle catches it, and dragging on begins no pull" {
  tab = tab_in_a_slide()
  area = figure(tab, "#area")
  (x, y) = each((-245.0, -245.0), (70.0, 0.0))
  is_touch = each(false, true)
  if is_touch {
    tab.finger_down(canvas(), in_pixels(tab, x), in_pixels(tab, y))
  } else {
    point(tab, x, y)
    tab.pointer_down()
  }

  expect_a_caught_slide(tab, area)
  for down in [0.0, 90.0] {
    if is_touch {
      tab.finger_move(canvas(), in_pixels(tab, 70.0), in_pixels(tab, down))
    } else {
      point(tab, 70.0, down)
    }

    expect tab.count(css(".pulling")) == 0
  }

  if is_touch { tab.finger_up() } else { tab.pointer_up() }
  expect_a_caught_slide(tab, area)
}

test "a flick that's left alone isn't marked, and S does nothing once it rests" {
  tab = tab_in_the_last_swing()
  for _ in 0..2 {
    wait(2s)
    expect gauges(tab) == "194°|20,970|cells, in 6 flicks" and tab.is_visible("Flick")
    expect listed(tab, "Cells")[5] == "3,917" and tab.count(css(".caught")) == 0
    tab.press("s")
  }

  tab.click("Undo")
  expect gauges(tab) == opening
}

test "a needle that's caught facing backward completes the turn, and sets a best that lasts" {
  tab = tab_in_the_last_swing()
  catch_between(tab, 182, 187)
  area = figure(tab, "#area")
  expect 18_186 < area < 19_944 and text_of(tab, "#flicks") == "cells, in 6 flicks"
  expect tab.attribute(css(".notice .stars"), "aria-label") == "3 of 3 stars"
  expect best(tab) == area.with_commas()
  tab.reload()
  expect best(tab) == area.with_commas() and figure(tab, "#area") == 0
}

test "a flick and its catch are one step of Undo, and Redo goes back to the catch" {
  tab = tab_in_the_last_swing()
  catch_between(tab, 150, 175)
  caught = gauges(tab)
  expect best(tab) == "" and tab.attribute(css("form .primary"), "aria-disabled") == "false"
  tab.click("Undo")
  expect gauges(tab) == opening
  tab.click("Redo")
  expect gauges(tab) == caught
  wait(2s)
  expect gauges(tab) == caught and tab.count(css(".caught")) == 1
  tab.reload()
  expect gauges(tab) == caught
  dial(tab, 50, 0, 10)
  expect text_of(tab, "#flicks") == "cells, in 7 flicks"
}

test "a replay can't be caught, and nor can the player's needle behind it" {
  tab = tab_in_a_slide()
  tab.set_frame_rate(10)
  tab.click("Show me")
  for pause in [0ms, 900ms] {
    wait(pause)
    tab.press("s")
    point(tab, 0.0, 0.0)
    tab.pointer_down()
    tab.pointer_up()
  }

  gliding = figure(tab, "#area")
  wait(100ms)
  expect 0 < gliding < figure(tab, "#area") and not text_of(tab, "#advice").contains("catch")
  wait(12s)
  expect text_of(tab, ".stamp b") == "16,097" and tab.count(css(".caught")) == 0
  tab.click("My turn")
  expect listed(tab, "Cells") == ["313"]
}

test "a link, Watch and Work on this all give the turn with its catch" {
  set_time_limit(120s)
  tab = tab_in_the_last_swing()
  catch_between(tab, 182, 187)
  (caught, cells) = (gauges(tab), listed(tab, "Cells"))
  tab.set_frame_rate(10)
  tab.click("Copy link")
  (_, query) = (tab.copied() else "").cut('?')
  friend = open_tab("/?{query else ""}", browser: "friend")
  friend.set_frame_rate(10)
  tab.click("Watch: Your best")
  wait(12s)
  for watcher in [tab, friend] {
    expect gauges(watcher) == caught and listed(watcher, "Cells") == cells
  }

  friend.click("Work on this")
  friend.visit("/")
  expect gauges(friend) == caught and listed(friend, "Cells") == cells and best(friend) == ""
}

test "a saved needle that was caught doesn't glide again, and is marked in the list" {
  tab = tab_with_saved(flicks_of("50.0.50.c72_50.0.10_50.0.50.c20"))
  for _ in 0..2 {
    expect gauges(tab) == "0°|297|cells, in 3 flicks"
    expect listed(tab, "Cells") == ["caught 273", "4", "caught 20"]
    wait(2s)
  }
}

test "a change before a caught flick keeps its catch, as was forecast" {
  tab = tab_with_saved(flicks_of("50.0.10_50.0.50.c72"))
  tab.click("Rework flick 1")
  tab.type("Strength", "20")
  wait(1s)
  expect text_of(tab, "#next-area") == "→ 291"
  tab.click("Replace")
  expect listed(tab, "Cells") == ["219", "caught 72"]
}

test "a flick that's aimed to replace a caught one is forecast and made with its whole glide" {
  tab = tab_with_saved(flicks_of("50.0.50.c72"))
  tab.click("Rework flick 1")
  expect text_of(tab, "#advice").ends_with("which was caught. A new aim will glide to its end.")
  for strength in ["49", "50"] { tab.type("Strength", strength) }
  wait(1s)
  expect text_of(tab, "#next-area") == "→ 313"
  tab.click("Replace")
  expect listed(tab, "Cells") == ["313"]
}

test "Replace with no new aim keeps a catch, and no other flick inherits it" {
  tab = tab_with_saved(flicks_of("50.0.30.c9"))
  for key in ["n", "f"] { tab.press(key) }
  expect listed(tab, "Cells") == ["caught 210"]

  // Left alone, each of these slides 40½ cells.
  tab.press("f")
  wait(2s)
  expect listed(tab, "Cells") == ["caught 210", "40"]
  for key in ["n", "i", "f"] { tab.press(key) }
  expect listed(tab, "Cells") == ["241", "caught 9", "41"]
}

test "a borrowed turn whose new flick is caught is saved so, and stays borrowed" {
  tab = open_tab("/")
  tab.click("Work on this: Computer")
  for key in ["p", "x"] { tab.press(key) }
  set_sliders(tab, 20, 72, 45)
  tab.click("Flick")
  wait(200ms)
  tab.press("s")
  caught = gauges(tab)
  tab.reload()
  expect gauges(tab) == caught and tab.count(css(".caught")) == 1 and best(tab) == ""
  expect text_of(tab, "#borrowed").ends_with("unless it ends under 16,097 cells.")
}
