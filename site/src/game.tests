import random
import test_tabs { css, open_tab, wait }
import ./helpers { color_at, dial, drag, is_inked, pull, sheet, text_of, two_turns }

with test_tabs

test "Undo takes back one flick, with its ink and its rotation" {
  tab = open_tab("/")
  expect tab.is_disabled("Undo") and tab.is_disabled("Clean sheet")
  drag(tab, (0.0, 0.0), (-85.0, 0.0))
  drag(tab, (212.0, 0.0), (212.0, 85.0))
  expect text_of(tab, "#turned") == "48°" and is_inked(tab, 180.0, -40.0)
  tab.click("Undo")
  expect text_of(tab, "#turned") == "0°" and text_of(tab, "#area") == "313"
  expect not is_inked(tab, 180.0, -40.0)
  tab.click("Undo")
  expect text_of(tab, "#area") == "0" and tab.is_disabled("Undo")
}

test "Undo stops a needle that's still gliding" {
  tab = open_tab("/")
  pull(tab, (100.0, 0.0), (100.0, 85.0))
  tab.pointer_up()
  wait(200ms)
  tab.click("Undo")
  wait(2s)
  expect text_of(tab, "#area") == "0"
}

test "a clean sheet can be undone too" {
  tab = open_tab("/")
  drag(tab, (0.0, 0.0), (-85.0, 0.0))
  tab.click("Clean sheet")
  expect text_of(tab, "#area") == "0"
  tab.click("Undo")
  expect text_of(tab, "#area") == "313"
}

test "Redo brings back what was undone, and saves it" {
  tab = open_tab("/")
  dial(tab, 50, 0, 50)
  dial(tab, 100, -90, 50)
  expect tab.is_disabled("Redo")
  for _ in 0..2 { tab.press("u") }
  tab.click("Redo")
  expect text_of(tab, "#turned, #area") == "0°|313"
  tab.press("r")
  expect text_of(tab, "#turned") == "48°" and tab.is_disabled("Redo")
  tab.reload()
  expect text_of(tab, "#flicks") == "cells, in 2 flicks"
}

test "any new step empties Redo" {
  tab = open_tab("/")
  dial(tab, 50, 0, 50)
  dial(tab, 50, 180, 20)
  tab.press("u")
  expect tab.is_enabled("Redo")
  tab.press(each("f", "c"))
  expect tab.is_disabled("Redo")
}

test "a flick that's undone in its glide goes on gliding when it's redone" {
  tab = open_tab("/")
  tab.press("f")
  wait(200ms)
  tab.press("u")
  tab.press("r")
  expect text_of(tab, "#advice") == "Gliding… Press the paper, or S, to catch it."
  wait(2s)
  expect text_of(tab, "#turned") == "48°"
}

test "each sheet has its own pins, ink and Undo" {
  tab = open_tab("/")
  drag(tab, (0.0, 0.0), (-85.0, 0.0))
  expect color_at(tab, 55.0, -55.0).a < 100
  tab.click(sheet("Posts"))
  expect text_of(tab, "#area") == "0" and tab.is_disabled("Undo")
  brass = color_at(tab, 55.0, -55.0)
  expect brass.a == 255 and brass.r > brass.b + 80

  // With no pin in the way, this would be 84°.
  drag(tab, (100.0, 0.0), (100.0, 109.0))
  expect text_of(tab, "#turned") != "84°" and text_of(tab, "#turned") != "0°"

  tab.click(sheet("Trio"))
  tab.click(sheet("Trio"))
  expect text_of(tab, "#area") == "313" and tab.is_enabled("Undo")
}

test "changing the sheet in the middle of a pull drops the needle" {
  tab = open_tab("/")
  pull(tab, (100.0, 0.0), (100.0, 85.0))
  tab.press_in(css("[aria-selected=true]"), "right")
  tab.pointer_up()
  wait(2s)
  expect tab.has_text(css("[aria-selected=true]"), "Gate") and text_of(tab, "#area") == "0"
}

test "an unfinished turn outlasts a reload, and can still be undone" {
  tab = open_tab("/")
  drag(tab, (0.0, 0.0), (-85.0, 0.0))
  drag(tab, (212.0, 0.0), (212.0, 85.0))
  tab.reload()
  expect text_of(tab, "#flicks") == "cells, in 2 flicks" and text_of(tab, "#turned") == "48°"
  tab.click("Undo")
  expect text_of(tab, "#area") == "313"
}

test "whatever has been done, each sheet is the same after a reload" {
  set_time_limit(120s)
  var rng = random.new(each(0..4))
  (tab, onlooker) = (open_tab("/"), open_tab("/"))
  onlooker.set_frame_rate(10)
  tab.set_frame_rate(10)
  for _ in 0..14 {
    match rng.below(9) {
      0 => tab.press("u")
      1 => tab.press("c")
      2 => tab.click(sheet("Trio"))
      3 => tab.click(sheet("Gate"))
      4 => tab.press("f")
      5 => tab.click("Show me")
      else => {
        tab.press("escape")
        dial(tab, rng.below(101), rng.below(361) - 180, 10 + rng.below(25))
      }
    }
  }

  // The player lets any glide end. The onlooker mustn't save its clean sheets by looking at them.
  for looking in [tab, onlooker] {
    for title in ["Gate", "Trio"] {
      looking.click(sheet(title))
      wait(2s)
    }
  }

  before = two_turns(tab)
  tab.reload()
  expect two_turns(tab) == before
}

test "two tabs keep each other's sheets, and on the same sheet the later change is kept" {
  (one, other) = (open_tab("/"), open_tab("/"))
  dial(one, 100, -90, 40)
  dial(other, 50, 0, 50)
  one.click(sheet("Gate"))
  dial(one, 50, 0, 40)
  other.reload()
  expect two_turns(other) == ["0°|273|cells, in 1 flick", "0°|313|cells, in 1 flick"]
}

test "an unfinished turn that's damaged gives a clean sheet" {
  tab = open_tab("/")
  damaged = each("nonsense", `{"first":[{"place":1,"angle":1,"strength":0}]}`)
  tab.store(:local, "unfinished", damaged)
  tab.reload()
  drag(tab, (0.0, 0.0), (-85.0, 0.0))
  expect text_of(tab, "#area") == "313"
}
