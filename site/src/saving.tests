import random
import test_tabs { BrowserTab, css, open_tab, wait }
import ./helpers { canvas, dial, gauges, replace_flick, sheet, text_of, two_turns }

with test_tabs

const warning = "Your turn can't be saved in this browser, and will be lost when you leave."

fn warnings(tab: BrowserTab) -> List<Text> {
  tab.texts(css("[role=alert]")).filter(text => not text.is_empty())
}

test "a turn that can't be saved gets one warning, until a save works" {
  tab = open_tab("/")
  tab.set_frame_rate(10)
  tab.set_storage_full(true)
  dial(tab, 20, -90, 55)
  expect text_of(tab, "#area") == "11,863" and warnings(tab) == [warning]
  dial(tab, 10, -170, 35)
  expect text_of(tab, "#area") == "14,126" and warnings(tab) == [warning]

  tab.set_storage_full(false)
  dial(tab, 80, 120, 55)
  expect warnings(tab).is_empty()
  tab.reload()
  expect gauges(tab) == "110°|15,542|cells, in 3 flicks" and warnings(tab).is_empty()
}

// Changes the turn in one of the ways that a player can.
fn take_a_step(tab: BrowserTab, way: Int) {
  match way {
    0 if tab.is_enabled("Undo") => tab.press("u")
    1 if tab.is_enabled("Redo") => tab.press("r")
    2 if tab.is_enabled("Clean sheet") => tab.press("c")
    _ if tab.is_visible("Try again") => for key in ["p", "x"] { tab.press(key) }
    3 => tab.click("Work on this: Computer")
    4 => for key in ["f", "s"] { tab.press(key) }
    else => tab.press("f")
  }

  wait(2s)
}

test "after any step, either the player is warned or leaving would lose no turn" {
  set_time_limit(120s)
  var rng = random.new(each(0..3))
  (tab, later) = (open_tab("/"), open_tab("/"))
  tab.set_frame_rate(4)
  tab.type("Strength", "20")
  for is_full in [true, true, false, true, false, true, true, true, false] {
    tab.click(sheet(if rng.below(2) == 0 { "Trio" } else { "Gate" }))
    tab.set_storage_full(is_full)
    take_a_step(tab, rng.below(8))
    if warnings(tab).is_empty() {
      later.reload()
      expect two_turns(later) == two_turns(tab)
    } else {
      expect is_full and warnings(tab) == [warning]
    }
  }
}

test "the warning stays in sight wherever the page is scrolled, and never covers the paper" {
  (width, height) = each((320, 568), (568, 320), (600, 620), (1280, 800))
  tab = open_tab("/")
  tab.resize(width, height)
  tab.set_frame_rate(4)
  tab.set_storage_full(true)
  tab.press("f")
  for _ in 0..4 {
    (box, paper) = (tab.bounding_box(css("#unsaved")), tab.bounding_box(canvas()))
    expect box.y > -1.0 and box.y + box.height < F64(height) + 1.0 and not box.overlaps(paper)
    tab.scroll_by(css("#unsaved"), 0.0, 250.0)
  }
}

test "the warning doesn't come up afresh at each flick, but does after a save has worked" {
  tab = open_tab("/")
  tab.resize(320, 568)
  tab.set_frame_rate(4)

  // On this screen, the page has to scroll to show a new warning.
  for (is_full, is_announced) in [(true, true), (true, false), (false, false), (true, true)] {
    tab.scroll_by(canvas(), 0.0, -1000.0)
    tab.set_storage_full(is_full)
    tab.press("f")
    wait(2s)
    expect (tab.bounding_box(css("html")).y < 0.0) == is_announced
  }
}

test "reworking a complete borrowed turn that can't be saved brings up no second warning" {
  tab = open_tab("/")
  tab.set_storage_full(true)
  tab.click("Work on this: Computer")
  replace_flick(tab, 7, 20, 73, 45)
  expect text_of(tab, ".stamp b") == "16,099" and warnings(tab) == [warning]

  // A best that can't be saved does have a notice of its own.
  tab.click("Undo")
  replace_flick(tab, 1, 81, -39, 46)
  expect warnings(tab).size == 2
}
