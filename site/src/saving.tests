// What the page saves, in one tab or several, and what it says when it can't.
import random
import test_tabs { BrowserTab, css, open_tab, wait }
import ./helpers {
  canvas, dial, gauges, is_borrowed, play, play_into_last_glide, play_up_to_last, remove_flick,
  replace_flick, sheet, tab_with_saved, text_of, trio_stars, two_turns,
}
import ./rules/computer
import ./rules/helpers as rules { better_turn, good_turn }

with test_tabs

const warning = "Your turn can't be saved in this browser, and will be lost when you leave."

fn warnings(tab: BrowserTab) -> List<Text> {
  tab.texts(css("[role=alert]")).filter(text => not text.is_empty())
}

test "a turn that can't be saved gets one warning, until a save works" {
  tab = open_tab("/")
  tab.set_frame_rate(10)
  tab.set_storage_full(true)
  dial(tab, 20, -90, 55)
  expect text_of(tab, "#area") == "11,863" and warnings(tab) == [warning]
  dial(tab, 10, -170, 35)
  expect text_of(tab, "#area") == "14,126" and warnings(tab) == [warning]

  tab.set_storage_full(false)
  dial(tab, 80, 120, 55)
  expect warnings(tab).is_empty()
  tab.reload()
  expect gauges(tab) == "110°|15,542|cells, in 3 flicks" and warnings(tab).is_empty()
}

test "a tab whose save has failed can't save again once another tab has, until it's reloaded" {
  (first, second) = (open_tab("/"), open_tab("/"))
  for tab in [first, second] { tab.set_frame_rate(10) }
  first.set_storage_full(true)
  dial(first, 20, -90, 55)
  expect warnings(first) == [warning]

  first.set_storage_full(false)
  second.click(sheet("Gate"))
  dial(second, 20, -90, 55)
  expect warnings(second).is_empty()
  dial(first, 10, -170, 35)
  expect text_of(first, "#area") == "14,126" and warnings(first) == [warning]

  first.reload()
  expect warnings(first).is_empty()
  expect two_turns(first) == ["34°|6,743|cells, in 1 flick", "0°|0|cells, in 0 flicks"]
}

test "a borrowed turn that glides to its end doesn't erase what another tab saved meanwhile" {
  (one, other) = (open_tab("/"), open_tab("/"))
  one.click("Work on this: Computer")
  remove_flick(one, 7)
  play_into_last_glide(one, computer.turn(:first)[6..])
  expect not one.is_visible("Try again")
  dial(other, 50, 0, 50)
  expect one.is_visible("Try again")
  other.reload()
  expect text_of(other, "#area") == "313" and not is_borrowed(other)
}

// Changes the turn in one of the ways that a player can.
fn take_a_step(tab: BrowserTab, way: Int) {
  match way {
    0 if tab.is_enabled("Undo") => tab.press("u")
    1 if tab.is_enabled("Redo") => tab.press("r")
    2 if tab.is_enabled("Clean sheet") => tab.press("c")
    _ if tab.is_visible("Try again") => for key in ["p", "x"] { tab.press(key) }
    3 => tab.click("Work on this: Computer")
    4 => for key in ["f", "s"] { tab.press(key) }
    else => tab.press("f")
  }

  wait(2s)
}

test "after any step, either the player is warned or leaving would lose no turn" {
  set_time_limit(120s)
  var rng = random.new(each(0..3))
  (tab, later) = (open_tab("/"), open_tab("/"))
  tab.set_frame_rate(4)
  tab.type("Strength", "20")
  for is_full in [true, true, false, true, false, true, true, true, false] {
    tab.click(sheet(if rng.below(2) == 0 { "Trio" } else { "Gate" }))
    tab.set_storage_full(is_full)
    take_a_step(tab, rng.below(8))
    if warnings(tab).is_empty() {
      later.reload()
      expect two_turns(later) == two_turns(tab)
    } else {
      expect is_full and warnings(tab) == [warning]
    }
  }
}

test "the warning stays in sight wherever the page is scrolled, and never covers the paper" {
  (width, height) = each((320, 568), (568, 320), (600, 620), (1280, 800))
  tab = open_tab("/")
  tab.resize(width, height)
  tab.set_frame_rate(4)
  tab.set_storage_full(true)
  tab.press("f")
  for _ in 0..4 {
    (box, paper) = (tab.bounding_box(css("#unsaved")), tab.bounding_box(canvas()))
    expect box.y > -1.0 and box.y + box.height < F64(height) + 1.0 and not box.overlaps(paper)
    tab.scroll_by(css("#unsaved"), 0.0, 250.0)
  }
}

test "the warning doesn't come up afresh at each flick, but does after a save has worked" {
  tab = open_tab("/")
  tab.resize(320, 568)
  tab.set_frame_rate(4)

  // On this screen, the page has to scroll to show a new warning.
  for (is_full, is_announced) in [(true, true), (true, false), (false, false), (true, true)] {
    tab.scroll_by(canvas(), 0.0, -1000.0)
    tab.set_storage_full(is_full)
    tab.press("f")
    wait(2s)
    expect (tab.bounding_box(css("html")).y < 0.0) == is_announced
  }
}

test "reworking a complete borrowed turn that can't be saved brings up no second warning" {
  tab = open_tab("/")
  tab.set_storage_full(true)
  tab.click("Work on this: Computer")
  replace_flick(tab, 7, 20, 73, 45)
  expect text_of(tab, ".stamp b") == "16,099" and warnings(tab) == [warning]

  // A best that can't be saved does have a notice of its own.
  tab.click("Undo")
  replace_flick(tab, 1, 81, -39, 46)
  expect warnings(tab).size == 2
}

test "whatever has been done, each sheet is the same after a reload" {
  set_time_limit(120s)
  var rng = random.new(each(0..4))
  (tab, onlooker) = (open_tab("/"), open_tab("/"))
  onlooker.set_frame_rate(10)
  tab.set_frame_rate(10)
  for _ in 0..14 {
    match rng.below(9) {
      0 => tab.press("u")
      1 => tab.press("c")
      2 => tab.click(sheet("Trio"))
      3 => tab.click(sheet("Gate"))
      4 => tab.press("f")
      5 => tab.click("Show me")
      else => {
        tab.press("escape")
        dial(tab, rng.below(101), rng.below(361) - 180, 10 + rng.below(25))
      }
    }
  }

  // The player lets any glide end. The onlooker mustn't save its clean sheets by looking at them.
  for looking in [tab, onlooker] {
    for title in ["Gate", "Trio"] {
      looking.click(sheet(title))
      wait(2s)
    }
  }

  before = two_turns(tab)
  tab.reload()
  expect two_turns(tab) == before
}

test "two tabs keep each other's sheets, and on the same sheet the later change is kept" {
  (one, other) = (open_tab("/"), open_tab("/"))
  dial(one, 100, -90, 40)
  dial(other, 50, 0, 50)
  one.click(sheet("Gate"))
  dial(one, 50, 0, 40)
  other.reload()
  expect two_turns(other) == ["0°|273|cells, in 1 flick", "0°|313|cells, in 1 flick"]
}

test "a tab that only reopens a borrowed turn doesn't save it over another tab's turn" {
  one = open_tab("/")
  one.click("Work on this: Computer")
  onlooker = open_tab("/")
  expect is_borrowed(onlooker)
  one.click("Clean sheet")
  dial(one, 50, 0, 50)
  one.reload()
  expect text_of(one, "#area") == "313" and not is_borrowed(one)
}

test "coming back to a complete turn doesn't erase what another tab has saved since" {
  one = tab_with_saved(computer.turn(:first))
  other = open_tab("/")
  dial(other, 50, 0, 50)
  for title in ["Gate", "Trio"] { one.click(sheet(title)) }
  other.reload()
  expect text_of(other, "#area") == "313"
}

test "a best outlasts a reload, and only a smaller blot replaces it" {
  set_time_limit(120s)
  tab = open_tab("/")
  play(tab, good_turn)
  tab.reload()
  expect trio_stars(tab) == "3 of 3 stars"
  play(tab, better_turn)
  expect text_of(tab, "#against-best") == "It's your best on this sheet, by 1,202 cells."
  tab.click("Try again")
  play(tab, good_turn)
  expect text_of(tab, "#against-best") == "Your best has 1,202 cells fewer."
}

test "when two tabs finish at about the same time, the smaller blot is kept" {
  set_time_limit(120s)
  (one, other) = (open_tab("/"), open_tab("/"))
  play_up_to_last(one, better_turn)
  play_up_to_last(other, good_turn)
  one.click("Flick")
  other.click("Flick")
  wait(2s)
  expect text_of(one, "#against-best").starts_with("It's your best")
  expect text_of(other, "#against-best") == "Your best has 1,202 cells fewer."
}

test "a turn is still measured when it can't be saved" {
  set_time_limit(120s)
  tab = open_tab("/")
  tab.set_storage_full(true)
  play(tab, good_turn)
  expect tab.is_visible("Try again") and text_of(tab, "#area") == "17,357"
}
