// The keys, and the page as a whole.
import test_tabs { BrowserTab, css, open_tab, wait }
import ./helpers { gauges, listed, play, set_sliders, tab_with_saved }
import ./rules/helpers as rules { flicks_of, rough_turn }

with test_tabs

// Holds a key for three seconds while it repeats, and then waits for the needle to rest.
fn hold(tab: BrowserTab, key: Str) {
  tab.key_down(key)
  for _ in 0..12 {
    wait(250ms)
    tab.key_repeat(key)
  }

  tab.key_up(key)
  wait(2s)
}

test "holding F makes one change, and pressing it again makes a flick" {
  set_time_limit(120s)
  tab = open_tab("/")
  play(tab, rough_turn[..5])
  tab.click("Rework flick 4")
  tab.type("Strength", "38")
  hold(tab, "f")
  expect gauges(tab) == "130°|16,831|cells, in 5 flicks"
  tab.press("f")
  wait(2s)
  expect gauges(tab) == "144°|19,133|cells, in 6 flicks"
}

test "holding F makes one flick" {
  tab = open_tab("/")
  tab.set_frame_rate(10)
  set_sliders(tab, 50, 0, 20)
  hold(tab, "f")
  expect gauges(tab) == "0°|219|cells, in 1 flick"
}

// The flicks that a turn has after a key is used with the focus on Flick, or on Replace.
fn strengths_after(key: Str, is_reworking: Bool, is_held: Bool = false) -> List<Text> {
  tab = tab_with_saved(flicks_of("50.0.20_50.180.20"))
  if is_reworking { tab.press("p") }
  set_sliders(tab, 50, 0, 10)
  tab.focus(css("form .primary"))
  if is_held { hold(tab, key) } else { tab.press(key) }
  listed(tab, "Strength")
}

test "no key that's held makes more flicks or changes than it does when it's pressed once" {
  set_time_limit(120s)
  (is_reworking, key) = (each(false, true), each("f", "enter", "space", "x"))
  expect strengths_after(key, is_reworking, is_held: true)
    == strengths_after(key, is_reworking, is_held: false)
}

test "nothing that's pressed at random breaks the page" {
  set_time_limit(120s)
  tab = open_tab("/")
  tab.set_frame_rate(10)
  tab.run_random_steps(80)
}
