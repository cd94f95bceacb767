import test_tabs { BrowserTab, open_tab, wait }
import ./helpers {
  best, is_inked, is_tinted, play, pull, set_sliders, tab_after_rough_turn, text_of,
}
import ./rules/helpers as rules { flicks_of }

with test_tabs

fn outlook(tab: BrowserTab) -> Text {
  wait(1s)
  text_of(tab, "#advice")
}

test "the forecast of a change is the whole turn, and it sets no best" {
  tab = tab_after_rough_turn()
  tab.click("Rework flick 4")
  expect outlook(tab) == "The paper is as it was before flick 4. Aim a flick to replace it."
  tab.type("Strength", "38")
  expect outlook(tab)
    == "The turn would be complete, with 18,103 cells (773 fewer) at 183° clockwise."
  expect text_of(tab, "#next-turned, #next-area") == "→ 183° clockwise|→ 18,103"
  tab.press("escape")
  expect text_of(tab, "#area, #next-area") == "18,876" and best(tab) == "18,876"
}

test "it follows a switch from replacing to inserting, and says what would be dropped" {
  tab = tab_after_rough_turn()
  tab.click("Rework flick 5")
  set_sliders(tab, 15, -110, 58)
  expect outlook(tab)
    == "The turn would be complete, with 20,935 cells (2,059 more) at 184° clockwise. It would drop 1 flick."
  tab.click("Insert before")
  expect outlook(tab).ends_with("It would drop 2 flicks.")
}

test "it calls the flick that's being aimed blocked" {
  tab = open_tab("/")
  play(tab, flicks_of("100.-90.60_100.-90.60_100.-90.50"))
  tab.click("Rework flick 3")
  tab.type("Strength", "40")
  expect outlook(tab)
    == "This flick is blocked. The turn would be unfinished, with 22,522 cells (as now) at 113° counterclockwise."
}

test "its shape has the later flicks, from where the needle would then lie" {
  tab = open_tab("/")
  play(tab, flicks_of("50.180.50_50.-90.40"))
  tab.click("Rework flick 1")

  // The slide would go 112½ cells right instead of left, and the shove after it 72 cells up.
  pull(tab, (0.0, 0.0), (-85.0, 0.0))
  wait(1s)
  expect is_tinted(tab, :forecast, 180.0, -40.0) and not is_tinted(tab, :forecast, -180.0, -40.0)
  expect not is_tinted(tab, :forecast, 180.0, -80.0)
  foreseen = text_of(tab, "#next-area")
  tab.pointer_up()
  expect is_inked(tab, 180.0, -40.0) and foreseen == "→ " + text_of(tab, "#area")
}

test "it keeps up with a pull that never pauses, and ends on the last aim" {
  tab = tab_after_rough_turn()
  tab.click("Rework flick 4")
  for strength in 20..=38 {
    tab.type("Strength", "{strength}")
    wait(4ms)
  }

  expect text_of(tab, "#next-area") != ""
  expect outlook(tab).contains("18,103")
}

test "one flick's forecast is never shown for another" {
  tab = tab_after_rough_turn()
  tab.click("Rework flick 4")
  tab.type("Strength", "38")
  wait(each(0s, 1s))
  tab.click("Rework flick 2")
  expect text_of(tab, "#next-area") == ""
  tab.type("Strength", "36")
  expect text_of(tab, "#advice, #next-area") == "Working out the whole turn…"
  expect not outlook(tab).contains("18,103") and text_of(tab, "#next-area") != ""
}
