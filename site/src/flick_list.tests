import test_tabs { css, open_tab, wait }
import ./helpers { canvas, dial, listed, play, replace_flick, rough_turn, set_sliders, text_of }

with test_tabs

test "the list has each flick, the cells that it added and the degrees after it" {
  set_time_limit(120s)
  tab = open_tab("/")
  expect tab.is_visible("Your flicks will be listed here.")
  play(tab, rough_turn)
  expect listed(tab, "Flick") == ["1", "2", "3", "4", "5", "6"]
  expect listed(tab, "Place") == ["20%", "10%", "80%", "90%", "20%", "15%"]
  expect listed(tab, "Angle") == ["-90°", "-170°", "120°", "10°", "-10°", "-110°"]
  expect listed(tab, "Strength") == ["55%", "35%", "55%", "40%", "30%", "55%"]
  expect listed(tab, "Cells") == ["11,863", "2,263", "1,416", "1,342", "169", "1,823"]
  expect listed(tab, "Turned") == ["50°", "61°", "110°", "125°", "132°", "184°"]
}

test "the list and the forecast say which way the needle has turned" {
  tab = open_tab("/")
  play(tab, [(100, 90, 30)])
  set_sliders(tab, 100, -90, 42)
  expect text_of(tab, "#next-turned") == "→ 16° counterclockwise"
  tab.click("Flick")
  wait(2s)
  expect listed(tab, "Turned") == ["17° clockwise", "16° counterclockwise"]
  replace_flick(tab, 2, 100, -90, 30)
  expect listed(tab, "Turned") == ["17° clockwise", "0°"]
}

test "the forecast and the list both call a flick into a pin blocked" {
  tab = open_tab("/")
  play(tab, [(100, -90, 60), (100, -90, 60)])
  expect text_of(tab, "#turned, #area") == "113°|22,522"
  tab.type("Strength", "50")
  expect text_of(tab, "#advice") == "This flick is blocked by a pin or the edge."
  expect tab.count(css(".blocked")) == 0
  tab.click("Flick")
  wait(2s)
  expect listed(tab, "Cells")[2] == "blocked 0" and tab.count(css(".blocked")) == 1
}

test "on a phone, a long list shows its newest flick, and moves neither the sliders nor the paper" {
  set_time_limit(120s)
  tab = open_tab("/")
  tab.resize(390, 800)
  tab.set_frame_rate(10)
  places = [canvas(), css("form")].map(part => tab.bounding_box(part))
  dial(tab, 50, 0, 5)
  for _ in 0..15 {
    tab.press("f")
    wait(500ms)
  }

  expect [canvas(), css("form")].map(part => tab.bounding_box(part)) == places
  newest = tab.bounding_box(css("#flick-list td[data-label=Flick]", text: "16"))
  expect newest.overlaps(tab.bounding_box(css("#flick-list")))
  expect not tab.overflows_horizontally(css("html"))
  expect not tab.overflows_horizontally(css("#flick-list"))
}
