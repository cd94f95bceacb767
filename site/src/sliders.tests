import test_tabs { css, open_tab, wait }
import ./helpers { dial, drag, pull, text_of }
import ./rules/helpers as rules { on_trio }

with test_tabs

test "the sliders forecast a flick and make it" {
  tab = open_tab("/")
  tab.type("Strength", "40")
  expect text_of(tab, "#next-turned") == "→ 30° counterclockwise"
  tab.press("escape")
  expect text_of(tab, "#next-turned") == ""
  dial(tab, 100, -90, 60)
  expect text_of(tab, "#turned") == "69°"
  dial(tab, 100, 90, 40)
  expect text_of(tab, "#turned") == "38°" and text_of(tab, "#turning") == "68° on, less 30° back"
}

test "the sliders keep the last pull, so that it can be undone and made again" {
  tab = open_tab("/")
  drag(tab, (-50.0, 0.0), (-135.0, 0.0))
  expect tab.texts(css(".amount")) == ["25%", "0°", "50%"] and tab.value("Place") == "25"
  tab.press("u")
  expect text_of(tab, "#area") == "0"
  tab.press("f")
  wait(2s)
  expect text_of(tab, "#area") == "313"
  tab.press("c")
  expect text_of(tab, "#area") == "0"
}

test "pressing Flick twice in a row makes one flick, and one step to undo" {
  tab = open_tab("/")
  tab.press("f")
  tab.press("f")
  wait(2s)
  expect text_of(tab, "#flicks") == "cells, in 1 flick"
  tab.click("Undo")
  expect tab.is_disabled("Undo")
}

test "a forecast charges only for fresh paper" {
  tab = open_tab("/")
  dial(tab, 50, 0, 50)
  tab.type("Angle", "180")
  tab.type("Strength", "40")
  expect text_of(tab, "#next-area") == "+0" and text_of(tab, "#advice") == "This flick is free."

  // Sliding back 162 cells goes 49½ past where the needle began.
  tab.type("Strength", "60")
  expect text_of(tab, "#next-area") == "+50"
}

test "the dial's arc is as long as the turn, and goes the same way" {
  tab = open_tab("/")
  (place, angle, mirror) = each((100, -90, "scale(1 -1)"), (0, -90, "scale(1 1)"))
  dial(tab, place, angle, 40)
  expect tab.attribute(css(".gauges g"), "transform") == mirror
  expect (tab.attribute(css(".swept"), "stroke-dasharray") else "").starts_with("30.9")
}

test "F in the middle of a pull makes the flick that's forecast, and only that" {
  tab = open_tab("/")
  pull(tab, (0.0, 0.0), (-85.0, 0.0))
  expect tab.texts(css(".amount")) == ["50%", "0°", "50%"] and text_of(tab, "#next-area") == "+313"
  tab.press("f")
  wait(2s)
  tab.pointer_up()
  wait(2s)
  expect text_of(tab, "#area") == "313" and text_of(tab, "#flicks") == "cells, in 1 flick"
}

type Aiming = pull | slide | escape

test "however a flick is lined up and made, it's the one that the sliders show" {
  set_time_limit(120s)
  tab = open_tab("/")
  tab.set_frame_rate(10)
  (first, second) = (each(Aiming.all), each(Aiming.all))
  for step in if first == second { [first][..] } else { [first, second][..] } {
    match step {
      :pull => pull(tab, (-50.0, 0.0), (-110.0, 40.0))
      :slide => tab.type("Strength", "35")
      :escape => tab.press("escape")
    }
  }

  [place, angle, strength] = ["Place", "Angle", "Strength"].filter_map(
    label => tab.value(label).to_int()
  ) else panic("a slider is blank")
  shown = on_trio([Flick { place, angle, strength }])
  match each("key", "button", "pointer") {
    "pointer" if second == :pull => tab.pointer_up()
    "button" => tab.press_in("Flick", "enter")
    else => tab.press("f")
  }

  wait(2s)
  expect text_of(tab, "#area") == shown.blot.area.with_commas()
}
