// Pulling the needle with a mouse or a finger, and what the paper shows of it.
import test_tabs { BrowserTab, css, open_tab, wait }
import ./helpers { canvas, color_at, drag, has_arrow, in_pixels, is_inked, point, pull, text_of }

with test_tabs

test "a pull along the needle slides it, and stains one row of cells" {
  tab = open_tab("/")
  expect text_of(tab, "#area") == "0"

  // A pull of 85 cells has a strength of 50, which slides the needle 112½ cells.
  drag(tab, (0.0, 0.0), (-85.0, 0.0))
  expect text_of(tab, "#area") == "313"
}

test "a swing paints ink on the two sectors that it sweeps, and nowhere else" {
  tab = open_tab("/")
  expect not is_inked(tab, 70.0, -40.0)
  drag(tab, (100.0, 0.0), (100.0, 85.0))
  expect is_inked(tab, 70.0, -40.0) and is_inked(tab, -80.0, 20.0)
  expect not is_inked(tab, 70.0, 40.0) and not is_inked(tab, -80.0, -20.0)
}

test "a pull that's called off doesn't flick the needle" {
  tab = open_tab("/")
  pull(tab, (100.0, 0.0), (100.0, 85.0))
  match each("escape", "return") {
    "escape" => tab.press("escape")
    else => point(tab, 101.0, 3.0)
  }

  tab.pointer_up()
  wait(2s)
  expect text_of(tab, "#area") == "0"
}

test "a second finger can't steer or release the first one's pull" {
  tab = open_tab("/")
  tab.finger_down(canvas(), in_pixels(tab, 0.0), in_pixels(tab, 0.0))
  tab.finger_move(canvas(), in_pixels(tab, -85.0), in_pixels(tab, 0.0))
  tab.finger_down(canvas(), in_pixels(tab, 90.0), in_pixels(tab, 0.0), finger: 2)
  tab.finger_move(canvas(), in_pixels(tab, 90.0), in_pixels(tab, 90.0), finger: 2)
  tab.finger_up(finger: 2)
  wait(2s)
  expect text_of(tab, "#area") == "0"
  tab.finger_up()
  wait(2s)
  expect text_of(tab, "#area") == "313"
}

test "a touch that the browser cancels doesn't flick the needle" {
  tab = open_tab("/")
  tab.finger_down(canvas(), in_pixels(tab, 0.0), in_pixels(tab, 0.0))
  tab.finger_move(canvas(), in_pixels(tab, -85.0), in_pixels(tab, 0.0))
  tab.cancel_touch()
  wait(2s)
  expect text_of(tab, "#area") == "0"
}

test "a pull forecasts the turn and the ink, and letting go gives just that" {
  tab = open_tab("/")
  pull(tab, (100.0, 0.0), (100.0, 85.0))

  // 112½ cells round a radius of 133⅓ is 48.3°, whose two sectors are 9,375 cells. Their rim is
  // 569 cells long, and a cell that's partly crossed counts in full.
  expect text_of(tab, "#next-turned") == "→ 48° counterclockwise"
    and text_of(tab, "#turned") == "0°"
  cost = text_of(tab, "#next-area")
  expect 9_375 <= (cost.replace(",", "").to_int() else 0) <= 9_375 + 569
  tint = color_at(tab, 70.0, -40.0)
  expect tint.r > tint.b + 100 and not is_inked(tab, 70.0, -40.0)

  tab.pointer_up()
  wait(2s)
  expect text_of(tab, "#turned") == "48°" and "+" + text_of(tab, "#area") == cost
  expect text_of(tab, "#turning") == "of 180°, counterclockwise"
  expect tab.attribute(css("#hand"), "transform") == "rotate(-48.3)"
  expect text_of(tab, "#advice").starts_with("132° to go.")
  expect text_of(tab, "#flicks") == "cells, in 1 flick" and text_of(tab, "#next-area") == ""
}

test "a gliding needle can't be taken hold of" {
  tab = open_tab("/")
  pull(tab, (0.0, 0.0), (-85.0, 0.0))
  tab.pointer_up()
  wait(100ms)
  expect text_of(tab, "#advice") == "Gliding… Press the paper, or S, to catch it."
  so_far = text_of(tab, "#area")
  pull(tab, (50.0, 0.0), (50.0, 85.0))
  wait(2s)
  tab.pointer_up()
  wait(2s)
  expect text_of(tab, "#area") == so_far and text_of(tab, "#flicks") == "cells, in 1 flick"
}

fn is_solid(tab: BrowserTab, x: F64, y: F64) -> Bool {
  color = color_at(tab, x, y)
  color.a > 150 and color.r > 110
}

test "the ghost is drawn where the needle then comes to rest" {
  tab = open_tab("/")
  expect is_solid(tab, -60.0, 0.0) and not is_solid(tab, -60.0, -72.0)
  pull(tab, (0.0, 0.0), (0.0, 70.0))

  // A strength of 40 shoves it 72 cells.
  expect is_solid(tab, -60.0, 0.0) and is_solid(tab, -60.0, -72.0)
  expect not is_solid(tab, -60.0, -60.0)
  tab.pointer_up()
  wait(2s)
  expect is_solid(tab, -60.0, -72.0) and not is_solid(tab, -60.0, 0.0)
}

test "the arrow reaches from the needle back to the pointer" {
  tab = open_tab("/")
  pull(tab, (-50.0, 0.0), (-110.0, 80.0))
  expect has_arrow(tab, -110.0, 80.0) and has_arrow(tab, -80.0, 40.0)
  expect not has_arrow(tab, -122.0, 96.0) and not has_arrow(tab, -20.0, -40.0)
}

test "on a phone, a finger that wobbles as it taps beside the needle doesn't flick it" {
  tab = open_tab("/")
  tab.resize(360, 740)
  middle = in_pixels(tab, 0.0)
  tab.finger_down(canvas(), middle, middle + 25.0)
  tab.finger_move(canvas(), middle + 3.0, middle + 25.0)
  tab.finger_up()
  wait(2s)
  expect text_of(tab, "#area") == "0"
}

test "at any size of window, a press is a pull if it moves 10 pixels, and not if it moves 7" {
  set_time_limit(120s)
  (width, height) = each((340, 640), (667, 375), (820, 1180), (1920, 1080))
  tab = open_tab("/")
  tab.resize(width, height)
  middle = in_pixels(tab, 0.0)
  for (x, y) in [(0.0, 1.0), (0.0, -1.0), (1.0, 0.0), (-0.6, 0.8)] {
    tab.finger_down(canvas(), middle, middle + 34.0)
    for (pixels, is_pull) in [(7.0, false), (10.0, true)] {
      tab.finger_move(canvas(), middle + x * pixels, middle + 34.0 + y * pixels)
      expect (text_of(tab, "#next-area") != "") == is_pull
    }

    tab.cancel_touch()
  }
}
