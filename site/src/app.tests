import test_tabs { open_tab, wait }
import ./helpers { canvas, drag, in_pixels, is_inked, point, pull, text_of }

with test_tabs

test "a pull along the needle slides it, and stains one row of cells" {
  tab = open_tab("/")
  expect text_of(tab, "#area") == "0"

  // A pull of 85 cells has a strength of 50, which slides the needle 112½ cells.
  drag(tab, (0.0, 0.0), (-85.0, 0.0))
  expect text_of(tab, "#area") == "313"
}

test "a swing paints ink on the two sectors that it sweeps, and nowhere else" {
  tab = open_tab("/")
  expect not is_inked(tab, 70.0, -40.0)
  drag(tab, (100.0, 0.0), (100.0, 85.0))
  expect is_inked(tab, 70.0, -40.0) and is_inked(tab, -80.0, 20.0)
  expect not is_inked(tab, 70.0, 40.0) and not is_inked(tab, -80.0, -20.0)
}

test "a pull that's called off doesn't flick the needle" {
  tab = open_tab("/")
  pull(tab, (100.0, 0.0), (100.0, 85.0))
  match each("escape", "return") {
    "escape" => tab.press("escape")
    else => point(tab, 101.0, 3.0)
  }

  tab.pointer_up()
  wait(2s)
  expect text_of(tab, "#area") == "0"
}

test "a second finger can't steer or release the first one's pull" {
  tab = open_tab("/")
  tab.finger_down(canvas(), in_pixels(tab, 0.0), in_pixels(tab, 0.0))
  tab.finger_move(canvas(), in_pixels(tab, -85.0), in_pixels(tab, 0.0))
  tab.finger_down(canvas(), in_pixels(tab, 90.0), in_pixels(tab, 0.0), finger: 2)
  tab.finger_move(canvas(), in_pixels(tab, 90.0), in_pixels(tab, 90.0), finger: 2)
  tab.finger_up(finger: 2)
  wait(2s)
  expect text_of(tab, "#area") == "0"
  tab.finger_up()
  wait(2s)
  expect text_of(tab, "#area") == "313"
}

test "a touch that the browser cancels doesn't flick the needle" {
  tab = open_tab("/")
  tab.finger_down(canvas(), in_pixels(tab, 0.0), in_pixels(tab, 0.0))
  tab.finger_move(canvas(), in_pixels(tab, -85.0), in_pixels(tab, 0.0))
  tab.cancel_touch()
  wait(2s)
  expect text_of(tab, "#area") == "0"
}
