import test_tabs { css, open_tab }
import ./helpers { best, dial, is_inked, is_tinted, play, sheet, text_of }
import ./rules/helpers as rules { good_turn }

with test_tabs

test "each shape says how far under or over it the ink is" {
  tab = open_tab("/")
  expect text_of(tab, "#yardstick-best span") == "Finish a turn to set one."
  dial(tab, 50, 0, 50)
  expect text_of(tab, "#yardstick-circle .gap") == "31,103 under"
  expect text_of(tab, "#yardstick-triangle .gap") == "22,781 under"

  // This shove goes 117 cells, which adds 117 rows of 201 to the first 313.
  dial(tab, 50, 90, 51)
  expect text_of(tab, "#area") == "23,830"
  expect text_of(tab, "#yardstick-circle .gap") == "7,586 under"
  expect text_of(tab, ".over .gap").starts_with("736 over")
  expect tab.attribute(css("#yardstick-circle .bar span"), "style") == "width: 75%;"
}

test "one shape at a time can be traced on the paper, at its true size" {
  tab = open_tab("/")
  tab.click(css("#yardstick-circle button"))
  expect is_tinted(tab, :tracing, -68.0, 68.0) and not is_tinted(tab, :tracing, -73.0, 73.0)
  tab.click(css("#yardstick-triangle button"))
  expect is_tinted(tab, :tracing, 1.0, -190.0) and is_tinted(tab, :tracing, -104.0, -12.0)
  expect not is_tinted(tab, :tracing, -68.0, 68.0) and not is_tinted(tab, :tracing, -66.0, -95.0)
  tab.click(css("#yardstick-triangle button"))
  expect not is_tinted(tab, :tracing, 1.0, -190.0)
}

test "the player's best is traced where its ink was, and only on its own sheet" {
  set_time_limit(120s)
  tab = open_tab("/")
  play(tab, good_turn)
  expect best(tab) == "17,357"
  places = [-90.0, -60.0, -30.0, 30.0, 60.0].flat_map(x => [(x, -60.0), (x, -15.0), (x, 20.0)])
  inked = places.map(((x, y)) => is_inked(tab, x, y))
  expect inked.has(true) and inked.has(false)

  tab.reload()
  tab.click(css("#yardstick-best .tile"))
  expect places.map(((x, y)) => is_tinted(tab, :tracing, x, y)) == inked
  tab.click(sheet("Gate"))
  expect best(tab) == ""
  expect not places.any(((x, y)) => is_tinted(tab, :tracing, x, y))
}

test "the cards share one scale, at which the widest shape just fits" {
  tab = open_tab("/")
  sides = ["circle", "triangle", "computer"].map(name => {
    view_box = tab.attribute(css("#yardstick-{name} .tile svg"), "viewBox") else ""
    view_box.words().list().last()?.to_float() else 0.0
  })

  // The triangle is 231 cells wide, and the computer's blot is taller than that.
  expect sides[0] == sides[1] == sides[2] and 231.0 < sides[0] < 500.0
}
