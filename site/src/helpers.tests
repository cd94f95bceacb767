// Steps that the page tests share. Positions are in cells from the middle of the paper.
import json
import test_tabs { BrowserTab, css, open_blank_tab, wait }
import ./rules/flick { Flick }

pub fn canvas() -> Text { css("canvas") }

pub fn sheet(title: Str) -> Text { css("[role=tab] > span", text: title) }

pub fn in_pixels(tab: BrowserTab, cells: F64) -> F64 {
  (250.0 + cells) * tab.bounding_box(canvas()).width / 500.0
}

pub fn point(tab: BrowserTab, x: F64, y: F64) {
  tab.point_at(canvas(), in_pixels(tab, x), in_pixels(tab, y))
}

// Presses on the needle and pulls back, without letting go.
pub fn pull(tab: BrowserTab, from: (F64, F64), to: (F64, F64)) {
  point(tab, from.0, from.1)
  tab.pointer_down()
  point(tab, to.0, to.1)
}

pub fn drag(tab: BrowserTab, from: (F64, F64), to: (F64, F64)) {
  pull(tab, from, to)
  tab.pointer_up()
  wait(2s)
}

pub fn text_of(tab: BrowserTab, selector: Str) -> Text { tab.texts(css(selector)).join("|") }

// The canvas is clear where there's only paper.
pub fn is_inked(tab: BrowserTab, x: F64, y: F64) -> Bool {
  color = tab.color_at(canvas(), in_pixels(tab, x), in_pixels(tab, y))
  color.a > 200 and color.b > color.r + 50
}

pub fn set_sliders(tab: BrowserTab, place: Int, angle: Int, strength: Int) {
  tab.type("Place", "{place}")
  tab.type("Angle", "{angle}")
  tab.type("Strength", "{strength}")
}

// Makes a flick with the sliders, and waits for the needle to rest.
pub fn dial(tab: BrowserTab, place: Int, angle: Int, strength: Int) {
  set_sliders(tab, place, angle, strength)
  tab.click("Flick")
  wait(2s)
}

// Two complete turns on the first sheet, which stain 17,357 and 16,155 cells.
pub const good_turn: List<(Int, Int, Int)> = [
  (21, -85, 55), (8, -173, 37), (82, 123, 54), (89, 9, 38), (21, -7, 29), (16, -108, 57),
]

pub const better_turn: List<(Int, Int, Int)> = [
  (20, 144, 55), (100, -177, 24), (76, -145, 49), (87, -7, 42), (19, 28, 45), (11, 156, 70),
  (83, -132, 47),
]

// This one stains 18,876 cells, and has room for improvement.
pub const rough_turn: List<(Int, Int, Int)> = [
  (20, -90, 55), (10, -170, 35), (80, 120, 55), (90, 10, 40), (20, -10, 30), (15, -110, 55),
]

pub const rough_link = "/?turn=first_20.-90.55_10.-170.35_80.120.55_90.10.40_20.-10.30_15.-110.55"

// One column of the list of flicks.
pub fn listed(tab: BrowserTab, heading: Str) -> List<Text> {
  tab.texts(css("#flick-list td[data-label={heading}]"))
}

pub fn play(tab: BrowserTab, turn: [(Int, Int, Int)]) {
  tab.set_frame_rate(10)
  for (place, angle, strength) in turn { dial(tab, place, angle, strength) }
}

pub fn has_arrow(tab: BrowserTab, x: F64, y: F64) -> Bool {
  color = tab.color_at(canvas(), in_pixels(tab, x), in_pixels(tab, y))
  color.a == 255 and color.r > color.g + 120
}

pub fn replace_flick(tab: BrowserTab, number: Int, place: Int, angle: Int, strength: Int) {
  tab.click("Rework flick {number}")
  set_sliders(tab, place, angle, strength)
  tab.click("Replace")
}

// The degrees, the cells and the number of flicks that the gauges show.
pub fn gauges(tab: BrowserTab) -> Text { text_of(tab, "#turned, #area, #flicks") }

// What they show after the first five flicks of `rough_turn`.
pub const opening = "132°|17,053|cells, in 5 flicks"

pub fn best(tab: BrowserTab) -> Text { text_of(tab, "#yardstick-best .cells") }

// Opens the page with these flicks saved on the first sheet. That's quicker than dialing them.
pub fn tab_with_saved(flicks: List<Flick>) -> BrowserTab {
  tab = open_blank_tab()
  tab.set_frame_rate(10)
  tab.visit("/")
  tab.store(:local, "unfinished", "\{\"first\":{json.encode(flicks)}}")
  tab.reload()
  tab
}

// Opens the page just after `rough_turn` has been finished.
pub fn tab_after_rough_turn() -> BrowserTab {
  tab = tab_with_saved(rough_turn.map(((place, angle, strength)) => Flick {
    place,
    angle,
    strength,
  }))

  wait(2s)
  tab
}
