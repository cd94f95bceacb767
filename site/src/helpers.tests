// What the page tests share. Positions are in cells from the middle of the paper.
import json { Json }
import test_tabs { BrowserTab, TestColor, css, open_blank_tab, wait }
import ./rules/flick { Flick }
import ./rules/helpers as rules { rough_turn }
import ./rules/sheets { Sheet }

// This is spelled out, since links that have been sent rest on the spelling.
pub const rough_link = "/?turn=first_20.-90.55_10.-170.35_80.120.55_90.10.40_20.-10.30_15.-110.55"

// What the gauges show after the first five flicks of `rough_turn`.
pub const opening = "132°|17,053|cells, in 5 flicks"

pub fn canvas() -> Text { css("canvas") }

pub fn sheet(title: Str) -> Text { css("[role=tab] > span", text: title) }

// Playing with the pointer.

pub fn in_pixels(tab: BrowserTab, cells: F64) -> F64 {
  (250.0 + cells) * tab.bounding_box(canvas()).width / 500.0
}

pub fn point(tab: BrowserTab, x: F64, y: F64) {
  tab.point_at(canvas(), in_pixels(tab, x), in_pixels(tab, y))
}

// Presses on the needle and pulls back, without letting go.
pub fn pull(tab: BrowserTab, from: (F64, F64), to: (F64, F64)) {
  point(tab, from.0, from.1)
  tab.pointer_down()
  point(tab, to.0, to.1)
}

pub fn drag(tab: BrowserTab, from: (F64, F64), to: (F64, F64)) {
  pull(tab, from, to)
  tab.pointer_up()
  wait(2s)
}

// Playing with the sliders and the list.

pub fn set_sliders(tab: BrowserTab, place: Int, angle: Int, strength: Int) {
  tab.type("Place", "{place}")
  tab.type("Angle", "{angle}")
  tab.type("Strength", "{strength}")
}

// Makes a flick with the sliders, and waits for the needle to rest.
pub fn dial(tab: BrowserTab, place: Int, angle: Int, strength: Int) {
  set_sliders(tab, place, angle, strength)
  tab.click("Flick")
  wait(2s)
}

pub fn play(tab: BrowserTab, turn: [Flick]) {
  tab.set_frame_rate(10)
  for tap in turn { dial(tab, tap.place, tap.angle, tap.strength) }
}

// Plays all but the last flick, and sets the sliders for that one.
pub fn play_up_to_last(tab: BrowserTab, turn: [Flick]) {
  play(tab, turn[..turn.size - 1])
  last = turn[turn.size - 1]
  set_sliders(tab, last.place, last.angle, last.strength)
}

// Plays a turn until its last flick has been gliding for 0.3 seconds.
pub fn play_into_last_glide(tab: BrowserTab, turn: [Flick]) {
  play_up_to_last(tab, turn)
  tab.click("Flick")
  wait(300ms)
}

pub fn replace_flick(tab: BrowserTab, number: Int, place: Int, angle: Int, strength: Int) {
  tab.click("Rework flick {number}")
  set_sliders(tab, place, angle, strength)
  tab.click("Replace")
}

pub fn remove_flick(tab: BrowserTab, number: Int) {
  tab.click("Rework flick {number}")
  tab.click("Remove")
}

// Starting from a saved turn, which is quicker than dialing it.

// This is apart from the page's own type, so that a change to what's saved fails a test.
data StoredLoan { area: Int, flicks: List<Flick> }
StoredLoan is Json

// Leaves a turn in the browser's storage, as an earlier visit would have.
pub fn store_turn(tab: BrowserTab, on: Sheet, flicks: List<Flick>, borrowed_area: Int? = none) {
  if borrowed_area is some(area) {
    store_in(tab, "borrowed", on, StoredLoan { area, flicks })
  } else {
    store_in(tab, "unfinished", on, flicks)
  }
}

fn store_in<T: Json + Copy + Owned>(tab: BrowserTab, key: Str, on: Sheet, take turn: T) {
  var turns = json.decode<Map<Text, T>>(tab.stored(:local, key) else "\{}")
  turns[on.name] = turn
  tab.store(:local, key, json.encode(turns))
}

// Opens the page with these flicks saved on the first sheet.
pub fn tab_with_saved(flicks: List<Flick>) -> BrowserTab {
  tab = open_blank_tab()
  tab.set_frame_rate(10)
  tab.visit("/")
  store_turn(tab, :first, flicks)
  tab.reload()
  tab
}

// Opens the page just after `rough_turn` has been finished.
pub fn tab_after_rough_turn() -> BrowserTab { tab_with_saved(rough_turn) }

// Reading the page.

pub fn text_of(tab: BrowserTab, selector: Str) -> Text { tab.texts(css(selector)).join("|") }

// The degrees, the cells and the number of flicks that the gauges show.
pub fn gauges(tab: BrowserTab) -> Text { text_of(tab, "#turned, #area, #flicks") }

// One column of the list of flicks.
pub fn listed(tab: BrowserTab, heading: Str) -> List<Text> {
  tab.texts(css("#flick-list td[data-label={heading}]"))
}

pub fn best(tab: BrowserTab) -> Text { text_of(tab, "#yardstick-best .cells") }

pub fn trio_stars(tab: BrowserTab) -> Text? {
  tab.attribute(css("[role=tab]:first-child .stars"), "aria-label")
}

pub fn is_borrowed(tab: BrowserTab) -> Bool { tab.count(css("#borrowed")) > 0 }

// Visits Gate and then Trio, and reads the gauges and any borrowed turn's terms on each.
pub fn two_turns(tab: BrowserTab) -> List<Text> {
  ["Gate", "Trio"].map(title => {
    tab.click(sheet(title))
    text_of(tab, "#turned, #area, #flicks, #borrowed")
  })
}

// Reading the canvas, which is clear where there's only paper.

pub fn color_at(tab: BrowserTab, x: F64, y: F64) -> TestColor {
  tab.color_at(canvas(), in_pixels(tab, x), in_pixels(tab, y))
}

pub fn is_inked(tab: BrowserTab, x: F64, y: F64) -> Bool {
  color = color_at(tab, x, y)
  color.a > 200 and color.b > color.r + 50
}

pub fn has_arrow(tab: BrowserTab, x: F64, y: F64) -> Bool {
  color = color_at(tab, x, y)
  color.a == 255 and color.r > color.g + 120
}

// A change's forecast is painted more faintly than a traced shape.
pub table Tint | alpha_above: Int {
  forecast     | 30
  tracing      | 40
}

pub fn is_tinted(tab: BrowserTab, tint: Tint, x: F64, y: F64) -> Bool {
  color = color_at(tab, x, y)
  color.a > tint.alpha_above and color.r > color.b + 100
}
