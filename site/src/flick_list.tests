import random
import test_tabs { css, open_tab, wait }
import ./helpers {
  canvas, dial, listed, play, replace_flick, set_sliders, tab_after_rough_turn, tab_with_saved,
  text_of,
}
import ./rules/flick { Flick }
import ./rules/helpers as rules { flicks_of, on_trio, rough_turn }

with test_tabs

test "the list has each flick, the cells that it added and the degrees after it" {
  set_time_limit(120s)
  tab = open_tab("/")
  expect tab.is_visible("Your flicks will be listed here.")
  play(tab, rough_turn)
  expect listed(tab, "Flick") == ["1", "2", "3", "4", "5", "6"]
  expect listed(tab, "Place") == ["20%", "10%", "80%", "90%", "20%", "15%"]
  expect listed(tab, "Angle") == ["-90°", "-170°", "120°", "10°", "-10°", "-110°"]
  expect listed(tab, "Strength") == ["55%", "35%", "55%", "40%", "30%", "55%"]
  expect listed(tab, "Cells") == ["11,863", "2,263", "1,416", "1,342", "169", "1,823"]
  expect listed(tab, "Turned") == [50, 61, 110, 125, 132, 184].map(count => "{count}° clockwise")
}

test "the list and the forecast say which way the needle has turned" {
  tab = open_tab("/")
  play(tab, flicks_of("100.90.30"))
  set_sliders(tab, 100, -90, 42)
  expect text_of(tab, "#next-turned") == "→ 16° counterclockwise"
  tab.click("Flick")
  wait(2s)
  expect listed(tab, "Turned") == ["17° clockwise", "16° counterclockwise"]
  replace_flick(tab, 2, 100, -90, 30)
  expect listed(tab, "Turned") == ["17° clockwise", "0°"]
}

test "on the smallest phone, each figure's arrow shows whole, and the two ways differ" {
  tab = tab_after_rough_turn()
  tab.resize(320, 568)
  expect tab.count(css("#flick-list [title=clockwise] svg")) == 6
  clockwise = tab.attribute(css("[aria-rowindex='2'] .way path:first-child"), "d")
  expect not tab.overflows_horizontally(css("#flick-list :is(th, td:not(:first-child))"))
  tab.click("Work on this: Computer")
  expect tab.attribute(css("[aria-rowindex='2'] .way path:first-child"), "d") != clockwise
}

// Reads a figure as a player would, into degrees clockwise.
fn read_back(figure: Str) -> Int? {
  (digits, way) = figure.replace("→ ", "").cut_text("°")
  degrees = try digits.to_int()
  match way else "" {
    "" if degrees == 0 => 0
    " clockwise" if degrees > 0 => degrees
    " counterclockwise" if degrees > 0 => -degrees
    else => none
  }
}

fn degrees_after(flicks: [Flick]) -> Int { on_trio(flicks).needle().heading / 1000 }

test "every figure in the list and the forecasts reads back as the needle's heading" {
  set_time_limit(120s)
  var rng = random.new(each(0..3))
  tab = open_tab("/")
  tab.set_frame_rate(4)
  var flicks = List<Flick>()
  for count in 0..6 {
    tap = Flick { place: 100, angle: rng.below(361) - 180, strength: 1 + rng.below(40) }
    is_change = count % 3 == 2
    if is_change { tab.click("Rework flick 1") }
    if is_change { flicks[0] = tap } else { flicks.push(tap) }
    set_sliders(tab, tap.place, tap.angle, tap.strength)
    wait(1s)
    foreseen = text_of(tab, "#next-turned")
    expect read_back(foreseen) == degrees_after(flicks)
    if is_change {
      expect text_of(tab, "#advice").ends_with(foreseen.replace("→", "at") + ".")
    }

    tab.press("f")
    wait(2s)
    for i, figure in listed(tab, "Turned") {
      expect read_back(figure) == degrees_after(flicks[..=i])
    }
  }
}

test "the forecast and the list both call a flick into a pin blocked" {
  tab = open_tab("/")
  play(tab, flicks_of("100.-90.60_100.-90.60"))
  expect text_of(tab, "#turned, #area") == "113°|22,522"
  tab.type("Strength", "50")
  expect text_of(tab, "#advice") == "This flick is blocked by a pin or the edge."
  expect tab.count(css(".blocked")) == 0
  tab.click("Flick")
  wait(2s)
  expect listed(tab, "Cells")[2] == "blocked 0" and tab.count(css(".blocked")) == 1
}

test "on a phone, a long list shows its newest flick, and moves neither the sliders nor the paper" {
  set_time_limit(120s)
  tab = open_tab("/")
  tab.resize(390, 800)
  tab.set_frame_rate(10)
  places = [canvas(), css("form")].map(part => tab.bounding_box(part))
  dial(tab, 50, 0, 5)
  for _ in 0..15 {
    tab.press("f")
    wait(500ms)
  }

  expect [canvas(), css("form")].map(part => tab.bounding_box(part)) == places
  newest = tab.bounding_box(css("#flick-list td[data-label=Flick]", text: "16"))
  expect newest.overlaps(tab.bounding_box(css("#flick-list")))
  expect not tab.overflows_horizontally(css("html"))
  expect not tab.overflows_horizontally(css("#flick-list"))
}

test "on a phone, the list's marks neither hide a flick's cells nor make its row taller" {
  tab = tab_with_saved(flicks_of("100.-90.60.c150_100.-90.60_100.-90.60_100.-90.50.c0"))
  tab.resize(340, 700)
  expect listed(tab, "Cells") == ["caught 12,911", "9,611", "blocked 1", "blocked caught 0"]
  cells = [2, 3, 4, 5].map(row => css("#flick-list [aria-rowindex='{row}'] [data-label=Cells]"))
  for cell in cells {
    expect not tab.overflows_horizontally(cell)
    expect (tab.bounding_box(cell).height - tab.bounding_box(cells[1]).height).abs() < 1.0
  }
}
