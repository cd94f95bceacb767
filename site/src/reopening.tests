// What the page makes of the turns and the bests that it finds saved.
import random
import test_tabs { BrowserTab, css, open_tab, wait }
import ./helpers {
  best, dial, drag, gauges, is_borrowed, opening, play, play_into_last_glide, point, remove_flick,
  replace_flick, rough_link, sheet, store_turn, tab_with_saved, text_of, trio_stars,
}
import ./rules/attempt { Attempt }
import ./rules/computer
import ./rules/flick { Flick }
import ./rules/helpers as rules { flicks_of, good_turn, repeated, rough_turn }
import ./rules/notation { Turn }
import ./rules/sheets { Sheet }

with test_tabs

fn press_a_corner(tab: BrowserTab) {
  point(tab, -245.0, -245.0)
  tab.pointer_down()
  tab.pointer_up()
}

test "a turn reopens at rest, and neither a press nor S changes it" {
  set_time_limit(120s)
  tab = open_tab("/")
  play(tab, rough_turn[..5])
  for _ in 0..2 {
    tab.reload()
    expect gauges(tab) == opening
    press_a_corner(tab)
    tab.press("s")
    wait(2s)
    expect gauges(tab) == opening and tab.count(css(".caught")) == 0
  }

  tab.click("Undo")
  expect gauges(tab) == "125°|16,884|cells, in 4 flicks"
}

test "a borrowed turn reopens at rest, and so does another sheet's on the first visit" {
  tab = open_tab("/")
  tab.set_frame_rate(10)
  tab.click("Work on this: Computer")
  tab.click(sheet("Gate"))
  dial(tab, 20, -90, 55)
  tab.reload()
  press_a_corner(tab)
  expect text_of(tab, ".stamp b") == "16,097" and best(tab) == ""
  expect text_of(tab, "#borrowed").ends_with("unless it ends under 16,097 cells.")
  tab.click(sheet("Gate"))
  press_a_corner(tab)
  expect gauges(tab) == "34°|6,743|cells, in 1 flick"
}

test "a turn that's reloaded in its last glide is at once complete, and the best" {
  set_time_limit(120s)
  tab = open_tab("/")
  play_into_last_glide(tab, rough_turn)
  expect best(tab) == ""
  tab.reload()
  expect gauges(tab) == "184°|18,876|cells, in 6 flicks" and best(tab) == "18,876"
  expect text_of(tab, "#against-best") == "It's your best on this sheet so far."

  // Like any complete turn of the player's own, it's then kept only as a best.
  tab.reload()
  expect text_of(tab, "#area") == "0" and best(tab) == "18,876"
}

test "no press, Undo or Redo changes a flick of any saved turn, on any sheet" {
  set_time_limit(120s)
  on = each(Sheet.all)
  var rng = random.new(Int(on))
  flicks = List.filled_by(3, _ => Flick {
    place: rng.below(101),
    angle: rng.below(361) - 180,
    strength: 10 + rng.below(30),
    caught_after: if rng.below(4) == 0 { rng.below(20) } else { none },
  })

  tab = open_tab("/")
  tab.set_frame_rate(10)
  store_turn(tab, on, flicks, borrowed_area: each<Int?>(none, 1))
  tab.reload()
  tab.click(sheet(on.title))
  for (key, count) in [("s", 3), ("u", 2), ("u", 1), ("r", 2), ("r", 3)] {
    tab.press(key)
    press_a_corner(tab)
    expect text_of(tab, "#area")
      == Attempt.replay(on.pins(), flicks[..count]).blot.area.with_commas()
  }

  // A press on the needle begins a pull.
  center = Attempt.replay(on.pins(), flicks).needle().center()
  point(tab, center.x - 250.0, center.y - 250.0)
  tab.pointer_down()
  expect tab.count(css(".pulling")) == 1
}

test "a saved turn that's complete sets its best on any sheet, even when a link opens the page" {
  tab = open_tab("/")
  tab.set_frame_rate(10)
  for on in [Sheet.first, Sheet.gate] { store_turn(tab, on, computer.turn(on)) }
  tab.visit("/?turn={notation.write(Turn { sheet: :gate, flicks: computer.turn(:gate) })}")
  expect tab.count(css("[role=tab] [aria-label='3 of 3 stars']")) == 2 and best(tab) == "16,590"
  tab.click(sheet("Trio"))
  expect text_of(tab, ".stamp b") == "16,097" and best(tab) == "16,097"
}

test "a long turn reopens with its last flick in sight in the list" {
  tab = tab_with_saved(repeated(flicks_of("50.0.5"), 20))
  newest = tab.bounding_box(css("#flick-list td[data-label=Flick]", text: "20"))
  expect newest.overlaps(tab.bounding_box(css("#flick-list")))
}

test "an unfinished turn outlasts a reload, and can still be undone" {
  tab = open_tab("/")
  drag(tab, (0.0, 0.0), (-85.0, 0.0))
  drag(tab, (212.0, 0.0), (212.0, 85.0))
  tab.reload()
  expect text_of(tab, "#flicks") == "cells, in 2 flicks" and text_of(tab, "#turned") == "48°"
  tab.click("Undo")
  expect text_of(tab, "#area") == "313"
}

test "an unfinished turn that's damaged gives a clean sheet" {
  tab = open_tab("/")
  damaged = each("nonsense", `{"first":[{"place":1,"angle":1,"strength":0}]}`)
  tab.store(:local, "unfinished", damaged)
  tab.reload()
  drag(tab, (0.0, 0.0), (-85.0, 0.0))
  expect text_of(tab, "#area") == "313"
}

test "a turn still counts if its tab is closed during its last glide" {
  set_time_limit(120s)
  tab = open_tab("/")
  play_into_last_glide(tab, good_turn)
  tab.close()

  later = open_tab("/")
  expect best(later) == "17,357" and later.is_visible("Try again")
}

test "a saved best that its flicks don't make earns no stars, and can't keep a real one out" {
  set_time_limit(120s)
  tab = open_tab("/")
  tab.store(:local, "bests", `{"by_sheet":{"first":{"area":0,"flicks":[]}}}`)
  tab.reload()
  expect trio_stars(tab) == "0 of 3 stars" and best(tab) == ""
  play(tab, good_turn)
  expect text_of(tab, "#against-best") == "It's your best on this sheet so far."
  tab.reload()
  expect best(tab) == "17,357"
}

test "saved bests that are damaged don't stop the game" {
  tab = open_tab("/")
  tab.store(:local, "bests", each("nonsense", `{"by_sheet":{"first":{"area":0,"flicks":[]}}}`))
  tab.reload()
  drag(tab, (0.0, 0.0), (-85.0, 0.0))
  expect text_of(tab, "#area") == "313"
}

test "a turn that's saved by an older version of the page is the player's own" {
  tab = open_tab("/")
  tab.click("Work on this: Computer")
  tab.store(:local, "unfinished", `{"first":[{"place":50,"angle":0,"strength":50}]}`)
  tab.reload()
  expect text_of(tab, "#area") == "313" and not is_borrowed(tab)
}

test "a borrowed turn whose saved text is damaged is lost, and not made the player's own" {
  tab = open_tab("/")
  tab.click("Work on this: Computer")
  remove_flick(tab, 7)
  tab.store(:local, "borrowed", each("nonsense", `{"first":{"flicks":[]}}`))
  tab.reload()
  expect text_of(tab, "#area") == "0"
}

test "a borrowed turn that's left in its last glide reopens as the best, and is still borrowed" {
  set_time_limit(120s)
  tab = open_tab(rough_link)
  tab.set_frame_rate(10)
  tab.click("Work on this")
  remove_flick(tab, 6)
  replace_flick(tab, 4, 90, 10, 38)
  play_into_last_glide(tab, rough_turn[5..])
  expect best(tab) == ""
  tab.visit("/")
  for _ in 0..2 {
    expect text_of(tab, ".stamp b") == "18,103" and best(tab) == "18,103"
    expect text_of(tab, "#borrowed")
      == "This turn was borrowed at 18,876 cells, and beats that by 773."
    tab.reload()
  }
}
