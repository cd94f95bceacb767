import test_tabs { open_tab, wait }
import ./helpers { best, dial, gauges, play, rough_link, sheet, tab_with_saved, text_of }
import ./rules/helpers as rules { flicks_of, good_turn, repeated, rough_turn }

with test_tabs

test "a friend who opens a link sees the turn and can try to beat it, but isn't given its score" {
  set_time_limit(120s)
  tab = open_tab("/?from=somewhere#else")
  play(tab, good_turn)
  tab.click("Copy link")
  expect tab.is_visible("Link copied. It replays your turn.")
  (_, query) = (tab.copied() else "").cut('?')
  expect query == "turn=first_21.-85.55_8.-173.37_82.123.54_89.9.38_21.-7.29_16.-108.57"

  friend = open_tab("/?{query else ""}", browser: "friend")
  friend.set_frame_rate(10)
  expect friend.is_visible("A friend's turn")
  wait(12s)
  expect text_of(friend, "#area") == "17,357"
  friend.click("My turn")
  expect text_of(friend, "#area") == "0" and text_of(friend, "#yardstick-friend .cells") == "17,357"
  expect best(friend) == ""
  friend.click(sheet("Gate"))
  expect text_of(friend, "#yardstick-friend .cells") == ""
}

test "a link opens the sheet that it was made on" {
  tab = open_tab("/?turn=gate_26.173.32_16.95.50_34.163.40_78.-103.57_94.0.40_12.78.60")
  expect text_of(tab, "[aria-selected=true]").starts_with("Gate")
  expect text_of(tab, "#yardstick-friend .cells") == "17,690"
}

test "a link that was cut short says so, and the game can still be played" {
  tab = open_tab("/?turn=first_21.-85.55_8.-17")
  expect tab.is_visible("That link doesn't hold a whole turn. It may have been cut short.")
  expect tab.is_visible("Flick")
}

test "a turn of over 200 flicks can be the best, but has no link until it's down to 200" {
  set_time_limit(120s)
  tab = tab_with_saved(repeated(flicks_of("50.0.1_50.180.1"), 98) + rough_turn[..5])
  dial(tab, 15, -110, 55)
  expect gauges(tab) == "184°|18,876|cells, in 202 flicks" and best(tab) == "18,876"
  for _ in 0..2 {
    tab.click("Copy link")
    expect tab.copied() is none and tab.is_visible("A link can hold only 200 flicks.")
    for key in ["n", "x"] { tab.press(key) }
  }

  expect gauges(tab) == "184°|18,876|cells, in 200 flicks"
  tab.click("Copy link")
  expect (tab.copied() else "").ends_with(
    rough_link.replace("first", "first" + "_50.0.1_50.180.1".repeat(97))
  )
}
