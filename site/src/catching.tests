import test_tabs { wait }
import ./helpers { gauges, listed, tab_with_saved, text_of }
import ./rules/helpers as rules { flicks_of }

with test_tabs

test "a saved needle that was caught doesn't glide again, and is marked in the list" {
  tab = tab_with_saved(flicks_of("50.0.50.c72_50.0.10_50.0.50.c20"))
  for _ in 0..2 {
    expect gauges(tab) == "0°|297|cells, in 3 flicks"
    expect listed(tab, "Cells") == ["caught 273", "4", "caught 20"]
    wait(2s)
  }
}

test "a change before a caught flick keeps its catch, as was forecast" {
  tab = tab_with_saved(flicks_of("50.0.10_50.0.50.c72"))
  tab.click("Rework flick 1")
  tab.type("Strength", "20")
  wait(1s)
  expect text_of(tab, "#next-area") == "→ 291"
  tab.click("Replace")
  expect listed(tab, "Cells") == ["219", "caught 72"]
}

test "a flick that's aimed to replace a caught one is forecast and made with its whole glide" {
  tab = tab_with_saved(flicks_of("50.0.50.c72"))
  tab.click("Rework flick 1")
  expect text_of(tab, "#advice").ends_with("which was caught. A new aim will glide to its end.")
  for strength in ["49", "50"] { tab.type("Strength", strength) }
  wait(1s)
  expect text_of(tab, "#next-area") == "→ 313"
  tab.click("Replace")
  expect listed(tab, "Cells") == ["313"]
}

test "Replace with no new aim keeps a catch, and no other flick inherits it" {
  tab = tab_with_saved(flicks_of("50.0.30.c9"))
  for key in ["n", "f"] { tab.press(key) }
  expect listed(tab, "Cells") == ["caught 210"]

  // Left alone, each of these slides 40½ cells.
  tab.press("f")
  wait(2s)
  expect listed(tab, "Cells") == ["caught 210", "40"]
  for key in ["n", "i", "f"] { tab.press(key) }
  expect listed(tab, "Cells") == ["241", "caught 9", "41"]
}
