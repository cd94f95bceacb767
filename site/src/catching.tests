import test_tabs { wait }
import ./helpers { gauges, listed, tab_with_saved }
import ./rules/helpers as rules { flicks_of }

with test_tabs

test "a saved needle that was caught doesn't glide again, and is marked in the list" {
  tab = tab_with_saved(flicks_of("50.0.50.c72_50.0.10_50.0.50.c20"))
  for _ in 0..2 {
    expect gauges(tab) == "0°|297|cells, in 3 flicks"
    expect listed(tab, "Cells") == ["caught 273", "4", "caught 20"]
    wait(2s)
  }
}
