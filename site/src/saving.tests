import test_tabs { BrowserTab, css, open_tab }
import ./helpers { dial, gauges, text_of }

with test_tabs

const warning = "Your turn can't be saved in this browser, and will be lost when you leave."

fn warnings(tab: BrowserTab) -> List<Text> {
  tab.texts(css("[role=alert]")).filter(text => not text.is_empty())
}

test "a turn that can't be saved gets one warning, until a save works" {
  tab = open_tab("/")
  tab.set_frame_rate(10)
  tab.set_storage_full(true)
  dial(tab, 20, -90, 55)
  expect text_of(tab, "#area") == "11,863" and warnings(tab) == [warning]
  dial(tab, 10, -170, 35)
  expect text_of(tab, "#area") == "14,126" and warnings(tab) == [warning]

  tab.set_storage_full(false)
  dial(tab, 80, 120, 55)
  expect warnings(tab).is_empty()
  tab.reload()
  expect gauges(tab) == "110°|15,542|cells, in 3 flicks" and warnings(tab).is_empty()
}
