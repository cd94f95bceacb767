import test_tabs { open_tab }
import ./helpers { dial, text_of }

test "Mute is remembered, and the game plays the same without sound" with test_tabs {
  tab = open_tab("/")
  expect tab.attribute("Mute", "aria-pressed") == "false"
  tab.click("Mute")
  tab.reload()
  expect tab.attribute("Mute", "aria-pressed") == "true"
  dial(tab, 50, 0, 50)
  expect text_of(tab, "#area") == "313"
}
