import test_tabs { css, open_tab, role, wait }
import ./helpers { text_of }

with test_tabs

test "the help opens and closes, and its keys don't reach the needle meanwhile" {
  tab = open_tab("/")
  tab.press("?")
  expect tab.has_text(role(:dialog), "Take a clean sheet")
  tab.press("f")
  tab.press("escape")
  wait(2s)
  expect tab.count(role(:dialog)) == 0 and text_of(tab, "#area") == "0"
}

test "the help explains catching, and lists its key" {
  tab = open_tab("/")
  tab.press("?")
  for words in ["Catching the needle", "or press S.", "Catch the gliding needle"] {
    expect tab.has_text(css("dialog"), words)
  }
}

test "the help explains reworking, and lists its keys" {
  tab = open_tab("/")
  tab.press("?")
  for words in ["Reworking a turn", "is borrowed", "Remove the chosen flick", "Redo"] {
    expect tab.has_text(css("dialog"), words)
  }
}
