import test_tabs { css }
import ./helpers { headline, open_window }

with test_tabs

test "the help opens and closes without disturbing the turn" {
  tab = open_window(1)
  tab.click("How to play")
  expect tab.has_text(css("dialog"), "clings until it’s over 30 units, or over 20 on a wet trail")
  tab.click("Back to the window")
  expect tab.count(css("dialog")) == 0 and headline(tab) == "Amber to flick"
}

test "the help mentions the choice of heats" {
  tab = open_window(42)
  tab.click("How to play")
  expect tab.has_text(css("dialog .rule", showing: "2, 4 or 6 heats"), "Set “Heats” before")
}

test "the help explains playing by link" {
  tab = open_window(42)
  tab.click("How to play")
  expect tab.has_text(css("dialog .rule", showing: "By link"), "copy the link and send it")
}
