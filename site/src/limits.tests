// The limits that README.md gives for derbies by link. They aren't wanted, but they're as the owner
// left them, so README.md has to change if one of these does.
import test_tabs { becomes_true, css, role }
import ./helpers {
  expect_258_to_96, expect_fresh, flick, headline, open_page, open_window, says, wait_for,
}
import ./samples { first_link, short_first_link, short_last_link, short_verdict }

with test_tabs

test "a rematch that opens with the same flick is called old, until Same window" {
  set_time_limit(120s)
  tab = open_page(short_last_link)
  wait_for(tab, short_verdict)
  expect_258_to_96(tab)
  tab.visit(short_first_link)
  expect says(tab, "That link is an old one.")
  expect_258_to_96(tab)
  tab.click("Same window")
  tab.visit(short_first_link)
  expect headline(tab) == "Teal to flick" and tab.is_visible("Heat 1 of 2")
  expect tab.count(css(".toast")) == 0
}

test "ten finished derbies by link push out an unfinished one" {
  set_time_limit(240s)
  tab = open_window(7)
  flick(tab, 200, 100, 30)
  flicks = "10000.15000.5-42000.15000.5-62000.15000.5-30000.15000.5"
  for number in 11..=20 {
    expect tab.stored(:local, "derby/7") is not none
    tab.visit("/?window={number}&heats=2&flicks={flicks}")
    expect becomes_true(60s, () => tab.is_visible(role(:dialog, "Result")))
  }

  tab.visit("/?window=7")
  expect_fresh(tab, 6)
  expect tab.count(css(".toast")) == 0
  expect tab.stored_keys(:local).sorted() == List.filled_by(10, index => "derby/{11 + index}")
}

test "Teal can't give up a derby by link, so / goes back to it" {
  set_time_limit(120s)
  tab = open_page(first_link)
  tab.click("New derby")
  expect tab.count(css("dialog")) == 0 and tab.address() != "/?window=42"
  expect_fresh(tab, 6)
  tab.visit("/")
  expect tab.address() == "/?window=42" and tab.is_visible("You are Teal")
  expect headline(tab) == "Teal to flick"
}
