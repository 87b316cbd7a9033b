import test_tabs { BrowserTab, css, role, wait }
import ./helpers {
  click_glass, droppers, flick, headline, offered_link, open_by_link, open_waiting, open_window,
  wait_for,
}
import ./samples { first_link, stored_text, twenties, twenties_verdict }

with test_tabs

test "when the friend is to flick, the page offers a link and takes no flick, even after a reload" {
  set_time_limit(120s)
  tab = open_by_link(42)
  expect headline(tab) == "Amber to flick" and tab.count("Copy link") == 0
  flick(tab, 200, 100, 30)
  if each(false, true) { tab.reload() }
  click_glass(tab, 500, 100)
  for _ in 0..2 { tab.press_in(css("canvas"), "enter") }
  wait(3s)
  expect headline(tab) == "Waiting for Teal" and droppers(tab) == [10, 40]
  expect offered_link(tab) == first_link and tab.value("Teal is played by") == "by_link"
}

test "the link and its button fit on the screen with the glass" {
  set_time_limit(120s)
  (across, down) = each((320, 700), (390, 760), (820, 1100), (1280, 640))
  tab = open_by_link(42)
  tab.resize(across, down)
  flick(tab, 200, 100, 30)
  expect not tab.overflows_horizontally(css("html"))
  for part in [css("canvas"), "Link to send", "Copy link"] {
    box = tab.bounding_box(part)
    expect box.y >= 0.0 and box.y + box.height <= F64(down)
  }

  expect offered_link(tab) == first_link
  expect not tab.bounding_box(css(".toast")).overlaps(tab.bounding_box(css(".turn")))
}

test "someone at this screen can take Teal over, and hand back to the friend by link" {
  set_time_limit(120s)
  tab = open_waiting()
  tab.type("Teal is played by", "A friend")
  flick(tab, 500, 100, 35)
  tab.type("Teal is played by", "A friend by link")
  wait_for(tab, "Waiting for Teal")
  expect offered_link(tab) == "{first_link}-50000.10000.35"
}

test "New derby leaves a derby by link kept, and asks only if it couldn't be" {
  set_time_limit(120s)
  is_full = each(false, true)
  tab = open_by_link(42)
  tab.set_storage_full(is_full)
  flick(tab, 200, 100, 30)
  tab.click("New derby")
  if is_full { tab.click("Abandon") }
  expect headline(tab) == "Amber to flick" and tab.value("Teal is played by") == "by_link"
  tab.visit("/?window=42")
  expect headline(tab) == if is_full { "Amber to flick" } else { "Waiting for Teal" }
  expect tab.browser_messages().is_empty()
}

// Opens the derby of twenties as its last race ends.
fn open_at_last_rest(opponent: Str) -> BrowserTab {
  tab = open_window(2)
  tab.store(:local, "derby/2", stored_text(opponent, twenties, "raced"))
  tab.reload()
  tab
}

test "a finished derby by link offers its last link, until Same window forgets it" {
  set_time_limit(120s)
  button = each("Same window", "New window", "Play again", "New derby")
  tab = open_at_last_rest("by_link")
  wait_for(tab, twenties_verdict)
  link = offered_link(tab)
  expect link.starts_with("/?window=2&flicks=10000.15000.20-") and link.ends_with("-30000.15000.20")
  if button == "Play again" or button == "New derby" { tab.click("Close") }
  tab.click(button)
  expect headline(tab) == "Amber to flick"
  tab.visit("/?window=2")
  expect headline(tab) == if button == "Same window" { "Amber to flick" } else { twenties_verdict }
  if button != "Same window" { expect offered_link(tab) == link }
}

test "an opponent that's chosen after the finish is for the next derby" {
  set_time_limit(120s)
  (was, label, next) =
    each(("by_link", "A friend", "friend"), ("friend", "A friend by link", "by_link"))
  tab = open_at_last_rest(was)
  wait_for(tab, twenties_verdict)
  tab.click("Close")
  tab.type("Teal is played by", label)
  tab.click("See the result")
  expect tab.count("Copy link") == if was == "by_link" { 1 } else { 0 }
  tab.click("New window")
  wait(500ms)
  flick(tab, 200, 100, 30)
  expect tab.value("Teal is played by") == next
  expect headline(tab) == if next == "by_link" { "Waiting for Teal" } else { "Teal to flick" }
  tab.visit("/?window=2")
  expect headline(tab) == if was == "by_link" { twenties_verdict } else { "Amber to flick" }
}

test "if a finished derby by link couldn't be kept, New window and a reload both ask first" {
  set_time_limit(120s)
  tab = open_at_last_rest("by_link")
  tab.set_storage_full(true)
  wait_for(tab, twenties_verdict)
  tab.click("New window")
  tab.click("Play on")
  expect tab.is_visible(role(:dialog, "Result")) and tab.address() == "/?window=2"
  tab.reload()
  expect tab.browser_messages() == ["Leave site?"]
}
