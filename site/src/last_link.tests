import test_tabs { BrowserTab, css, role, wait }
import ./helpers {
  expect_fresh, flick, headline, is_asking, offered_link, open_at_last_rest, open_page, rows,
  wait_for, water,
}
import ./rules/fixtures { flick_at }
import ./samples {
  short_flicks, short_last_link, short_third_link, short_verdict, stored_text, twenties_verdict,
}

with test_tabs

const last_link_question = "The last link will be lost"

// Amber's screen, once she has made the last flick and the result has opened.
fn open_at_last_link() -> BrowserTab {
  tab = open_page(short_third_link)
  wait_for(tab, "Amber to flick")
  flick(tab, 420, 80, 40)
  wait_for(tab, short_verdict)
  tab
}

fn offers_last_link(tab: BrowserTab) -> Bool {
  headline(tab) == short_verdict and tab.value("Link to send").ends_with(short_last_link)
}

fn expect_started_again(tab: BrowserTab) {
  expect_fresh(tab, 2)
  expect tab.count(css("dialog")) == 0 and tab.is_focused(css("canvas"))
  expect tab.address() == "/?window=42"
}

test "a finished derby by link offers its last link, until Same window forgets it" {
  set_time_limit(120s)
  button = each("Same window", "New window", "Play again", "New derby")
  tab = open_at_last_rest("by_link")
  wait_for(tab, twenties_verdict)
  link = offered_link(tab)
  expect link.starts_with("/?window=2&flicks=10000.15000.20-") and link.ends_with("-30000.15000.20")
  if button == "Play again" or button == "New derby" { tab.click("Close") }
  tab.click(button)
  expect headline(tab) == "Amber to flick"
  tab.visit("/?window=2")
  expect headline(tab) == if button == "Same window" { "Amber to flick" } else { twenties_verdict }
  if button != "Same window" { expect offered_link(tab) == link }
}

test "if a finished derby by link couldn't be kept, New window and a reload both ask first" {
  set_time_limit(120s)
  tab = open_at_last_rest("by_link")
  tab.set_storage_full(true)
  wait_for(tab, twenties_verdict)
  tab.click("New window")
  tab.click("Play on")
  expect tab.is_visible(role(:dialog, "Result")) and tab.address() == "/?window=2"
  tab.reload()
  expect tab.browser_messages() == ["Leave site?"]
}

test "Same window asks before it loses the last link, and only a yes changes anything" {
  set_time_limit(120s)
  tab = open_at_last_link()
  for answer in ["Keep the link", "escape", "enter"] {
    tab.click("Same window")
    expect is_asking(tab, last_link_question)
    if answer == "Keep the link" { tab.click(answer) } else { tab.press(answer) }
    expect not is_asking(tab, last_link_question) and offers_last_link(tab)
  }

  tab.reload()
  expect offers_last_link(tab)
  tab.click("Same window")
  tab.click("Start again")
  expect_started_again(tab)
}

test "it doesn't ask once the last link has been copied, or on Teal's screen" {
  set_time_limit(120s)
  amber = open_at_last_link()
  teal = open_page(offered_link(amber), browser: "friend")
  wait_for(teal, short_verdict)
  for tab in [amber, teal] {
    tab.click("Same window")
    expect_started_again(tab)
  }
}

test "no way of starting again loses the last link unasked, unless this page has copied it" {
  set_time_limit(120s)
  button = each("Same window", "New window", "Play again", "New derby")
  before = each("nothing", "copy", "copy and reload", "copy another link", "choose a friend")
  tab = open_page("/?window=42")
  tab.store(:local, "derby/42", stored_text("by_link", short_flicks, "raced", heats: 2))
  tab.reload()
  wait_for(tab, short_verdict)
  match before {
    "copy" | "copy and reload" => tab.click("Copy link")
    "copy another link" => tab.click("Copy a link to this window")
    else => {}
  }

  if before == "copy and reload" { tab.reload() }
  tab.click("Close")
  if before == "choose a friend" { tab.type("Teal is played by", "A friend") }
  if button.ends_with("window") { tab.click("See the result") }
  tab.click(button)
  expect is_asking(tab, last_link_question) == (button == "Same window" and before != "copy")
  tab.visit("/?window=42")
  expect before == "copy" or offers_last_link(tab)
}

test "agreeing to lose the last link never forgets a derby that another tab has begun since" {
  set_time_limit(120s)
  is_hidden = each(false, true)
  old_tab = open_at_last_link()
  old_tab.click("Same window")
  if is_hidden { old_tab.hide() }
  new_tab = open_page("/")
  new_tab.click("Same window")
  new_tab.click("Start again")
  wait(500ms)
  flick(new_tab, 600, 100, 20)
  if is_hidden { old_tab.show() } else { old_tab.click("Start again") }
  expect old_tab.count(css("dialog")) == 0 and headline(old_tab) == "Waiting for Teal"
  expect offered_link(old_tab) == "/?window=42&heats=2&flicks=60000.10000.20"
}

test "a tab that catches up with another finished derby opens that one's result" {
  set_time_limit(120s)
  tab = open_at_last_link()
  tab.click("Close")
  tab.hide()
  flicks = short_flicks[..3] + [flick_at(420, 80, 20)]
  tab.store(:local, "derby/42", stored_text("by_link", flicks, "moved_on", heats: 2))
  tab.show()
  expect offered_link(tab) == "{short_third_link}-42000.8000.20"
}

test "a last link for a negative window gives its result, and is offered again at /" {
  set_time_limit(120s)
  link = "/?window=-4&heats=2&flicks=20000.10000.30-50000.10000.35-30000.15000.20-60000.8000.20"
  tab = open_page(link)
  wait_for(tab, "Teal wins, 99 to 64")
  if each(false, true) { tab.visit("/") }
  expect tab.texts(css("dialog h2")) == ["Teal wins, 99 to 64"]
  expect rows(tab) == ["1 32 × 2 = 64 Missed ★", "2 Missed ★ 33 × 3 = 99"]
  expect water(tab) == [2573, 1680, 206, 687]
  expect tab.address() == "/?window=-4" and offered_link(tab) == link
}
