import test_tabs { BrowserTab, css, role, wait }
import ./helpers { flick, headline, offered_link, open_link, wait_for }

with test_tabs

const third_link = "/?window=42&heats=2&flicks=20000.10000.30-50000.10000.35-30000.15000.25"
const last_link = "{third_link}-42000.8000.40"
const verdict = "Amber wins, 258 to 96"

// Amber's screen, once she has made the last flick and the result has opened.
fn open_at_result() -> BrowserTab {
  tab = open_link(third_link)
  wait_for(tab, "Amber to flick")
  flick(tab, 420, 80, 40)
  wait_for(tab, verdict)
  tab
}

fn is_asking(tab: BrowserTab) -> Bool {
  tab.texts(css("dialog")).any(text => text.contains("The last link will be lost"))
}

fn offers_last_link(tab: BrowserTab) -> Bool {
  headline(tab) == verdict and tab.value("Link to send").ends_with(last_link)
}

fn expect_fresh(tab: BrowserTab) {
  expect tab.count(css("dialog")) == 0 and tab.is_focused(css("canvas"))
  expect tab.is_visible("Heat 1 of 2") and tab.address() == "/?window=42"
}

test "Same window asks before it loses the last link, and only a yes changes anything" {
  set_time_limit(120s)
  tab = open_at_result()
  for answer in ["Keep the link", "escape", "enter"] {
    tab.click("Same window")
    expect is_asking(tab)
    if answer == "Keep the link" { tab.click(answer) } else { tab.press(answer) }
    expect not is_asking(tab) and offers_last_link(tab)
  }

  tab.reload()
  expect offers_last_link(tab)
  tab.click("Same window")
  tab.click("Start again")
  expect_fresh(tab)
}

test "it doesn't ask once the last link has been copied, or on Teal's screen" {
  set_time_limit(120s)
  amber = open_at_result()
  teal = open_link(offered_link(amber), browser: "friend")
  wait_for(teal, verdict)
  for tab in [amber, teal] {
    tab.click("Same window")
    expect_fresh(tab)
  }
}
