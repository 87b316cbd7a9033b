import test_tabs { BrowserTab, css, wait }
import ./helpers {
  click_glass, droppers, figures, flick, headline, offered_link, open_by_link, open_link,
  open_window, wait_for, water,
}

with test_tabs

const first_link = "/?window=42&flicks=20000.10000.30"
const third_link = "{first_link}-50000.10000.35-30000.15000.25"

fn says(tab: BrowserTab, words: Str) -> Bool {
  tab.texts(css(".toast")).any(notice => notice.contains(words))
}

fn remarks(tab: BrowserTab) -> List<Text> { tab.texts(css(".commentary p:not(.advice)")) }

// Amber's screen, once it has offered the first link.
fn open_waiting() -> BrowserTab {
  tab = open_by_link(42)
  flick(tab, 200, 100, 30)
  tab
}

// Amber's screen, once it has taken and shown the third link.
fn open_answered() -> BrowserTab {
  tab = open_waiting()
  tab.visit(third_link)
  wait_for(tab, "Amber to flick")
  tab
}

fn expect_answered(tab: BrowserTab) {
  expect headline(tab) == "Amber to flick" and tab.is_visible("Heat 2 of 6")
  expect figures(tab, ".points") == [106, 0] and droppers(tab) == [40, 0]
  expect water(tab) == [2253, 1630, 138, 485] and tab.address() == "/?window=42"
}

test "a friend who opens the first link is Teal, and answers it with two flicks" {
  set_time_limit(120s)
  tab = open_link(first_link)
  if each(false, true) { tab.reload() }
  expect tab.is_visible("You are Teal") and tab.count(css("select")) == 0
  expect headline(tab) == "Teal to flick" and droppers(tab) == [10, 40]
  expect water(tab) == [1959, 1571, 75, 313] and tab.address() == "/?window=42"
  flick(tab, 500, 100, 35)
  wait_for(tab, "Teal to flick")
  flick(tab, 300, 150, 25)
  expect headline(tab) == "Waiting for Amber" and offered_link(tab) == third_link
}

test "in a new derby, Teal's screen is Amber's" {
  set_time_limit(120s)
  tab = open_link(first_link)
  tab.click("New derby")
  expect headline(tab) == "Amber to flick" and tab.value("Teal is played by") == "by_link"
  expect tab.texts(css("option"))
    == ["Drizzle (computer)", "Downpour (computer)", "A friend", "A friend by link"]
  tab.visit("/?window=42")
  expect tab.is_visible("You are Teal") and headline(tab) == "Teal to flick"
}

test "a link's new race is shown from its start, and the flick after it lands only then" {
  set_time_limit(120s)
  tab = if each(true, false) { open_waiting() } else { open_link("/?window=42") }
  tab.visit(third_link)
  expect headline(tab) == "They’re off!" and figures(tab, ".points") == [0, 0]
  expect remarks(tab).has("Teal flicks a drop of 35.") and droppers(tab) == [10, 5]
  click_glass(tab, 420, 80)
  wait_for(tab, "All still")
  click_glass(tab, 420, 80)
  expect tab.texts(css(".summary")) == ["Amber 106 × 1 = 106 ★", "Teal Missed"]
  expect remarks(tab).has("Amber scores 106 × 1 = 106.") and droppers(tab) == [10, 5]
  wait_for(tab, "Amber to flick")
  expect_answered(tab)
  expect remarks(tab).has("Teal flicks a drop of 25.")
    and tab.value("Teal is played by") == "by_link"
}

test "a reload during a link's race loses no flick" {
  set_time_limit(120s)
  tab = open_waiting()
  tab.visit(third_link)
  if each(false, true) { wait_for(tab, "All still") }
  tab.reload()
  wait_for(tab, "Amber to flick")
  expect_answered(tab)
}

test "a link that has been seen resumes the derby with no race, and an earlier one is called old" {
  set_time_limit(120s)
  tab = open_answered()
  tab.click("New derby")
  tab.visit(third_link)
  expect_answered(tab)
  expect tab.count(css(".toast")) == 0
  tab.visit(first_link)
  expect_answered(tab)
  expect says(tab, "That link is an old one.") and remarks(tab).is_empty()

  flick(tab, 420, 80, 40)
  wait_for(tab, "Amber to flick")
  flick(tab, 600, 120, 20)
  expect figures(tab, ".points") == [258, 96] and tab.is_visible("Heat 3 of 6")
  expect offered_link(tab) == "{third_link}-42000.8000.40-60000.12000.20"
}

test "a damaged link is refused whole, and the page opens as if it had no flicks" {
  set_time_limit(120s)
  tab = open_waiting()
  for link in [
    "{first_link}-21000.10000.35",
    third_link.replace(".25", ".26"),
    "{first_link}-50000.100",
    "{first_link}-99999999999999999999.10000.35",
    "/?window=42&flicks=",
    "/?window=42&flicks",
    "/?flicks=20000.10000.30",
    third_link.replace("42", "x"),
  ] {
    tab.visit(link)
    expect says(tab, "That link is damaged") and tab.address() == "/?window=42"
    expect headline(tab) == "Waiting for Teal" and offered_link(tab) == first_link
  }
}

test "a link's flick lands to the hundredth of a pixel, and is passed on as it came" {
  set_time_limit(120s)
  (given, lead) = each(("17149.17925.30", 107), ("17100.17900.30", 122))
  tab = open_link("/?window=42&flicks={given}")
  flick(tab, 500, 100, 35)
  wait_for(tab, "Teal to flick")
  expect figures(tab, ".points") == [lead, 0]
  flick(tab, 300, 150, 20)
  expect offered_link(tab) == "/?window=42&flicks={given}-50000.10000.35-30000.15000.20"
}

const changed_link = "{first_link}-60000.10000.35-30000.15000.25"

fn is_asking(tab: BrowserTab) -> Bool {
  tab.texts(css("dialog")).any(text => text.contains("doesn’t follow from the derby kept here"))
}

test "a link that changes a flick, or adds one of mine, asks first, and only a yes changes anything" {
  set_time_limit(120s)
  tab = open_answered()
  kept = tab.stored(:local, "derby/42")
  for link in [changed_link, "{third_link}-42000.8000.40"] {
    for answer in ["Keep mine", "escape", "enter", "reload"] {
      tab.visit(link)
      expect is_asking(tab) and tab.address() == "/?window=42"
      match answer {
        "Keep mine" => tab.click(answer)
        "reload" => tab.reload()
        else => tab.press(answer)
      }

      expect_answered(tab)
      expect not is_asking(tab) and tab.stored(:local, "derby/42") == kept
      expect tab.is_focused(css("canvas"))
    }
  }
}

test "Use the link takes it as if nothing were kept, and shows its race" {
  set_time_limit(120s)
  tab = open_answered()
  tab.visit(changed_link)
  tab.click("Use the link")
  expect headline(tab) == "They’re off!" and figures(tab, ".points") == [0, 0]
  wait_for(tab, "Amber to flick")
  expect tab.is_visible("Heat 2 of 6") and figures(tab, ".points") == [106, 144]
  tab.reload()
  expect headline(tab) == "Amber to flick" and figures(tab, ".points") == [106, 144]

  // This screen then plays whoever flicks next, whatever it played before.
  tab.visit("/?window=42&flicks=10000.10000.30")
  tab.click("Use the link")
  expect headline(tab) == "Teal to flick" and tab.is_visible("You are Teal")
}

test "a derby that isn't by link is asked about, and stands still until there's an answer" {
  set_time_limit(120s)
  shown = each("Teal is thinking…", "They’re off!", "All still")
  tab = open_window(42)
  flick(tab, 200, 100, 30)
  if shown != "Teal is thinking…" { flick(tab, 500, 100, 35) }
  tab.type("Teal is played by", "Drizzle (computer)")
  wait_for(tab, shown)
  tab.visit(third_link)
  before = (tab.stored(:local, "derby/42"), water(tab))
  wait(10s)
  expect is_asking(tab) and headline(tab) == shown
  expect (tab.stored(:local, "derby/42"), water(tab)) == before
  tab.click("Keep mine")
  wait_for(tab, "Amber to flick")
  expect tab.value("Teal is played by") == "drizzle"
}
