import test_tabs { BrowserTab, css, role, wait }
import ./helpers {
  droppers, expect_258_to_96, expect_fresh, flick, flick_as, headline, offered_link, open_page,
  open_waiting, open_window, remarks, rows, wait_for, water,
}
import ./samples {
  short_first_link, short_last_link, short_third_link, short_verdict, twenties, twenties_verdict,
}

with test_tabs

fn expect_fixed_at(tab: BrowserTab, length: Int) {
  expect tab.value("Heats") == "{length}" and tab.is_disabled("Heats")
}

// Plays two heats on window 42, until the result opens.
fn open_at_result() -> BrowserTab {
  tab = open_window(42, heats: 2)
  flick(tab, 200, 100, 30)
  flick(tab, 500, 100, 35)
  expect_fixed_at(tab, 2)
  wait_for(tab, "Teal to flick")
  expect remarks(tab).has("Amber is first home: 10 more for the dropper.")
  expect tab.is_visible("Heat 2 of 2")
  flick(tab, 300, 150, 25)
  flick(tab, 420, 80, 40)
  wait_for(tab, "All still")
  expect_fixed_at(tab, 2)
  expect remarks(tab).last_where(remark => remark.contains("first home")) == "Amber is first home."
  wait(3s)
  tab
}

test "Heats starts at 6, leaves the glass as it is, and is fixed by the first flick" {
  set_time_limit(120s)
  tab = open_window(42)
  tab.type("Teal is played by", each("A friend", "A friend by link", "Drizzle (computer)"))
  expect_fresh(tab, 6)
  expect tab.texts(css(".choices > :last-child option")) == ["2", "4", "6"]
  tab.type("Drop size", "17")
  for length in [4, 6, 2] {
    tab.type("Heats", "{length}")
    expect_fresh(tab, length)
    expect water(tab) == [1929, 1541, 75, 313] and tab.value("Drop size") == "17"
  }

  flick(tab, 200, 100, 30)
  expect_fixed_at(tab, 2)
}

test "two heats end in a result with two rows, and every way to start again keeps the choice" {
  set_time_limit(120s)
  button = each("Same window", "New window", "Play again", "New derby")
  tab = open_at_result()
  expect_258_to_96(tab)
  if button == "Play again" or button == "New derby" { tab.click("Close") }
  tab.click(button)
  expect_fresh(tab, 2)
  expect (tab.address() == "/?window=42") == (button == "Same window")
}

test "a length that's chosen after the finish is for the next derby" {
  set_time_limit(120s)
  tab = open_at_result()
  tab.click("Close")
  tab.type("Heats", "4")
  tab.click("See the result")
  expect_258_to_96(tab)
  tab.click("Close")
  tab.click("Play again")
  expect_fresh(tab, 4)
}

test "the same flicks give each length its own result" {
  set_time_limit(240s)
  (length, verdict) =
    each((2, "Amber wins, 282 to 43"), (4, "Teal wins, 500 to 445"), (6, twenties_verdict))

  tab = open_window(2, heats: length)
  for heat in 1..=length {
    wait_for(tab, if heat % 2 == 1 { "Amber to flick" } else { "Teal to flick" })
    expect tab.is_visible("Heat {heat} of {length}")
    for made in twenties[2 * heat - 2..2 * heat] { flick_as(tab, made) }
  }

  wait_for(tab, verdict)
  expect tab.texts(css("dialog h2")) == [verdict] and rows(tab).size == length
  if length == 2 { expect droppers(tab) == [20, 20] }
  if length == 4 {
    expect droppers(tab) == [20, 40] and water(tab) == [3043, 1906, 238, 899]
  }
}

test "a short derby that's tied has no extra heat" {
  set_time_limit(120s)
  tab = open_window(2, heats: 2)
  for x in [100, 420] { flick(tab, x, 150, 5) }
  wait_for(tab, "Teal to flick")
  for x in [620, 300] { flick(tab, x, 150, 5) }
  wait_for(tab, "A tie, at 0 each")
  wait(5s)
  expect tab.texts(css("dialog h2")) == ["A tie, at 0 each"] and tab.count(css(".heat")) == 0
  expect rows(tab) == ["1 Nothing home Nothing home", "2 Nothing home Nothing home"]
}

test "the computer plays a short derby, with one flick in each heat" {
  set_time_limit(120s)
  tab = open_window(42, heats: 2)
  tab.type("Teal is played by", "Downpour (computer)")
  flick(tab, 200, 100, 30)
  wait_for(tab, "Amber to flick")
  expect tab.is_visible("Heat 2 of 2")
  wait(500ms)

  // The computer's drop can be too close to one of these, but not to both.
  flick(tab, 690, 30, 20)
  if headline(tab) == "Amber to flick" { flick(tab, 30, 30, 20) }
  expect headline(tab) == "They’re off!"
  wait_for(tab, "All still")
  wait(3s)
  expect tab.is_visible(role(:dialog, "Result")) and rows(tab).size == 2
}

test "both choices have room to be read whole, side by side" {
  set_time_limit(120s)
  (across, down) = each((320, 700), (390, 760), (1280, 640))
  tab = open_window(42)
  tab.resize(across, down)
  tab.type("Teal is played by", "Downpour (computer)")
  (opponent, heats) = (tab.bounding_box("Teal is played by"), tab.bounding_box("Heats"))
  expect not tab.overflows_horizontally(css("html"))
    and not tab.overflows_horizontally(css(".choices"))
  expect opponent.y == heats.y and not opponent.overlaps(heats)

  // The longest name takes about 135 pixels, and a select's padding and arrow take 45.
  expect opponent.width >= 200.0 and heats.width >= 60.0
}

test "a short derby keeps its length through reloads, and is forgotten once it's finished" {
  set_time_limit(120s)
  tab = open_window(42, heats: 2)
  for (name, x, y, size) in [
    ("Amber", 200, 100, 30),
    ("Teal", 500, 100, 35),
    ("Teal", 300, 150, 25),
    ("Amber", 420, 80, 40),
  ] {
    wait_for(tab, "{name} to flick")
    flick(tab, x, y, size)
    tab.reload()
    expect_fixed_at(tab, 2)
  }

  wait_for(tab, short_verdict)
  expect_258_to_96(tab)
  tab.reload()
  expect_fresh(tab, 6)
  expect tab.count(css(".toast")) == 0
}

test "each window's derby resumes with its own length, which New derby then keeps" {
  set_time_limit(120s)
  (two, four) = (open_window(42, heats: 2), open_window(7, heats: 4))
  for tab in [two, four] { flick(tab, 200, 100, 30) }
  two.visit("/?window=7")
  four.visit("/?window=42")
  expect_fixed_at(two, 4)
  expect_fixed_at(four, 2)
  two.click("New derby")
  two.click("Abandon")
  expect_fresh(two, 4)
}

test "two friends who swap links both get the short derby, and can each choose the next one's length" {
  set_time_limit(240s)
  amber = open_waiting(heats: 2)
  expect offered_link(amber) == short_first_link
  teal = open_page(short_first_link, browser: "friend")
  expect teal.is_visible("Heat 1 of 2") and teal.address() == "/?window=42"
  expect_fixed_at(teal, 2)
  flick(teal, 500, 100, 35)
  wait_for(teal, "Teal to flick")
  flick(teal, 300, 150, 25)
  expect offered_link(teal) == short_third_link
  amber.visit(short_third_link)
  wait_for(amber, "Amber to flick")
  flick(amber, 420, 80, 40)
  teal.visit(short_last_link)
  for tab in [amber, teal] {
    wait_for(tab, short_verdict)
    expect_258_to_96(tab)
    tab.reload()
    tab.click("Close")
    expect tab.value("Heats") == "2"
    tab.type("Heats", "4")
    tab.click("See the result")
    expect_258_to_96(tab)
    expect offered_link(tab) == short_last_link
    tab.click("Same window")
    expect_fresh(tab, 4)
  }
}

test "no link changes a kept derby's length unless the player agrees" {
  set_time_limit(120s)
  (heats, length) = each(("&heats=4", 4), ("", 6))
  tab = open_waiting(heats: 2)
  for link in [short_first_link, short_third_link] {
    tab.visit(link.replace("&heats=2", heats))
    tab.click("Keep mine")
    expect_fixed_at(tab, 2)
    expect offered_link(tab) == short_first_link
  }

  tab.visit(short_third_link.replace("&heats=2", heats))
  tab.click("Use the link")
  for _ in 0..2 {
    expect_fixed_at(tab, length)
    expect tab.has_text(css(".heat"), "of {length}")
    tab.reload()
  }
}

test "a link is damaged if no derby has its length, or if it goes on past the last heat" {
  set_time_limit(120s)
  tab = open_page(each(short_first_link.replace("=2&", "=3&"), "{short_last_link}-60000.12000.20"))
  expect tab.has_text(css(".toast"), "That link is damaged") and tab.address() == "/?window=42"
  expect_fresh(tab, 6)
}
