import test_tabs { BrowserTab, css, role, wait }
import ./helpers { droppers, figures, flick, headline, open_window, remarks, wait_for, water }

with test_tabs

fn open_with_heats(number: Int, length: Int) -> BrowserTab {
  tab = open_window(number)
  tab.type("Heats", "{length}")
  tab
}

fn expect_fixed_at(tab: BrowserTab, length: Int) {
  expect tab.value("Heats") == "{length}" and tab.is_disabled("Heats")
}

fn expect_fresh(tab: BrowserTab, length: Int) {
  expect tab.is_visible("Heat 1 of {length}") and headline(tab) == "Amber to flick"
  expect tab.value("Heats") == "{length}" and not tab.is_disabled("Heats")
}

fn rows(tab: BrowserTab) -> List<Text> { tab.texts(css("dialog tbody tr")) }

fn expect_258_to_96(tab: BrowserTab) {
  expect tab.texts(css("dialog h2")) == ["Amber wins, 258 to 96"]
  expect rows(tab) == ["1 106 × 1 = 106 ★ Missed", "2 152 × 1 = 152 ★ 96 × 1 = 96"]
  expect droppers(tab) == [0, 0] and water(tab) == [2557, 1648, 176, 733]
}

// Plays two heats on window 42, until the result opens.
fn open_at_result() -> BrowserTab {
  tab = open_with_heats(42, 2)
  flick(tab, 200, 100, 30)
  flick(tab, 500, 100, 35)
  expect_fixed_at(tab, 2)
  wait_for(tab, "Teal to flick")
  expect remarks(tab).has("Amber is first home: 10 more for the dropper.")
  expect tab.is_visible("Heat 2 of 2")
  flick(tab, 300, 150, 25)
  flick(tab, 420, 80, 40)
  wait_for(tab, "All still")
  expect_fixed_at(tab, 2)
  expect remarks(tab).last_where(remark => remark.contains("first home")) == "Amber is first home."
  wait(3s)
  tab
}

test "Heats starts at 6, leaves the glass as it is, and is fixed by the first flick" {
  set_time_limit(120s)
  tab = open_window(42)
  tab.type("Teal is played by", each("A friend", "A friend by link", "Drizzle (computer)"))
  expect_fresh(tab, 6)
  expect tab.texts(css(".choices > :last-child option")) == ["2", "4", "6"]
  tab.type("Drop size", "17")
  for length in [4, 6, 2] {
    tab.type("Heats", "{length}")
    expect_fresh(tab, length)
    expect water(tab) == [1929, 1541, 75, 313] and tab.value("Drop size") == "17"
  }

  flick(tab, 200, 100, 30)
  expect_fixed_at(tab, 2)
}

test "two heats end in a result with two rows, and every way to start again keeps the choice" {
  set_time_limit(120s)
  button = each("Same window", "New window", "Play again", "New derby")
  tab = open_at_result()
  expect_258_to_96(tab)
  if button == "Play again" or button == "New derby" { tab.click("Close") }
  tab.click(button)
  expect_fresh(tab, 2)
  expect (tab.address() == "/?window=42") == (button == "Same window")
}

test "a length that's chosen after the finish is for the next derby" {
  set_time_limit(120s)
  tab = open_at_result()
  tab.click("Close")
  tab.type("Heats", "4")
  tab.click("See the result")
  expect_258_to_96(tab)
  tab.click("Close")
  tab.click("Play again")
  expect_fresh(tab, 4)
}

test "the same flicks give each length its own result" {
  set_time_limit(240s)
  (length, verdict) =
    each((2, "Amber wins, 282 to 43"), (4, "Teal wins, 500 to 445"), (6, "Amber wins, 761 to 578"))

  tab = open_with_heats(2, length)
  for heat in 1..=length {
    wait_for(tab, if heat % 2 == 1 { "Amber to flick" } else { "Teal to flick" })
    expect tab.is_visible("Heat {heat} of {length}")
    for left in if heat % 2 == 1 { [60, 380] } else { [380, 60] } {
      flick(tab, left + 40 * heat, 150, 20)
    }
  }

  wait_for(tab, verdict)
  expect tab.texts(css("dialog h2")) == [verdict] and rows(tab).size == length
  if length == 2 { expect droppers(tab) == [20, 20] }
  if length == 4 {
    expect droppers(tab) == [20, 40] and water(tab) == [3043, 1906, 238, 899]
  }
}

test "a short derby that's tied has no extra heat" {
  set_time_limit(120s)
  tab = open_with_heats(2, 2)
  for x in [100, 420] { flick(tab, x, 150, 5) }
  wait_for(tab, "Teal to flick")
  for x in [620, 300] { flick(tab, x, 150, 5) }
  wait_for(tab, "A tie, at 0 each")
  wait(5s)
  expect tab.texts(css("dialog h2")) == ["A tie, at 0 each"] and tab.count(css(".heat")) == 0
  expect rows(tab) == ["1 Nothing home Nothing home", "2 Nothing home Nothing home"]
}

test "the computer plays a short derby, with one flick in each heat" {
  set_time_limit(120s)
  tab = open_with_heats(42, 2)
  tab.type("Teal is played by", "Downpour (computer)")
  flick(tab, 200, 100, 30)
  wait_for(tab, "Amber to flick")
  expect tab.is_visible("Heat 2 of 2")
  wait(500ms)

  // The computer's drop can be too close to one of these, but not to both.
  flick(tab, 690, 30, 20)
  if headline(tab) == "Amber to flick" { flick(tab, 30, 30, 20) }
  expect headline(tab) == "They’re off!"
  wait_for(tab, "All still")
  wait(3s)
  expect tab.is_visible(role(:dialog, "Result")) and rows(tab).size == 2
}

test "both choices have room to be read whole, side by side" {
  set_time_limit(120s)
  (across, down) = each((320, 700), (390, 760), (1280, 640))
  tab = open_window(42)
  tab.resize(across, down)
  tab.type("Teal is played by", "Downpour (computer)")
  (opponent, heats) = (tab.bounding_box("Teal is played by"), tab.bounding_box("Heats"))
  expect not tab.overflows_horizontally(css("html"))
    and not tab.overflows_horizontally(css(".choices"))
  expect opponent.y == heats.y and not opponent.overlaps(heats)

  // The longest name takes about 135 pixels, and a select's padding and arrow take 45.
  expect opponent.width >= 200.0 and heats.width >= 60.0
}
