import test_tabs { BrowserTab, css, wait }
import ./helpers {
  click_glass, droppers, expect_table, figures, flick, headline, is_asking, offered_link,
  open_by_link, open_page, open_waiting, open_window, remarks, says, take_turn, wait_for, water,
}
import ./rules/derby { Derby }
import ./rules/drop { Player }
import ./rules/fixtures { race }
import ./samples { first_link, third_link, twenties, twenties_verdict }
import ./words { heat_summary, name_of }

with test_tabs

// Amber's screen, once it has taken and shown the third link.
fn open_answered() -> BrowserTab {
  tab = open_waiting()
  tab.visit(third_link)
  wait_for(tab, "Amber to flick")
  tab
}

fn expect_answered(tab: BrowserTab) {
  expect headline(tab) == "Amber to flick" and tab.is_visible("Heat 2 of 6")
  expect figures(tab, ".points") == [106, 0] and droppers(tab) == [40, 0]
  expect water(tab) == [2253, 1630, 138, 485] and tab.address() == "/?window=42"
}

test "a friend who opens the first link is Teal, and answers it with two flicks" {
  set_time_limit(120s)
  tab = open_page(first_link)
  if each(false, true) { tab.reload() }
  expect tab.is_visible("You are Teal") and tab.count(css(".opponent select")) == 0
  expect headline(tab) == "Teal to flick" and droppers(tab) == [10, 40]
  expect water(tab) == [1959, 1571, 75, 313] and tab.address() == "/?window=42"
  flick(tab, 500, 100, 35)
  wait_for(tab, "Teal to flick")
  flick(tab, 300, 150, 25)
  expect headline(tab) == "Waiting for Amber" and offered_link(tab) == third_link
}

test "a link's new race is shown from its start, and the flick after it lands only then" {
  set_time_limit(120s)
  tab = if each(true, false) { open_waiting() } else { open_page("/?window=42") }
  tab.visit(third_link)
  expect headline(tab) == "They’re off!" and figures(tab, ".points") == [0, 0]
  expect remarks(tab).has("Teal flicks a drop of 35.") and droppers(tab) == [10, 5]
  click_glass(tab, 420, 80)
  wait_for(tab, "All still")
  click_glass(tab, 420, 80)
  expect tab.texts(css(".summary")) == ["Amber 106 × 1 = 106 ★", "Teal Missed"]
  expect remarks(tab).has("Amber scores 106 × 1 = 106.") and droppers(tab) == [10, 5]
  wait_for(tab, "Amber to flick")
  expect_answered(tab)
  expect remarks(tab).has("Teal flicks a drop of 25.")
    and tab.value("Teal is played by") == "by_link"
}

test "a reload during a link's race loses no flick" {
  set_time_limit(120s)
  tab = open_waiting()
  tab.visit(third_link)
  if each(false, true) { wait_for(tab, "All still") }
  tab.reload()
  wait_for(tab, "Amber to flick")
  expect_answered(tab)
}

test "a link that has been seen resumes the derby with no race, and an earlier one is called old" {
  set_time_limit(120s)
  tab = open_answered()
  tab.click("New derby")
  tab.visit(third_link)
  expect_answered(tab)
  expect tab.count(css(".toast")) == 0
  tab.visit(first_link)
  expect_answered(tab)
  expect says(tab, "That link is an old one.") and remarks(tab).is_empty()

  flick(tab, 420, 80, 40)
  wait_for(tab, "Amber to flick")
  flick(tab, 600, 120, 20)
  expect figures(tab, ".points") == [258, 96] and tab.is_visible("Heat 3 of 6")
  expect offered_link(tab) == "{third_link}-42000.8000.40-60000.12000.20"
}

test "a damaged link is refused whole, and the page opens as if it had no flicks" {
  set_time_limit(120s)
  tab = open_waiting()
  for link in [
    "{first_link}-21000.10000.35",
    third_link.replace(".25", ".26"),
    "{first_link}-50000.100",
    "{first_link}-99999999999999999999.10000.35",
    "/?window=42&flicks=",
    "/?window=42&flicks",
    "/?flicks=20000.10000.30",
    third_link.replace("42", "x"),
  ] {
    tab.visit(link)
    expect says(tab, "That link is damaged") and tab.address() == "/?window=42"
    expect headline(tab) == "Waiting for Teal" and offered_link(tab) == first_link
  }
}

test "a link's flick lands to the hundredth of a pixel, and is passed on as it came" {
  set_time_limit(120s)
  (given, lead) = each(("17149.17925.30", 107), ("17100.17900.30", 122))
  tab = open_page("/?window=42&flicks={given}")
  flick(tab, 500, 100, 35)
  wait_for(tab, "Teal to flick")
  expect figures(tab, ".points") == [lead, 0]
  flick(tab, 300, 150, 20)
  expect offered_link(tab) == "/?window=42&flicks={given}-50000.10000.35-30000.15000.20"
}

const changed_link = "{first_link}-60000.10000.35-30000.15000.25"
const replace_question = "doesn’t follow from the derby kept here"

test "a link that changes a flick, or adds one of mine, asks first, and only a yes changes anything" {
  set_time_limit(120s)
  tab = open_answered()
  before = tab.stored(:local, "derby/42")
  for link in [changed_link, "{third_link}-42000.8000.40"] {
    for answer in ["Keep mine", "escape", "enter", "reload"] {
      tab.visit(link)
      expect is_asking(tab, replace_question) and tab.address() == "/?window=42"
      match answer {
        "Keep mine" => tab.click(answer)
        "reload" => tab.reload()
        else => tab.press(answer)
      }

      expect_answered(tab)
      expect not is_asking(tab, replace_question) and tab.stored(:local, "derby/42") == before
      expect tab.is_focused(css("canvas"))
    }
  }
}

test "Use the link takes it as if nothing were kept, and shows its race" {
  set_time_limit(120s)
  tab = open_answered()
  tab.visit(changed_link)
  tab.click("Use the link")
  expect headline(tab) == "They’re off!" and figures(tab, ".points") == [0, 0]
  wait_for(tab, "Amber to flick")
  expect tab.is_visible("Heat 2 of 6") and figures(tab, ".points") == [106, 144]
  tab.reload()
  expect headline(tab) == "Amber to flick" and figures(tab, ".points") == [106, 144]

  // This screen then plays whoever flicks next, whatever it played before.
  tab.visit("/?window=42&flicks=10000.10000.30")
  tab.click("Use the link")
  expect headline(tab) == "Teal to flick" and tab.is_visible("You are Teal")
}

test "a derby that isn't by link is asked about, and stands still until there's an answer" {
  set_time_limit(120s)
  shown = each("Teal is thinking…", "They’re off!", "All still")
  tab = open_window(42)
  flick(tab, 200, 100, 30)
  if shown != "Teal is thinking…" { flick(tab, 500, 100, 35) }
  tab.type("Teal is played by", "Drizzle (computer)")
  wait_for(tab, shown)
  tab.visit(third_link)
  before = (tab.stored(:local, "derby/42"), water(tab))
  wait(10s)
  expect is_asking(tab, replace_question) and headline(tab) == shown
  expect (tab.stored(:local, "derby/42"), water(tab)) == before
  tab.click("Keep mine")
  wait_for(tab, "Amber to flick")
  expect tab.value("Teal is played by") == "drizzle"
}

// Expects a screen to be running the race that `model` has just run, and to end it the same.
fn expect_race(tab: BrowserTab, model: Derby) {
  expect headline(tab) == "They’re off!" and tab.is_visible("Heat {model.heat} of 6")
  wait_for(tab, "All still")
  expect tab.texts(css(".summary")) == Player.all.map(player => {
    "{name_of(player)} {heat_summary(model.scorecard, player, model.heat)}"
  })

  expect figures(tab, ".points") == Player.all.map(player => model.scorecard.score(player))
  expect water(tab)[0] == model.pane.landed and water(tab)[3] == model.pane.drained
}

test "two friends who swap links both see the whole derby that one screen would have shown" {
  set_time_limit(300s)
  screens = [open_by_link(2), open_page("/", browser: "friend")]
  var model = Derby(2), links = List<Text>()
  take_turn(screens[0], edit model, twenties[0])
  links.push(offered_link(screens[0]))
  screens[1].visit(links[0])
  while model.phase is :aiming(player) {
    (own, other) = (screens[Int(player)], screens[Int(player.rival())])
    take_turn(own, edit model, twenties[model.flicks.size])
    race(edit model)
    raced = copy model
    expect_race(own, raced)
    model.move_on()
    if model.phase == :finished {
      wait(3s)
    } else {
      take_turn(own, edit model, twenties[model.flicks.size])
    }

    reply = offered_link(own)
    other.visit(reply)
    expect_race(other, raced)
    links.push(reply)
  }

  expect links.map(link => link.split('-').list().size) == [1, 3, 5, 7, 9, 11, 12]
  wait(3s)
  for tab in screens { expect_result(tab, model, links[6]) }

  amber = screens[0]
  amber.reload()
  expect_result(amber, model, links[6])
  amber.visit(links[5])
  expect says(amber, "That link is an old one.")
  expect_result(amber, model, links[6])
  amber.visit("{links[6]}-20000.10000.5")
  expect says(amber, "That link is damaged")
  expect_result(amber, model, links[6])

  // The result doesn't open over a question.
  amber.visit("/?window=2&flicks=20000.10000.30")
  expect is_asking(amber, replace_question) and amber.count(css("dialog")) == 1
  amber.click("Keep mine")
  expect_result(amber, model, links[6])

  onlooker = open_page(links[6], browser: "onlooker")
  expect headline(onlooker) == "They’re off!" and onlooker.is_visible("Heat 6 of 6")
  expect onlooker.is_visible("You are Teal")
}

fn expect_result(tab: BrowserTab, model: Derby, last_link: Str) {
  expect tab.texts(css("dialog h2")) == [twenties_verdict] and water(tab)[0] == 3629
  expect_table(tab, model)
  expect offered_link(tab) == last_link
}

test "the flick after a link's race is the friend's, even if the computer takes over meanwhile" {
  set_time_limit(120s)
  tab = open_page(third_link)
  tab.type("Teal is played by", "Drizzle (computer)")
  wait_for(tab, "Amber to flick")
  expect_answered(tab)
  tab.reload()
  expect_answered(tab)
  expect tab.value("Teal is played by") == "drizzle"
}

test "a new derby that's started during a link's race gets none of its flicks" {
  set_time_limit(120s)
  tab = open_page(third_link)
  tab.click("New derby")
  tab.type("Teal is played by", "A friend")
  wait(500ms)
  flick(tab, 200, 100, 30)
  flick(tab, 500, 100, 35)
  wait_for(tab, "Teal to flick")
  tab.visit("/?window=42")
  expect_answered(tab)
}

test "with storage full, a link is still played, and the browser asks before leaving" {
  set_time_limit(120s)
  tab = open_waiting()
  tab.set_storage_full(true)
  tab.visit(third_link)
  wait_for(tab, "Amber to flick")
  expect_answered(tab)
  tab.reload()
  expect tab.browser_messages() == ["Leave site?"] and headline(tab) == "Waiting for Teal"
}

test "whatever becomes of a link, the address names only the window, and Back gains no step" {
  set_time_limit(120s)
  address = each(first_link, third_link, "{first_link}-", "/?window=42&flicks=10000.10000.30")
  tab = open_waiting()
  tab.visit("/?window=1")
  tab.visit("{address}&from=chat#top")
  expect tab.address() == "/?window=42"
  if is_asking(tab, replace_question) { tab.click("Use the link") }
  tab.back()
  expect tab.address() == "/?window=1"
}
