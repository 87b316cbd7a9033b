// Steps that the page tests share. Points on the glass are given in the picture's own pixels.
import json
import test_tabs { BrowserTab, TestColor, becomes_true, css, open_tab, wait }
import ./rules/derby { Derby, Flick }
import ./rules/glass { pixel }
import ./samples { Stored, short_verdict, stored_text, twenties }
import ./words { heat_summary, name_of }

// Opens any address in a new tab of the browser that has this name, with few frames to wait
// through.
pub fn open_page(address: Str, browser: Str = "tab") -> BrowserTab {
  tab = open_tab(address, browser: browser)
  tab.set_frame_rate(4)
  tab
}

// Opens a derby between two people.
pub fn open_window(number: Int, heats: Int? = none) -> BrowserTab {
  tab = open_page("/?window={number}")
  tab.type("Teal is played by", "A friend")
  if heats is some(length) { tab.type("Heats", "{length}") }
  tab
}

// Opens a derby in which this screen plays Amber, and a friend plays Teal by link.
pub fn open_by_link(number: Int, heats: Int? = none) -> BrowserTab {
  tab = open_window(number, heats: heats)
  tab.type("Teal is played by", "A friend by link")
  tab
}

// Amber's screen on window 42, once it has offered the first link.
pub fn open_waiting(heats: Int? = none) -> BrowserTab {
  tab = open_by_link(42, heats: heats)
  flick(tab, 200, 100, 30)
  tab
}

// Plays the first heat on window 42, which leaves Amber leading 106 to 0.
pub fn open_at_lead() -> BrowserTab {
  tab = open_window(42)
  flick(tab, 200, 100, 30)
  flick(tab, 500, 100, 35)
  wait_for(tab, "Teal to flick")
  tab
}

// Opens the derby of twenties as its last race ends.
pub fn open_at_last_rest(opponent: Str) -> BrowserTab {
  tab = open_window(2)
  tab.store(:local, "derby/2", stored_text(opponent, twenties, "raced"))
  tab.reload()
  tab
}

// Copies the link that's on offer, and gives it without the site's name.
pub fn offered_link(tab: BrowserTab) -> Text {
  tab.click("Copy link")
  link = tab.copied() else ""
  expect link.starts_with("http") and link == tab.value("Link to send")
  "/{link.cut_last('/').1 else ""}"
}

pub fn on_screen(tab: BrowserTab, length: Int) -> F64 {
  F64(length) * tab.bounding_box(css("canvas")).width / 720.0
}

pub fn point(tab: BrowserTab, x: Int, y: Int) {
  tab.point_at(css("canvas"), on_screen(tab, x), on_screen(tab, y))
}

pub fn click_glass(tab: BrowserTab, x: Int, y: Int) {
  point(tab, x, y)
  tab.pointer_down()
  tab.pointer_up()
}

// Flicks a drop, and waits for the turn to be handed over.
pub fn flick(tab: BrowserTab, x: Int, y: Int, size: Int) {
  tab.type("Drop size", "{size}")
  click_glass(tab, x, y)
  wait(500ms)
}

// The same, for a flick that's at whole pixels.
pub fn flick_as(tab: BrowserTab, made: Flick) {
  flick(tab, made.at.x / pixel, made.at.y / pixel, made.size)
}

// Waits for the turn that `model` is at. It then takes that on the page, and straight on the rules.
pub fn take_turn(tab: BrowserTab, edit model: Derby, made: Flick) {
  :aiming(player) = model.phase else panic("it's nobody's turn")
  wait_for(tab, "{name_of(player)} to flick")
  flick_as(tab, made)
  expect model.flick(player, made) is not none
}

pub fn headline(tab: BrowserTab) -> Text { tab.texts(css(".turn > header h2")).join("") }

pub fn advice(tab: BrowserTab) -> Text { tab.texts(css(".turn .advice")).join("") }

pub fn remarks(tab: BrowserTab) -> List<Text> { tab.texts(css(".commentary p:not(.advice)")) }

// Whether a notice has these words.
pub fn says(tab: BrowserTab, words: Str) -> Bool {
  tab.texts(css(".toast")).any(notice => notice.contains(words))
}

// Whether a question with these words is open.
pub fn is_asking(tab: BrowserTab, words: Str) -> Bool {
  tab.texts(css("dialog")).any(text => text.contains(words))
}

pub fn figures(tab: BrowserTab, selector: Str) -> List<Int> {
  tab.texts(css(selector)).map(text => text.replace(",", "").to_int() else panic("not a number"))
}

pub fn droppers(tab: BrowserTab) -> List<Int> {
  tab.texts(css(".dropper")).filter_map(text => text.cut(' ').0.to_int())
}

// All the water that has landed, and then what's in drops, in trails and on the sill.
pub fn water(tab: BrowserTab) -> List<Int> { figures(tab, ".ledger b") }

// The rows of the result's table.
pub fn rows(tab: BrowserTab) -> List<Text> { tab.texts(css("dialog tbody tr")) }

// The derby that's kept for window 42.
pub fn kept(tab: BrowserTab) -> Stored {
  json.decode<Stored>(tab.stored(:local, "derby/42") else panic("a derby is kept"))
}

pub fn wait_for(tab: BrowserTab, words: Str) {
  expect becomes_true(60s, () => headline(tab) == words)
}

// Expects a derby of this length to be waiting for its first flick.
pub fn expect_fresh(tab: BrowserTab, length: Int) {
  expect tab.is_visible("Heat 1 of {length}") and headline(tab) == "Amber to flick"
  expect tab.value("Heats") == "{length}" and not tab.is_disabled("Heats")
}

// Expects window 42 to be as `open_at_lead` leaves it.
pub fn expect_lead_of_106(tab: BrowserTab) {
  expect headline(tab) == "Teal to flick" and tab.is_visible("Heat 2 of 6")
  expect figures(tab, ".points") == [106, 0]
  expect droppers(tab) == [40, 25] and water(tab) == [2228, 1605, 138, 485]
}

// Expects the result of the short derby on window 42.
pub fn expect_258_to_96(tab: BrowserTab) {
  expect tab.texts(css("dialog h2")) == [short_verdict]
  expect rows(tab) == ["1 106 × 1 = 106 ★ Missed", "2 152 × 1 = 152 ★ 96 × 1 = 96"]
  expect droppers(tab) == [0, 0] and water(tab) == [2557, 1648, 176, 733]
}

// Expects the result's table to have the six heats that the rules gave `model`.
pub fn expect_table(tab: BrowserTab, model: Derby) {
  card = model.scorecard
  expect rows(tab) == [1, 2, 3, 4, 5, 6].map(heat => {
    "{heat} {heat_summary(card, :amber, heat)} {heat_summary(card, :teal, heat)}"
  })
}

pub type Hue = amber | teal | other

pub fn hue_at(tab: BrowserTab, x: Int, y: Int) -> Hue {
  TestColor { r, g, b, .. } = tab.color_at(css("canvas"), on_screen(tab, x), on_screen(tab, y))
  if r > g > b and r > b + 80 { :amber } else if g > r + 60 and g > b { :teal } else { :other }
}
