import test_tabs { css, open_tab }
import ./helpers {
  droppers, expect_fresh, expect_lead_of_106, flick, headline, open_at_lead, open_page, open_window,
  says, water,
}
import ./samples { first_link }

with test_tabs

test "an address that names no window resumes the derby that was flicked in last" {
  set_time_limit(120s)
  address = each("/", "/?window=", "/?window=x")
  earlier = open_window(900)
  flick(earlier, 200, 100, 30)
  earlier.close()
  open_at_lead().close()

  unplayed = open_tab("/?window=7")
  expect water(unplayed)[0] == 1831 and droppers(unplayed) == [40, 40]
  unplayed.close()
  tab = open_tab(address)
  expect_lead_of_106(tab)
  expect tab.address() == "/?window=42"
}

test "a derby that can't be read, or breaks the rules, starts fresh, and the page says so" {
  set_time_limit(120s)
  (is_nonsense, address) = (each(true, false), each("/?window=42", "/"))
  tab = open_window(42)
  flick(tab, 200, 100, 30)
  before = tab.stored(:local, "derby/42") else ""
  altered = if is_nonsense { "nonsense" } else { before.replace(`"size":30`, `"size":41`) }
  tab.store(:local, "derby/42", altered)
  tab.visit(address)
  apology = "The derby couldn’t be brought back, so this window starts fresh."
  expect tab.is_visible(apology) and tab.address() == "/?window=42"
  expect headline(tab) == "Amber to flick" and water(tab)[0] == 1929
  tab.reload()
  expect not tab.is_visible(apology)
}

test "a link is taken in place of a kept derby that's damaged, and the page says so" {
  set_time_limit(120s)
  tab = open_page("/?window=1")
  tab.store(:local, "derby/42", "nonsense")
  tab.visit(first_link)
  expect says(tab, "couldn’t be brought back, so this window starts from the link")
  expect headline(tab) == "Teal to flick" and tab.is_visible("You are Teal")
}

test "a damaged link and a damaged derby are both reported, with the link on top" {
  tab = open_page("/?window=1")
  tab.store(:local, "derby/42", "nonsense")
  tab.visit("{first_link}-")
  [first, second] = tab.texts(css(".toast")) else panic("two notices")
  expect first.contains("That link is damaged") and second.contains("this window starts fresh")
  expect_fresh(tab, 6)
}
