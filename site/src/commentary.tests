import ./rules/drop { Drop, Water, merge }
import ./rules/glass { spot }
import ./rules/pane { Merger }

fn drop_of(id: Int, water: Water, owner: Player?) -> Drop {
  Drop { id, at: spot(100, 100), water, owner }
}

fn said(event: News) -> Text { remark_on(event, false)?.text else "" }

fn said_of_meeting(newcomer: Drop, resident: Drop) -> Text {
  said(news.of_merger(Merger { newcomer, resident, merged: merge(newcomer, resident) }))
}

test "a capture is told the same way whoever ran into whom" {
  (amber, teal) = (drop_of(1, 40, :amber), drop_of(2, 25, :teal))
  expect said_of_meeting(amber, teal) == "Amber takes Teal’s 25 and grows to 65!"
  expect said_of_meeting(teal, amber) == "Amber takes Teal’s 25 and grows to 65!"
}

test "a tie and a fat bead are worth a remark, but a speck or clear water isn't" {
  teal = drop_of(1, 25, :teal)
  expect said_of_meeting(teal, drop_of(2, 25, :amber))
    == "Equal rivals meet, and all 50 turn clear!"
  expect said_of_meeting(teal, drop_of(2, 12, none)) == "Teal swells to 37."
  expect said_of_meeting(teal, drop_of(2, 11, none)) == ""
  expect said_of_meeting(drop_of(1, 25, none), drop_of(2, 20, none)) == ""
}

test "a small drop that dyes a fat bead is worth a remark" {
  expect said_of_meeting(drop_of(1, 5, :teal), drop_of(2, 28, none)) == "Teal swells to 33."
}

test "any gain of 12 or more clear units is told, whichever drop is larger or ran into the other" {
  (own, gain) = (each(1..=40), each(1..=40))
  (teal, clear) = (drop_of(1, own, :teal), drop_of(2, gain, none))
  words = if gain >= 12 { "Teal swells to {own + gain}." } else { "" }
  expect said_of_meeting(teal, clear) == words and said_of_meeting(clear, teal) == words
}

test "an arrival is told with its sum" {
  expect said(:arrived(drop_of(1, 41, :teal), 3)) == "Teal scores 41 × 3 = 123."
  expect said(:arrived(drop_of(1, 41, :teal), 0)) == "Teal misses the cups and spills 41."
  expect said(:arrived(drop_of(1, 41, none), 3)) == ""
}

test "no refill is promised in the last heat" {
  expect said(:won_race(:amber)) == "Amber is first home: 10 more for the dropper."
  expect remark_on(:won_race(:amber), true)?.text == some("Amber is first home.")
}
