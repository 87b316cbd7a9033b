import ./rules/drop { Drop, merge }
import ./rules/fixtures { arriving }
import ./rules/pane { Merger }
import ./rules/sill { Cup, Sill }

// There's a bowl from 100 to 192 pixels, and a dish from 300 to 436.
const bowl_and_dish = Sill {
  cups: [Cup { vessel: :bowl, left: 10_000 }, Cup { vessel: :dish, left: 30_000 }],
}

test "a heat's summary shows its sums, its misses and who was first" {
  var card = Scorecard()
  card.record([arriving(20, 50, :teal)], 1, bowl_and_dish)
  card.record([arriving(120, 62, :amber), arriving(20, 9, :amber)], 1, bowl_and_dish)
  card.record([arriving(310, 40, :amber)], 1, bowl_and_dish)
  expect heat_summary(card, :amber, 1) == "62 × 2 + 40 × 1 = 164"
  expect heat_summary(card, :teal, 1) == "Missed ★"
  expect heat_summary(card, :teal, 2) == "Nothing home"
}

fn meeting(newcomer: Drop, resident: Drop) -> Merger {
  Merger { newcomer, resident, merged: merge(newcomer, resident) }
}

test "a summary says Taken only if the rival took a drop in that heat, and nothing came home" {
  var card = Scorecard()
  amber = arriving(20, 30, :amber)
  card.record_takings([meeting(amber, arriving(21, 31, :teal))], 1)
  expect heat_summary(card, :amber, 1) == "Taken" and heat_summary(card, :teal, 1) == "Nothing home"

  // None of these is a taking: a tie, a larger clear bead, and a larger drop of one's own.
  others = [arriving(21, 30, :teal), arriving(21, 50, none), arriving(21, 50, :amber)]
  card.record_takings(others.map(other => meeting(amber, other)), 2)
  expect Player.all.all(player => heat_summary(card, player, 2) == "Nothing home")

  card.record([arriving(20, 9, :amber)], 1, bowl_and_dish)
  expect heat_summary(card, :amber, 1) == "Missed ★"
}

test "the verdict names the winner, or calls a tie" {
  var card = Scorecard()
  card.record([arriving(120, 30, :amber), arriving(310, 60, :teal)], 1, bowl_and_dish)
  expect verdict(card) == "A tie, at 60 each"
  card.record([arriving(120, 500, :teal)], 2, bowl_and_dish)
  expect verdict(card) == "Teal wins, 1,060 to 60"
}
