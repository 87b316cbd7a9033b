import ./fixtures { arriving }
import ./sill { Cup }

// There's a thimble from 100 to 156 pixels, and a dish from 300 to 436.
const thimble_and_dish = Sill {
  cups: [Cup { vessel: :thimble, left: 10_000 }, Cup { vessel: :dish, left: 30_000 }],
}

test "a colored drop scores its water times its cup's worth" {
  var card = Scorecard()
  card.record([arriving(120, 40, :amber)], 1, thimble_and_dish)
  card.record([arriving(350, 70, :teal), arriving(200, 90, :teal)], 1, thimble_and_dish)
  card.record([arriving(120, 99, none), arriving(400, 7, :amber)], 2, thimble_and_dish)
  expect (card.score(:amber), card.score(:teal)) == (127, 70)
  expect (card.heat_score(:amber, 1), card.heat_score(:amber, 2)) == (120, 7)
  expect card.leader() == some(Player.amber)
}

test "the first colored drop home wins the race, even if it misses the cups" {
  var card = Scorecard()
  card.record([arriving(120, 40, none)], 1, thimble_and_dish)
  card.record([arriving(200, 40, :teal)], 1, thimble_and_dish)
  card.record([arriving(120, 40, :amber)], 1, thimble_and_dish)
  expect card.was_first(:teal, 1) and not card.was_first(:amber, 1)
  expect not card.was_first(:teal, 2)
}

test "in a dead heat both are first" {
  var card = Scorecard()
  card.record([arriving(120, 20, :amber), arriving(350, 60, :teal)], 1, thimble_and_dish)
  expect card.was_first(:amber, 1) and card.was_first(:teal, 1) and card.leader() is none
}
