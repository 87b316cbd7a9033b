import ./drop { Player }
import ./glass { spot }

test "a weathered window is at rest, and all its water is clear" {
  var rng = random.new(each(0..8))
  pane = weathered_pane(edit rng)
  expect pane.is_still() and pane.drops.size > 300 and pane.trails.water() > 0
  expect pane.drops.all(drop => drop.owner is none)
  expect pane.trails.lines.all(marks => marks.all(mark => mark.tint is none))
}

test "a shower's mist adds 15 units to a colored drop, and stops once it's heavy enough to run" {
  var pane = Pane()
  _ = pane.land(spot(100, 50), 5, :amber)
  _ = pane.land(spot(200, 50), 25, :teal)
  _ = pane.land(spot(300, 50), 5, none)
  for tick in 0..2 * shower_ticks { _ = mist(edit pane, tick) }
  expect pane.drops.sorted_by(drop => drop.at.x).map(drop => Int(drop.water)) == [20, 31, 5]
}

test "the rain stops when the shower is over" {
  var pane = Pane(), rng = random.new(1)
  for tick in 0..shower_ticks { _ = rain(edit pane, tick, edit rng) }
  fallen = pane.landed
  for tick in shower_ticks..2 * shower_ticks { _ = rain(edit pane, tick, edit rng) }
  expect fallen >= 60 and pane.landed == fallen
}

test "when the mist brings two drops to one bead, the older gets it, whatever happens elsewhere" {
  (older, specks) = (each(Player.amber, Player.teal), each(0, 1))
  var pane = Pane()
  _ = pane.land(spot(600, 50), 1, none)

  // One more unit on either of these makes it touch the bead between them.
  _ = pane.land(Spot { x: 28_780, y: 5_000 }, 19, older)
  _ = pane.land(Spot { x: 31_220, y: 5_000 }, 19, older.rival())
  _ = pane.land(spot(300, 50), 4, none)
  for _ in 0..specks { _ = pane.land(spot(600, 50), 1, none) }
  _ = mist(edit pane, 19)
  colored = pane.drops.filter(drop => drop.owner is not none).sorted_by(drop => drop.at.x)
  expect colored.map(drop => (drop.owner, Int(drop.water)))
    == [(some(older), 24), (some(older.rival()), 20)]
}

test "when the mist makes two rivals touch, both have had their unit and none is spilled" {
  (older, apart, younger_water, owner) = each<(Player, Int, Int, Player?)>(
    (:amber, 1670, 19, none),
    (:amber, 1690, 20, :teal),
    (:teal, 1650, 18, :teal),
  )
  var pane = Pane()
  _ = pane.land(spot(300, 50), 19, older)
  _ = pane.land(Spot { x: 30_000 + apart, y: 5_000 }, younger_water, older.rival())
  expect pane.drops.size == 2
  _ = mist(edit pane, 19)
  expect pane.drops.map(drop => (drop.owner, Int(drop.water))) == [(owner, 21 + younger_water)]
}

test "the mist leaves each drop its color, and the rain colors nothing" {
  var pane = Pane(), rng = random.new(1)
  _ = pane.land(spot(100, 50), 1, :amber)
  _ = pane.land(spot(200, 50), 1, :teal)
  for tick in 0..shower_ticks {
    _ = mist(edit pane, tick)
    _ = rain(edit pane, tick, edit rng)
  }

  colored = pane.drops.sorted_by(drop => drop.at.x).filter_map(drop => drop.owner)
  expect colored == [Player.amber, Player.teal]
}
