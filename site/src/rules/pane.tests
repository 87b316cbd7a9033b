import ./glass { spot }

// Ticks until nothing moves, and returns the drops that reached the sill.
fn run_to_rest(edit pane: Pane) -> List<Drop> {
  var arrivals = List<Drop>()
  while not pane.is_still() { arrivals.append(pane.tick().arrivals) }
  arrivals
}

test "a light drop clings until more water lands on it" {
  var pane = Pane()
  _ = pane.land(spot(300, 50), 30, :amber)
  _ = pane.tick()
  expect pane.drops.map(drop => drop.at) == [spot(300, 50)]
  _ = pane.land(spot(305, 50), 1, none)
  _ = pane.tick()
  expect pane.drops.size == 1 and pane.drops[0].at.y > spot(300, 50).y
}

test "a drop that lands between two beads swallows both" {
  var pane = Pane()
  _ = pane.land(spot(290, 50), 4, none)
  _ = pane.land(spot(310, 50), 5, none)
  landing = pane.land(spot(300, 50), 20, :teal)
  expect landing.drop.water == 29 and landing.mergers.size == 2 and pane.drops == [landing.drop]
}

test "a bead shifts a clinging drop only if it's the larger of the two" {
  (bead, x) = each((9, 300), (10, 300), (11, 311), (18, 311))
  var pane = Pane()
  _ = pane.land(spot(300, 50), 10, :amber)
  _ = pane.land(spot(311, 50), bead, none)
  expect pane.drops.map(drop => (drop.at, Int(drop.water), drop.owner))
    == [(spot(x, 50), 10 + bead, some(Player.amber))]
}

fn holdings(pane: Pane) -> List<(Player?, Int)> {
  pane.drops.sorted_by(drop => drop.at.x).map(drop => (drop.owner, Int(drop.water)))
}

test "a drop that touches a bead and a rival merges with the nearer one first" {
  var pane = Pane()
  _ = pane.land(spot(290, 50), 20, :teal)
  _ = pane.land(spot(309, 50), 4, none)
  var other = copy pane
  _ = pane.land(spot(303, 50), 20, :amber)
  expect holdings(pane) == [(some(Player.amber), 44)]

  // The tie leaves the drop where Teal's was, which is out of the bead's reach.
  _ = other.land(spot(299, 50), 20, :amber)
  expect holdings(other) == [(none, 40), (none, 4)]
}

// Lands a speck far from the action. One that joins an earlier speck reorders the pane's list.
fn land_speck(edit pane: Pane) { _ = pane.land(spot(600, 50), 1, none) }

test "of two that are equally near, the older is first, whatever happens elsewhere" {
  (is_bead_older, specks) = (each(false, true), each(0, 1))
  var pane = Pane()
  land_speck(edit pane)
  if is_bead_older { _ = pane.land(spot(310, 50), 4, none) }
  _ = pane.land(spot(290, 50), 20, :teal)
  if not is_bead_older { _ = pane.land(spot(310, 50), 4, none) }
  for _ in 0..specks { land_speck(edit pane) }
  owner = pane.land(spot(300, 50), 20, :amber).drop.owner
  expect owner == if is_bead_older { some(Player.amber) } else { none }
}

test "when two runners reach one bead on the same tick, the older gets it" {
  (older, specks) = (each(Player.amber, Player.teal), each(0, 1))
  var pane = Pane()
  land_speck(edit pane)
  _ = pane.land(Spot { x: 28_700, y: 5_000 }, 40, older)
  _ = pane.land(Spot { x: 31_300, y: 5_000 }, 40, older.rival())
  _ = pane.land(Spot { x: 30_000, y: 6_020 }, 5, none)
  for _ in 0..specks { land_speck(edit pane) }
  takers = pane.tick().mergers.map(merger => merger.merged.owner)
  expect takers.first() == some(some(older))
}

// How far across a drop of 60 has got, a little while after it passes a bead of 8 at this place.
fn across_after_bead(x: Int) -> Int {
  var pane = Pane()
  _ = pane.land(spot(x, 75), 8, none)
  _ = pane.land(spot(300, 50), 60, :amber)
  for _ in 0..30 { _ = pane.tick() }
  [drop] = pane.drops else panic("the bead has been swallowed")
  drop.at.x
}

test "a running drop swerves toward the side that it swallows a bead on" {
  expect across_after_bead(288) + 4 * glass.pixel < across_after_bead(312)
}

test "a running drop takes a smaller rival, and brings both to the sill less its trail" {
  var pane = Pane()
  _ = pane.land(spot(300, 50), 25, :teal)
  _ = pane.land(spot(300, 20), 70, :amber)
  arrivals = run_to_rest(edit pane)

  // It starts below the first of the 40 lines, and leaves one unit on each of the others.
  expect arrivals.map(drop => (drop.owner, Int(drop.water))) == [(some(Player.amber), 56)]
  expect (pane.drops.size, pane.trails.water(), pane.drained, pane.landed) == (0, 39, 56, 95)
}

test "a drop that stalls on its last tick isn't left looking as if it were running" {
  var pane = Pane()
  _ = pane.land(spot(300, 50), 32, :amber)
  _ = run_to_rest(edit pane)
  expect pane.drops.map(drop => (Int(drop.water), drop.speed)) == [(30, 0)]
}

data Splash { x: u8, y: u8, size: u8, owner: Player?, ticks: u8 }

test "drops never overlap or share an id, and always come to rest" (splashes: List<Splash>) {
  var pane = Pane()
  for splash in splashes {
    at = spot(Int(splash.x) / 2, Int(splash.y) * 2)
    _ = pane.land(at, 1 + Int(splash.size) % 60, splash.owner)
    for _ in 0..splash.ticks { _ = pane.tick() }
    for i, drop in pane.drops {
      expect pane.drops[..i].all(other => other.id != drop.id and not other.touches(drop))
    }
  }

  _ = run_to_rest(edit pane)
  expect pane.drops.all(drop => drop.water <= 30 and drop.speed == 0)
}
