import ./derby { Derby }
import ./glass { spot }

fn flick_of(size: Int) -> Flick { Flick { at: spot(300, 50), size } }

test "a preview counts the beads under the flick, and what it still needs" {
  var pane = Pane()
  _ = pane.land(spot(305, 50), 7, none)
  seen = preview(pane, :amber, flick_of(20))
  expect (Int(seen.drop.water), seen.shortfall, seen.meets_rival) == (27, 4, false)
  expect preview(pane, :amber, flick_of(24)).shortfall == 0
}

test "a drop that the mist can't get going has no path" {
  expect preview(Pane(), :amber, flick_of(15)).path == [spot(300, 50)]
  expect preview(Pane(), :amber, flick_of(16)).path.size > 1
}

test "the path is where the drop really goes if no rain falls, up to 150 pixels" {
  var pane = Pane()
  _ = pane.land(spot(310, 75), 25, none)
  path = preview(pane, :teal, flick_of(40)).path
  _ = pane.land(spot(300, 50), 40, :teal)
  for at in path {
    expect pane.drops.any(drop => drop.owner == some(Player.teal) and drop.at == at)
    _ = pane.tick()
  }

  expect 195 * pixel < (path.last()?.y else 0) <= 200 * pixel
}

test "a preview shows the very drop that the flick makes, at any size" {
  var derby = Derby(1)
  flick = Flick { at: spot(each(100, 330, 600), 60), size: each(5..=40) }
  seen = preview(derby.pane, :amber, flick)
  expect derby.flick(:amber, flick)?.drop == some(seen.drop)
}

test "a dry run starts a clinging drop on the tick that the mist makes it heavy, as a race does" {
  var pane = Pane()
  _ = pane.land(spot(300, 50), 30, :amber)
  var run = DryRun(pane)
  for _ in 0..19 { _ = run.tick() }
  expect run.pane.drops.map(drop => drop.at) == [spot(300, 50)]
  _ = run.tick()
  expect run.pane.drops[0].at.y > 50 * pixel
}

test "the path doesn't go on with a rival that takes the drop" {
  var pane = Pane()
  _ = pane.land(spot(300, 20), 70, :teal)
  expect preview(pane, :amber, flick_of(5)).path == [spot(300, 50)]
}

test "a drop that only shifts onto a bead isn't shown as setting off" {
  var pane = Pane()
  _ = pane.land(spot(310, 50), 8, none)
  expect preview(pane, :amber, flick_of(5)).path == [spot(300, 50)]
}

data Neighbor { right: i8, down: i8, water: u8, is_rival: Bool }

// Amber has only the flicked drop, so that's simply the amber one, for as long as there is one.
test "among any beads and rivals, the path is just where the player's drop runs" (
  size: u8,
  neighbors: List<Neighbor>,
) {
  var pane = Pane()
  for other in neighbors {
    at = spot(300 + Int(other.right) / 4, 70 + Int(other.down) / 2)
    _ = pane.land(at, 1 + other.water % 60, if other.is_rival { :teal } else { none })
  }

  flick = Flick { at: spot(300, 70), size: 5 + size % 36 }
  path = preview(pane, :amber, flick).path
  start = pane.land(flick.at, flick.size, :amber).drop
  if start.owner != some(Player.amber) { return }

  var run = DryRun(pane), route: List<Spot> = [start.at]
  while not run.is_over() {
    _ = run.tick()
    drop = run.pane.drops.first_where(drop => drop.owner == some(Player.amber)) else break
    if drop.at.y > start.at.y + 150 * pixel { break }
    if drop.speed > 0 { route.push(drop.at) }
  }

  expect path == route
}
