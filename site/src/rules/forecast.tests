import ./derby { Derby }
import ./glass { spot }

fn flick_of(size: Int) -> Flick { Flick { at: spot(300, 50), size } }

test "a preview counts the beads under the flick, and what it still needs" {
  var pane = Pane()
  _ = pane.land(spot(305, 50), 7, none)
  seen = preview(pane, :amber, flick_of(20))
  expect (Int(seen.drop.water), seen.shortfall, seen.meets_rival) == (27, 4, false)
  expect preview(pane, :amber, flick_of(24)).shortfall == 0
}

test "a drop that the mist can't get going has no path" {
  expect preview(Pane(), :amber, flick_of(15)).path == [spot(300, 50)]
  expect preview(Pane(), :amber, flick_of(16)).path.size > 1
}

test "the path is where the drop really goes if no rain falls, up to 150 pixels" {
  var pane = Pane()
  _ = pane.land(spot(310, 75), 25, none)
  path = preview(pane, :teal, flick_of(40)).path
  _ = pane.land(spot(300, 50), 40, :teal)
  for at in path {
    expect pane.drops.any(drop => drop.owner == some(Player.teal) and drop.at == at)
    _ = pane.tick()
  }

  expect 195 * pixel < (path.last()?.y else 0) <= 200 * pixel
}

test "a preview shows the very drop that the flick makes, at any size" {
  var derby = Derby(1)
  flick = Flick { at: spot(each(100, 330, 600), 60), size: each(5..=40) }
  seen = preview(derby.pane, :amber, flick)
  expect derby.flick(:amber, flick)?.drop == some(seen.drop)
}

test "a dry run starts a clinging drop on the tick that the mist makes it heavy, as a race does" {
  var pane = Pane()
  _ = pane.land(spot(300, 50), 30, :amber)
  var run = DryRun(pane)
  for _ in 0..19 { _ = run.tick() }
  expect run.pane.drops.map(drop => drop.at) == [spot(300, 50)]
  _ = run.tick()
  expect run.pane.drops[0].at.y > 50 * pixel
}

test "the path doesn't go on with a rival that takes the drop" {
  var pane = Pane()
  _ = pane.land(spot(300, 20), 70, :teal)
  expect preview(pane, :amber, flick_of(5)).path == [spot(300, 50)]
}

test "a drop that only shifts onto a bead isn't shown as setting off" {
  var pane = Pane()
  _ = pane.land(spot(310, 50), 8, none)
  expect preview(pane, :amber, flick_of(5)).path == [spot(300, 50)]
}
