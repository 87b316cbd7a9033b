import ./drop { Water }
import ./glass { spot }
import ./trails { line_count }

fn clear_drop(x: Int, y: Int, water: Water) -> Drop { Drop { id: 0, at: spot(x, y), water } }

// Runs a drop until it stalls or reaches the sill, and returns how many ticks that took.
fn run(edit drop: Drop, edit trails: Trails) -> Int {
  var ticks = 0
  while is_heavy(drop, trails) and drop.at.y < glass.height {
    slide(edit drop, trails)
    shed(edit drop, edit trails)
    ticks += 1
  }

  ticks
}

fn straight_trail(x: Int) -> Trails {
  var laid = Trails()
  for line in 0..line_count {
    laid.wet(Spot { x: x * pixel, y: height_of(line) - 1 }, none)
  }

  laid
}

test "dry glass holds 30 units and a trail holds 20" {
  laid = straight_trail(300)
  expect not is_heavy(clear_drop(100, 50, 30), laid) and is_heavy(clear_drop(100, 50, 31), laid)
  expect not is_heavy(clear_drop(300, 50, 20), laid) and is_heavy(clear_drop(300, 50, 21), laid)
}

test "a drop on dry glass spends itself on its trail, and stalls" {
  var drop = clear_drop(300, 5, 40), laid = Trails()
  _ = run(edit drop, edit laid)
  expect drop.water == 30 and laid.water() == 10
  expect laid.lines.map(marks => Int(marks.size)) == List.filled(10, 1) + List.filled(30, 0)
}

test "a drop swerves onto a nearby trail, and follows it without losing more" {
  var drop = clear_drop(each(280, 320), 5, 40), laid = straight_trail(300)
  _ = run(edit drop, edit laid)
  expect drop.at.y >= glass.height and (drop.at.x - 300 * pixel).abs() < 2 * pixel
  expect drop.water >= 38
}

test "a drop of 21 follows a slanting trail all the way to the sill" {
  var drop = clear_drop(360, 10, 21), laid = Trails()
  slant = each(-8, 8)
  for line in 0..line_count {
    laid.wet(Spot { x: (360 + slant * line) * pixel, y: height_of(line) - 1 }, none)
  }

  _ = run(edit drop, edit laid)
  expect drop.at.y >= glass.height and drop.water == 21
}

test "a second drop follows the first one's winding trail, and is quicker" {
  x = each(60, 200, 333, 470, 650)
  var first = clear_drop(x, 5, 90), second = clear_drop(x + 10, 5, 90), laid = Trails()
  first_ticks = run(edit first, edit laid)
  second_ticks = run(edit second, edit laid)
  expect first.water == 50 and second.water >= 85
  expect (second.at.x - first.at.x).abs() < 8 * pixel and second_ticks < first_ticks
}

// A bead's tug on a passing drop, and the ticks until the next one.
data Swerve { tug: i8, ticks: u8 }

test "the glass is wet wherever a drop has run, and dry well to each side" (
  start: u8,
  swerves: List<Swerve>,
) {
  var drop = clear_drop(230 + Int(start), 5, 90), laid = Trails(), route = List<Spot>()
  for swerve in swerves + List.filled(12, Swerve { tug: 0, ticks: 63 }) {
    drop.lean += swerve.tug
    for _ in 0..=swerve.ticks % 64 {
      if drop.at.y >= glass.height { break }

      // A trail begins at its first mark.
      if laid.water() > 0 { route.push(drop.at) }
      slide(edit drop, laid)
      shed(edit drop, edit laid)
    }
  }

  expect drop.at.y >= glass.height
  for at in route {
    expect grip(at, laid) == 20
    for x in [at.x - 26 * pixel, at.x + 26 * pixel] {
      if 0 <= x <= glass.width { expect grip(Spot { x, y: at.y }, laid) == 30 }
    }
  }
}

test "a drop never runs off the side" {
  var drop = Drop { ..clear_drop(each(12, 708), 5, 90), lean: each(-500, 500) }, laid = Trails()
  while drop.at.y < glass.height {
    slide(edit drop, laid)
    expect margin <= drop.at.x <= glass.width - margin
  }
}
