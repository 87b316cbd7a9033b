import ./glass { spot }

fn drop_at(x: Int, water: Water, owner: Player?) -> Drop {
  Drop { id: x, at: spot(x, 100), water, owner }
}

test "the larger rival takes the merged drop" {
  merged = merge(drop_at(100, 20, :amber), drop_at(110, 21, :teal))
  expect (merged.water, merged.owner, merged.at) == (41, some(Player.teal), spot(110, 100))
}

test "equal rivals turn neutral, but equal drops of one color keep it" {
  expect merge(drop_at(100, 20, :amber), drop_at(110, 20, :teal)).owner is none
  expect merge(drop_at(100, 20, :teal), drop_at(110, 20, :teal)).owner == some(Player.teal)
}

test "the smallest colored drop dyes a large clear one" {
  expect merge(drop_at(100, 1, :amber), drop_at(105, 30, none)).owner == some(Player.amber)
}

test "a drop veers toward the bead that it touches, and more so toward a heavy one" {
  drop = drop_at(100, 40, :amber)
  expect merge(drop, drop_at(88, 4, none)).lean < 0
  expect merge(drop, drop_at(100, 4, none)).lean == 0
  expect 0 < merge(drop, drop_at(112, 4, none)).lean < merge(drop, drop_at(112, 16, none)).lean
}

test "drops touch when their edges meet" {
  // Each of these has a radius of 19 pixels.
  expect drop_at(100, 100, none).touches(drop_at(138, 100, none))
  expect not drop_at(100, 100, none).touches(drop_at(139, 100, none))
}

test "the quick test for distant drops never hides a touch" (a: u8, b: u8, apart: u16) {
  left = Drop { id: 0, at: Spot { x: 0, y: 0 }, water: Int(a) + 1 }
  right = Drop { id: 1, at: Spot { x: Int(apart) % 7000, y: 0 }, water: Int(b) + 1 }
  expect left.touches(right) == (right.at.x <= left.radius() + right.radius())
}
