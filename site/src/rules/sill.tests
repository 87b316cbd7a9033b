test "a cup counts from rim to rim, and bare sill is worth nothing" {
  sill = Sill { cups: [Cup { vessel: :thimble, left: 1000 }, Cup { vessel: :dish, left: 9000 }] }
  expect [999, 1000, 6600, 6601, 9000, 22_601].map(x => sill.worth_at(x)) == [0, 3, 3, 0, 1, 0]
}

test "all five cups stand on the sill, and none touches another" (seed: u32) {
  var rng = random.new(seed)
  cups = Sill.shuffled(edit rng).cups
  expect cups.map(cup => cup.vessel.worth) == [1, 1, 2, 2, 3]
  expect cups.map(cup => cup.right() - cup.left) == [136, 136, 92, 92, 56].map(n => n * pixel)

  var edge = 0
  for cup in cups.sorted_by(cup => cup.left) {
    expect cup.left >= edge + narrowest_gap
    edge = cup.right()
  }

  expect edge + narrowest_gap <= glass.width
}
