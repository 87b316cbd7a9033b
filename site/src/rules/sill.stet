// The marked spots on the sill. Each is a cup, and the narrower it is the more its water is worth.
import random { Rng }
import ./glass { pixel }

const narrowest_gap = 14 * pixel

pub table Vessel | worth: Int | width: Int {
  dish           | 1          | 136 * pixel
  bowl           | 2          | 92 * pixel
  thimble        | 3          | 56 * pixel
}

const crockery: List<Vessel> = [:dish, :dish, :bowl, :bowl, :thimble]

pub data Cup { vessel: Vessel, left: Int }

pub fn Cup.right(self) -> Int { @left + @vessel.width }

pub fn Cup.catches(self, x: Int) -> Bool { @left <= x <= @right() }

// The cups are always listed in the same order, wherever they stand.
pub data Sill { cups: List<Cup> }

// Sets the cups out in a new order, with uneven gaps between them.
pub fn Sill.shuffled(edit rng: Rng) -> Sill {
  var order = List.filled_by(crockery.size, index => index)
  rng.shuffle(edit order)
  gap_count = crockery.size + 1
  spare = glass.width - crockery.sum(vessel => vessel.width) - gap_count * narrowest_gap
  shifts = List.filled_by(crockery.size, _ => rng.below(spare + 1)).sorted()

  var cups = crockery.map(vessel => Cup { vessel, left: 0 }), left = narrowest_gap
  for place, index in order {
    cups[index].left = left + shifts[place]
    left += crockery[index].width + narrowest_gap
  }

  Sill { cups }
}

// What each unit is worth if its drop's middle reaches the sill at `x`.
pub fn Sill.worth_at(self, x: Int) -> Int {
  claim 0 <= result <= 3
  claim if result > 0 {
    any cup in @cups {
      cup.left <= x <= cup.left + cup.vessel.width and cup.vessel.worth == result
    }
  } else {
    every cup in @cups { x < cup.left or x > cup.left + cup.vessel.width }
  }

  @cups.first_where(cup => cup.catches(x))?.vessel.worth else 0
}
