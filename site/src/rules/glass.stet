// The window's measurements. The rules use only whole numbers, so the same flicks on the same
// window always end the same way. Lengths are in hundredths of a pixel, and y points down.

pub const pixel = 100
pub const width = 720 * pixel

// The sill begins here.
pub const height = 620 * pixel

// A distance from the left edge that's on the glass.
pub type Across = Int where 0 <= it <= width

pub data Spot { x: Across, y: Int }

// The spot at a whole number of pixels from the top left corner.
pub fn spot(x: Int, y: Int) -> Spot { Spot { x: x * pixel, y: y * pixel } }

pub spec fn gap_squared(a: Spot, b: Spot) -> Int {
  (a.x - b.x) * (a.x - b.x) + (a.y - b.y) * (a.y - b.y)
}

pub fn Spot.distance_squared(self, other: Spot) -> Int {
  claim result == gap_squared(self, other)

  (across, down) = (@x - other.x, @y - other.y)
  across * across + down * down
}
