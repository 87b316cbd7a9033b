// The wet trails on the glass. The glass is ruled with evenly spaced lines, and a trail is a chain
// of marks on them. Each mark is exactly one unit of water.
import ./drop { Player }
import ./glass { Across, Spot, pixel }

pub const line_count = 40
pub const line_gap = glass.height / line_count

// The glass is wet this far to each side of a trail.
const wet_reach = 7 * pixel

// Marks on neighboring lines are part of one trail if they're no farther apart than this.
pub const link_reach = 22 * pixel

// A running drop is drawn to a trail from this far away.
const pull_reach = 26 * pixel

// A mark is tinted by the drop that left it.
pub data Mark { x: Across, tint: Player? }

pub type Trails { pub readonly lines: List<List<Mark>> }
  claim @lines.size == line_count

pub fn Trails.new() -> Trails {
  claim result.water() == 0

  Trails { lines: List.filled(line_count, List<Mark>()) }
}

pub fn Trails.water(self) -> Int { @lines.sum(marks => marks.size) }

pub spec fn Trails.tinted(self, player: Player) -> Int {
  @lines.sum(marks => marks.count(mark => mark.tint == player))
}

// The next line that a drop at this height will cross. The last one is the edge of the sill.
pub fn line_below(y: Int) -> Int { (y / line_gap).clamp(0, line_count - 1) }

pub fn height_of(line: Int) -> Int { (line + 1) * line_gap }

// Where the mark that's nearest to `x` on this line is, if there's one within reach.
pub fn Trails.nearest(self, line: Int, x: Int, reach: Int) -> Int? {
  mark = try @lines[line].min_by(mark => (mark.x - x).abs())
  if (mark.x - x).abs() <= reach { mark.x } else { none }
}

// Whether the line ahead is already wet, straight below this spot.
pub fn Trails.has_mark_below(self, at: Spot) -> Bool {
  @lines[line_below(at.y)].any(mark => (mark.x - at.x).abs() <= wet_reach)
}

// A trail may slant, so the glass is wet all the way from each of its marks to the next. A drop's
// own trail doesn't count, since that has no mark on the line ahead.
pub fn Trails.is_wet(self, at: Spot) -> Bool {
  if @has_mark_below(at) { return true }
  line = line_below(at.y)
  if line == 0 { return false }
  down = min(at.y, glass.height) - height_of(line - 1)
  @lines[line - 1].any(behind => @lines[line].any(ahead => {
    slant = ahead.x - behind.x
    slant.abs() <= link_reach and (behind.x + slant * down / line_gap - at.x).abs() <= wet_reach
  }))
}

// How far to the right the trail that draws a drop at this spot is.
pub fn Trails.pull(self, at: Spot) -> Int? {
  // It's the nearest mark on the line ahead, if that's within 26 pixels.
  spec ahead = @lines[line_below(at.y)]
  claim if result is some(offset) {
    offset.abs() <= 26 * pixel
      and ahead.any(mark => mark.x == at.x + offset)
      and every mark in ahead { (mark.x - at.x).abs() >= offset.abs() }
  } else {
    every mark in ahead { (mark.x - at.x).abs() > 26 * pixel }
  }

  @nearest(line_below(at.y), at.x, pull_reach).map(x => x - at.x)
}

// Whether the only change since then is one more mark, on the line below this spot.
pub spec fn Trails.has_gained(self, earlier: Trails, at: Spot, tint: Player?) -> Bool {
  every line in 0..line_count {
    if line == line_below(at.y) {
      @lines[line] == earlier.lines[line] + [Mark { x: at.x, tint }]
    } else {
      @lines[line] == earlier.lines[line]
    }
  }
}

// Wets the line below this spot with one unit.
pub fn Trails.wet(edit self, at: Spot, tint: Player?) {
  claim @water() == old @water() + 1 and @has_gained(old self, at, tint)
  claim every player: Player {
    @tinted(player) == old @tinted(player) + if tint == player { 1 } else { 0 }
  }

  @lines[line_below(at.y)].push(Mark { x: at.x, tint })
}
