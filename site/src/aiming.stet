// The aim, its preview, and flicking at it. presses.stet and keys.stet say when.
import ./game
import ./rules/derby { Flick, starting_line }
import ./rules/forecast { Preview }
import ./rules/glass { Spot, pixel }
import ./rules/motion { margin }
import ./tabs
import ./turns

// Where the next flick would land. It's none while the pointer is out of range.
pub var aim: Spot? = none

pub type Mistake = out_of_range | too_close

// Why the last press flicked nothing.
var last_mistake: Mistake? = none

// The keys start from here.
const home = Spot { x: glass.width / 2, y: starting_line / 2 }

live is_crowding = @aim is some(at) and game.current.derby.is_crowded(at)

// An aim that's too close to the rival's drop has no preview, but the keys still need to see it.
pub live blocked_aim: Spot? = if turns.can_aim and @is_crowding { @aim } else { none }

pub live mistake: Mistake? = if @is_crowding { :too_close } else { @last_mistake }

pub live preview: Preview? = match (game.turn, @aim) {
  (some(player), some(at)) if turns.can_aim and not @is_crowding => {
    forecast.preview(game.current.derby.pane, player, Flick { at, size: game.size })
  }
  else => none
}

task forget_old_mistake {
  restart on game.turn, turns.can_aim, tabs.era

  @last_mistake = none
}

task forget_old_aim {
  restart on tabs.era

  @aim = none
}

// Aims as near to a place as a flick can land.
pub fn aim_near(x: Int, y: Int) {
  @aim = Spot { x: x.clamp(margin, glass.width - margin), y: y.clamp(margin, starting_line) }
}

pub fn clear() { @aim = none }

// Moves the aim by this many pixels.
pub fn nudge(right: Int, down: Int) {
  from = @aim else home
  aim_near(from.x + right * pixel, from.y + down * pixel)
}

// Flicks at the aim. If there's none yet, this shows one, so that nobody flicks blind.
pub fn confirm() {
  if @aim is none { @aim = home } else { let_fly() }
}

// Flicks at the aim, or else notes why not.
pub fn let_fly() {
  match @aim {
    none => @last_mistake = :out_of_range
    some(_) if @is_crowding => @last_mistake = :too_close
    some(at) => {
      turns.flick_at(at)

      // The next player shouldn't find their aim already on top of this drop.
      @aim = none
    }
  }
}
