// Turns the pointer or the keys into an aim, and then into a flick.
import browser
import ./game
import ./rules/derby { Flick, starting_line }
import ./rules/forecast { Preview }
import ./rules/glass { Spot, pixel }
import ./rules/motion { margin }
import ./tabs
import ./turns

// Where the next flick would land. It's none while the pointer is out of range.
pub var aim: Spot? = none

pub type Mistake = out_of_range | too_close

// Why the last press flicked nothing.
var last_mistake: Mistake? = none

// The keys start from here.
const home = Spot { x: glass.width / 2, y: starting_line / 2 }

// The pointers that are down on the glass, and whether each began above the dotted line.
var held = Map<Int, Bool>()

// The one that was pressed during this turn, if it has had the glass to itself ever since.
var pressed: Int? = none

// A drag from above the line is for aiming, and any other is left to scroll the page.
pub live is_dragging = @held.any((_, began_in_range) => began_in_range)

// A double click's second press comes within this many milliseconds and screen pixels of its first.
const double_click_time = 500.0
const double_click_reach = 40.0

data Click { time: F64, x: F64, y: F64 }

// The latest click on a dialog, outside one or on a notice, any of which can uncover the glass.
var click_on_box: Click? = none

live is_crowding = @aim is some(at) and game.current.derby.is_crowded(at)

// An aim that's too close to the rival's drop has no preview, but the keys still need to see it.
pub live blocked_aim: Spot? = if turns.can_aim and @is_crowding { @aim } else { none }

pub live mistake: Mistake? = if @is_crowding { :too_close } else { @last_mistake }

pub live preview: Preview? = match (game.turn, @aim) {
  (some(player), some(at)) if turns.can_aim and not @is_crowding => {
    forecast.preview(game.current.derby.pane, player, Flick { at, size: game.size })
  }
  else => none
}

task forget_old_press {
  restart on game.turn, turns.can_aim, tabs.era

  @pressed = none
  @last_mistake = none
}

task forget_old_aim {
  restart on tabs.era

  @aim = none
}

// This hears a pointer that's let go anywhere on the page.
pub fn note_click(event: PointerEvent) {
  target = browser.event_of(event.handle)?.target?.as<Element>() else return
  if target.closest("dialog, .toast") is none { return }
  @click_on_box = Click { time: event.time_stamp, x: event.client_x, y: event.client_y }
}

fn repeats_click_on_box(event: PointerEvent) -> Bool {
  @click_on_box is some(first)
    and event.time_stamp - first.time < double_click_time
    and (event.client_x - first.x).hypot(event.client_y - first.y) < double_click_reach
}

pub fn follow(event: PointerEvent) {
  if @held.size == 0 or (@pressed == event.id and @is_dragging) { @aim = spot_under(event) }
}

pub fn press(event: PointerEvent) {
  if event.button != 0 { return }
  @held[event.id] = spot_under(event) is not none
  is_meant = turns.can_aim and @held.size == 1 and not repeats_click_on_box(event)
  @pressed = if is_meant { event.id } else { none }
  @aim = none
  follow(event)
}

pub fn release(event: PointerEvent) {
  began_in_range = @held.swap_remove(event.id) else return
  if @pressed != event.id { return follow(event) }
  @pressed = none
  @aim = if began_in_range { spot_under(event) } else { none }
  let_fly()
}

// Moves the aim by this many pixels.
pub fn nudge(right: Int, down: Int) {
  from = @aim else home
  @aim = nearest_in_range(from.x + right * pixel, from.y + down * pixel)
}

// Flicks at the aim. If there's none yet, this shows one, so that nobody flicks blind.
pub fn confirm() {
  if @aim is none { @aim = home } else { let_fly() }
}

fn let_fly() {
  match @aim {
    none => @last_mistake = :out_of_range
    some(_) if @is_crowding => @last_mistake = :too_close
    some(at) => {
      turns.flick_at(at)

      // The next player shouldn't find their aim already on top of this drop.
      @aim = none
    }
  }
}

// The pointer has left the glass, or the browser has taken it over.
pub fn lose(event: PointerEvent) {
  _ = @held.swap_remove(event.id)
  if @pressed is some(id) and id != event.id { return }
  @pressed = none
  @aim = none
}

fn spot_under(event: PointerEvent) -> Spot? {
  scale = F64(glass.width) / event.width
  (x, y) = (try (event.x * scale).round().to_int(), try (event.y * scale).round().to_int())
  if 0 <= x <= glass.width and 0 <= y <= starting_line { nearest_in_range(x, y) } else { none }
}

fn nearest_in_range(x: Int, y: Int) -> Spot {
  Spot { x: x.clamp(margin, glass.width - margin), y: y.clamp(margin, starting_line) }
}
