// Decides which presses of a mouse, pen or finger aim and flick.
import browser
import ./aiming
import ./game
import ./painting
import ./rules/derby { starting_line }
import ./rules/glass
import ./tabs
import ./turns

// What's known of a pointer that's down on the glass.
data Press {
  // It began while a person could aim, and that turn is still going on.
  is_in_turn: Bool,

  // No other pointer has been on the glass since it began.
  is_alone: Bool,

  // It's the second half of a double click on a box or a notice.
  repeats_click: Bool,
  began_above_line: Bool,
}

// The presses that are under way, by their pointers' ids.
var held = Map<Int, Press>()

fn Press.counts(self) -> Bool { @is_in_turn and @is_alone and not @repeats_click }

// This is the whole rule. A press flicks where it's let go, if the glass isn't blank, it counts,
// and it began and ended above the line. If only that last part fails, it's told that it was out of
// range.
pub fn release(event: PointerEvent) {
  if painting.is_blank { return lose(event) }
  press = @held.swap_remove(event.id) else return
  if not press.counts() { return follow(event) }
  if press.began_above_line { aim_by(event) } else { aiming.clear() }
  aiming.let_fly()
}

pub fn begin(event: PointerEvent) {
  if event.button != 0 { return }
  for _, edit other in @held { other.is_alone = false }
  @held[event.id] = Press {
    is_in_turn: turns.can_aim,
    is_alone: @held.all((id, _) => id == event.id),
    repeats_click: repeats_click_on_box(event),
    began_above_line: place_of(event)?.is_above_line() else false,
  }

  aiming.clear()
  follow(event)
}

// The aim follows a pointer that's hovering, or a press that may yet flick.
pub fn follow(event: PointerEvent) {
  may_flick = @held.get(event.id) is some(press) and press.counts() and press.began_above_line
  if may_flick or @held.size == 0 { aim_by(event) }
}

// The pointer has left the glass, or the browser has taken it over.
pub fn lose(event: PointerEvent) {
  _ = @held.swap_remove(event.id)
  if not @held.any((_, other) => other.counts()) { aiming.clear() }
}

// A drag from above the line is for aiming, and any other is left to scroll the page.
pub fn is_dragging() -> Bool { @held.any((_, press) => press.began_above_line) }

task spoil_presses_of_old_turn {
  restart on game.turn, turns.can_aim, tabs.era

  for _, edit press in @held { press.is_in_turn = false }
}

// Where a pointer is, in the rules' lengths. It may be off the glass.
data Place { x: Int, y: Int }

fn Place.is_above_line(self) -> Bool { 0 <= @x <= glass.width and 0 <= @y <= starting_line }

fn place_of(event: PointerEvent) -> Place? {
  scale = F64(glass.width) / event.width
  Place { x: try (event.x * scale).round().to_int(), y: try (event.y * scale).round().to_int() }
}

fn aim_by(event: PointerEvent) {
  if place_of(event) is some(place) and place.is_above_line() {
    aiming.aim_near(place.x, place.y)
  } else {
    aiming.clear()
  }
}

// A double click's second press comes within this many milliseconds and screen pixels of its first.
const double_click_time = 500.0
const double_click_reach = 40.0

data Click { time: F64, x: F64, y: F64 }

// The latest click on a dialog, outside one or on a notice, any of which can uncover the glass.
var click_on_box: Click? = none

// The page's main element, which hears those clicks. A listener on the document would hear them
// too, but a page test would then time the two halves by different clocks.
pub view Main(children: view(), ...main) {
  <main ... on.pointerup={note_click(event)}>children()</main>
}

fn note_click(event: PointerEvent) {
  target = browser.event_of(event.handle)?.target?.as<Element>() else return
  if target.closest("dialog, .toast") is none { return }
  @click_on_box = Click { time: event.time_stamp, x: event.client_x, y: event.client_y }
}

fn repeats_click_on_box(event: PointerEvent) -> Bool {
  @click_on_box is some(first)
    and event.time_stamp - first.time < double_click_time
    and (event.client_x - first.x).hypot(event.client_y - first.y) < double_click_reach
}
