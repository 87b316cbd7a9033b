// Playing by keyboard.
import widgets/shortcuts { Command }
import ./aiming
import ./game
import ./turns

// An arrow key moves the aim this many pixels, by itself or with Shift.
const stride = 12
const fine_stride = 1

pub type Order = move(right: Int, down: Int) | resize(Int) | flick

// These are the ones that the help lists.
pub const main_commands: List<Command<Order>> = [
  Command { id: :move(-stride, 0), label: "Aim left", keys: "left" },
  Command { id: :move(stride, 0), label: "Aim right", keys: "right" },
  Command { id: :move(0, -stride), label: "Aim higher", keys: "up" },
  Command { id: :move(0, stride), label: "Aim lower", keys: "down" },
  Command { id: :resize(1), label: "Larger drop", keys: "plus" },
  Command { id: :resize(-1), label: "Smaller drop", keys: "-" },
  Command { id: :flick, label: "Flick", keys: "enter" },
]

const variations: List<Command<Order>> = [
  Command { id: :move(-fine_stride, 0), label: "Aim a little left", keys: "shift+left" },
  Command { id: :move(fine_stride, 0), label: "Aim a little right", keys: "shift+right" },
  Command { id: :move(0, -fine_stride), label: "Aim a little higher", keys: "shift+up" },
  Command { id: :move(0, fine_stride), label: "Aim a little lower", keys: "shift+down" },
  Command { id: :resize(1), label: "Larger drop", keys: "=" },
  Command { id: :resize(1), label: "Larger drop", keys: "shift+plus" },
  Command { id: :flick, label: "Flick", keys: "space" },
  Command { id: :flick, label: "Flick", keys: "shift+space" },
  Command { id: :flick, label: "Flick", keys: "shift+enter" },
]

var listener = shortcuts.Listener()

pub fn press(event: KeyEvent) {
  order = @listener.press(event, main_commands + variations) else return
  if not turns.can_aim { return }
  match order {
    :move(right, down) => aiming.nudge(right, down)
    :resize(units) => game.choose_size(game.size + units)
    :flick => if not event.repeat { aiming.confirm() }
  }
}
