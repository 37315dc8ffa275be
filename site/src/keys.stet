// Playing from the keyboard.
import browser
import widgets/shortcuts { Command }
import ./aiming
import ./memory
import ./rules/shot { angle_step, spin_step }
import ./session

pub type Move =
  | board(Int)
  | angle(Int)
  | speed(Int)
  | spin(Int)
  | tracks
  | fresh_line
  | coach
  | bowl
  | skip

pub const commands: List<Command<Move>> = [
  Command { id: :board(1), label: "Move left", keys: "left" },
  Command { id: :board(-1), label: "Move right", keys: "right" },
  Command { id: :angle(-angle_step), label: "Aim left", keys: "a" },
  Command { id: :angle(angle_step), label: "Aim right", keys: "d" },
  Command { id: :speed(1), label: "Faster", keys: "w" },
  Command { id: :speed(-1), label: "Slower", keys: "s" },
  Command { id: :spin(-spin_step), label: "Spin left", keys: "q" },
  Command { id: :spin(spin_step), label: "Spin right", keys: "e" },
  Command { id: :tracks, label: "Show or hide tracks", keys: "t" },
  Command { id: :fresh_line, label: "Fresh line", keys: "f" },
  Command { id: :coach, label: "Coach's aim", keys: "c" },
  Command { id: :bowl, label: "Bowl", keys: "space" },
  Command { id: :skip, label: "Skip ahead", keys: "escape" },
]

var listener = shortcuts.Listener()

// Where a click, a tap or a dialog's closing last left the focus, until the player presses Tab.
// They didn't choose it for the keyboard, so it doesn't take Space.
var left_focused: Element? = none

// A tap sends a mousedown too, just as it moves the focus.
pub fn note_mousedown(event: PointerEvent) {
  target = browser.event_of(event.handle)?.target?.as<Element>()
  if target?.closest("button") is some(button) { @left_focused = button }
}

pub fn note_dialog_closed() { @left_focused = document.active_element }

// The browser would press the button for Shift and Space too, and for Space's release while the
// button is still down from a tap.
pub fn withhold_space(event: KeyEvent) {
  if session.is_over or event.key != " " { return }
  if document.active_element == @left_focused { event.prevent_default() }
}

pub fn press(event: KeyEvent) {
  if event.key == "Tab" and not (event.alt or event.ctrl or event.meta) { @left_focused = none }
  if session.is_over or is_for_focused_control(event) { return }
  withhold_space(event)
  match @listener.press(event, commands) else return {
    :board(amount) => aiming.set_line(aiming.line.nudged(board: amount))
    :angle(amount) => aiming.set_line(aiming.line.nudged(angle: amount))
    :speed(amount) => aiming.set_line(aiming.line.nudged(speed: amount))
    :spin(amount) => aiming.set_line(aiming.line.nudged(spin: amount))
    :tracks => if not event.repeat { memory.set_shows_tracks(not memory.shows_tracks) }
    :fresh_line => aiming.take_fresh_line()
    :coach => aiming.take_offer()
    :bowl => if not event.repeat { session.bowl() }
    :skip => session.skip()
  }
}

// A slider keeps its arrow keys, and a button that the player has moved to keeps Space. The board's
// slider runs backward, so its arrows are handled here, where left is sure to mean left.
fn is_for_focused_control(event: KeyEvent) -> Bool {
  focused = document.active_element else return false
  match focused.tag_name {
    "INPUT" => event.key.starts_with("Arrow") and focused.id != "board"
    "BUTTON" => event.key == " " and focused != @left_focused
    else => false
  }
}
