// The keyboard.
import widgets/shortcuts { Command, Listener }
import ./picking
import ./pointing
import ./rules/session { Grip }
import ./state

pub type Action = doodle | invite_or_withdraw | step(bays: Int, floors: Int) | undo | help

pub const commands: List<Command<Action>> = [
  Command { id: Action.step(-1, 0), label: "Choose the balcony to the left", keys: "left" },
  Command { id: Action.step(1, 0), label: "Choose the balcony to the right", keys: "right" },
  Command { id: Action.step(0, 1), label: "Choose the balcony above", keys: "up" },
  Command { id: Action.step(0, -1), label: "Choose the balcony below", keys: "down" },
  Command { id: Action.doodle, label: "Doodle on it", keys: "d" },
  Command {
    id: Action.invite_or_withdraw,
    label: "Invite its resident, or withdraw the invitation",
    keys: "i",
  },
  Command { id: Action.undo, label: "Undo", keys: "mod+z" },
  Command { id: Action.help, label: "Show this help", keys: "?" },
]

var listener = Listener()
pub var shows_help = false

pub fn show_help(is_shown: Bool) {
  state.interrupt()
  @shows_help = is_shown
}

// Space holds the button wherever the focus is. Otherwise, after a click on Undo, it would undo
// again.
pub fn key_down(event: KeyEvent) {
  if event.key == " " { return hold_by_key(event) }
  if event.key == "Tab" and not (event.ctrl or event.alt or event.meta) {
    picking.expect_new_focus()
  }

  command = @listener.press(event, commands) else return

  // Only the arrows repeat. There's no Redo, and a held Ctrl+Z would soon erase the whole picture.
  if event.repeat and command is not :step(_, _) { return }
  match command {
    :doodle => state.doodle(pointing.chosen)
    :invite_or_withdraw => if pointing.chosen is some(guest) { state.invite_or_withdraw(guest) }
    :step(bays, floors) => pointing.step(bays, floors)
    :undo => state.undo()
    :help => show_help(true)
  }
}

// A key that repeats mustn't take hold again after Undo has let go of it.
pub fn hold_by_key(event: KeyEvent) {
  event.prevent_default()
  if not event.repeat { state.hold(:key(event.code)) }
}

pub fn key_up(event: KeyEvent) {
  grip = Grip.key(event.code)
  if not state.session.grips.has(grip) { return }
  event.prevent_default()
  state.let_go(grip)
}
