// The keyboard's shortcuts.
import widgets/shortcuts { Command }
import ./player
import ./workshop

pub type Action = play_or_pause | one_row | unwind | undo | redo

pub const all: List<Command<Action>> = [
  Command { id: Action.play_or_pause, label: "Weave or pause", keys: "w" },
  Command { id: Action.one_row, label: "Weave one row", keys: "r" },
  Command { id: Action.unwind, label: "Unwind", keys: "u" },
  Command { id: Action.undo, label: "Undo a change", keys: "mod+z" },
  Command { id: Action.redo, label: "Redo a change", keys: "mod+shift+z" },
]

var listener = shortcuts.Listener()

pub fn press(event: KeyEvent) {
  match @listener.press(event, all) {
    some(:play_or_pause) => if not event.repeat { player.play_or_pause() }
    some(:one_row) => player.weave_one_row()
    some(:unwind) => if workshop.can_unwind { player.unwind() }
    some(:undo) => workshop.undo()
    some(:redo) => workshop.redo()
    none => {}
  }
}
