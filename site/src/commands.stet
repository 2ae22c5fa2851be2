// The keyboard shortcuts.
import widgets/shortcuts { Command }
import ./player
import ./steps

pub type Action = play | rehearse | undo | redo

pub const all: List<Command<Action>> = [
  Command { id: :play, label: "Play or stop", keys: "p" },
  Command { id: :rehearse, label: "Hear the selected lift", keys: "h" },
  Command { id: :undo, label: "Undo a change", keys: "mod+z" },
  Command { id: :redo, label: "Redo a change", keys: "mod+shift+z" },
]

var listener = shortcuts.Listener()

pub fn press(event: KeyEvent) {
  pressed = @listener.press(event, all) else return
  match pressed {
    :play => player.toggle()
    :rehearse => player.rehearse()
    :undo => steps.undo()
    :redo => steps.redo()
  }
}
