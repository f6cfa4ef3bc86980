// The keyboard's shortcuts.
import widgets/shortcuts { Command }
import ./playground
import ./salon

type Shortcut = undo | redo | cancel

const commands = [
  Command { id: Shortcut.undo, label: "Undo", keys: "mod+z" },
  Command { id: Shortcut.redo, label: "Redo", keys: "mod+shift+z" },
  Command { id: Shortcut.cancel, label: "Drop this line", keys: "escape" },
]

var listener = shortcuts.Listener()

pub fn press(event: KeyEvent) {
  if not playground.child.is_settled() { return }
  shortcut = @listener.press(event, commands) else return
  match shortcut {
    :undo => salon.go_back()
    :redo => salon.go_forward()
    :cancel => salon.cancel_gesture()
  }
}
