// The keyboard's shortcuts.
import widgets/shortcuts { Command }
import ./stage
import ./viewing

pub type Shortcut = play | previous_day | next_day | undo | redo | let_go

pub const all = [
  Command { id: Shortcut.play, label: "Play or pause", keys: "p" },
  Command { id: Shortcut.previous_day, label: "Previous day", keys: "[" },
  Command { id: Shortcut.next_day, label: "Next day", keys: "]" },
  Command { id: Shortcut.undo, label: "Undo", keys: "mod+z" },
  Command { id: Shortcut.redo, label: "Redo", keys: "mod+shift+z" },
  Command { id: Shortcut.let_go, label: "Cancel a drag, or hook a gauge back", keys: "escape" },
]

var listener = shortcuts.Listener()

pub fn press(event: KeyEvent) {
  shortcut = @listener.press(event, all) else return
  match shortcut {
    :play => if not viewing.is_sketching { viewing.toggle_play() }
    :previous_day => viewing.step_days(-1)
    :next_day => viewing.step_days(1)
    :undo => viewing.step_history(:undo)
    :redo => viewing.step_history(:redo)
    :let_go => {
      stage.cancel_gesture()
      viewing.hook_back()
    }
  }
}
