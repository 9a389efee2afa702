// The keyboard's shortcuts.
import widgets/shortcuts { Command }
import ./stage
import ./viewing

pub type Shortcut = play | previous_day | next_day | turn_left | turn_right | undo | redo | let_go

pub const all = [
  Command { id: Shortcut.play, label: "Play or pause", keys: "p" },
  Command { id: Shortcut.previous_day, label: "Previous day", keys: "[" },
  Command { id: Shortcut.next_day, label: "Next day", keys: "]" },
  Command { id: Shortcut.turn_left, label: "Turn the tarp left", keys: "," },
  Command { id: Shortcut.turn_right, label: "Turn the tarp right", keys: "." },
  Command { id: Shortcut.undo, label: "Undo", keys: "mod+z" },
  Command { id: Shortcut.redo, label: "Redo", keys: "mod+shift+z" },
  Command { id: Shortcut.let_go, label: "Cancel a drag, or hook a gauge back", keys: "escape" },
]

const radians_per_press = 0.1

var listener = shortcuts.Listener()

pub fn press(event: KeyEvent) {
  shortcut = @listener.press(event, all) else return
  match shortcut {
    :play => if not viewing.is_sketching { viewing.toggle_play() }
    :previous_day => viewing.step_days(-1)
    :next_day => viewing.step_days(1)
    :turn_left => viewing.turn_to(viewing.side_pose.dragged(-radians_per_press, 0.0))
    :turn_right => viewing.turn_to(viewing.side_pose.dragged(radians_per_press, 0.0))
    :undo => viewing.step_history(:undo)
    :redo => viewing.step_history(:redo)
    :let_go => {
      stage.cancel_gesture()
      viewing.hook_back()
    }
  }
}
