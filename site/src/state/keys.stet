// Keyboard shortcuts, for a coach who is standing beside a projector.
import widgets/shortcuts { Command }
import ./board
import ./figures
import ./screens
import ./spotlight
import ../rules/working { Step }

pub type Shortcut = light(Step) | play | shade | round | undo | redo

pub live commands: List<Command<Shortcut>> = [
  Command { id: :light(:truth), label: "Light up the true margin", keys: "1" },
  Command { id: :light(:angle), label: "Light up the angle", keys: "2" },
  Command { id: :light(:glance), label: "Light up the late glance", keys: "3" },
  Command { id: :light(:apparent), label: "Light up the apparent margin", keys: "4" },
  Command { id: :play, label: "Play or pause", keys: "p" },
  Command { id: :shade, label: "Shade where to stand", keys: "s" },
  Command { id: :round, label: "Round figures, on or off", keys: "r" },
  Command { id: :undo, label: "Undo", keys: "mod+z" },
  Command { id: :redo, label: "Redo", keys: "mod+shift+z" },
]

var listener = shortcuts.Listener()

// Each Escape cancels any drag. It's counted here, since the focus may have left the piece by then.
pub var escapes = 0

pub fn hear(press: KeyEvent) {
  // A key that's held down is one gesture.
  if not press.repeat { board.begin_gesture() }
  if press.key == "Escape" { @escapes += 1 }
  shortcut = @listener.press(press, @commands) else return
  match shortcut {
    // Lighting a step can take the picture to the kick, which could show the room the answer.
    :light(step) => if not screens.are_pictures_held { spotlight.light(step) }
    :play => screens.play_or_stop()
    :shade => spotlight.toggle_safe_zone()
    :round => if not press.repeat { figures.toggle() }
    :undo => screens.step_back()
    :redo => screens.step_forward()
  }
}
