// The keyboard shortcuts that work anywhere on the page.
import widgets/shortcuts { Command }
import ./game
import ./hand

pub type Shortcut = thick | thin | wind_in | undo | redo | escape

pub const commands: List<Command<Shortcut>> = [
  Command { id: :thick, label: "Thick cable", keys: "1" },
  Command { id: :thin, label: "Thin cable", keys: "2" },
  Command { id: :wind_in, label: "Wind in", keys: "3" },
  Command { id: :undo, label: "Undo", keys: "mod+z" },
  Command { id: :redo, label: "Redo", keys: "mod+shift+z" },
  Command { id: :escape, label: "Drop a stroke, or close a trace", keys: "escape" },
]

var listener = shortcuts.Listener()

pub fn press(event: KeyEvent) {
  shortcut = @listener.press(event, commands) else return
  match shortcut {
    :thick => hand.pick_up(:reel(:thick))
    :thin => hand.pick_up(:reel(:thin))
    :wind_in => hand.pick_up(:winder)
    :undo => game.step_back()
    :redo => game.step_forward()
    :escape => {
      // A key that's held after it has dropped a stroke mustn't go on to close the trace.
      if hand.posts.is_empty() and not event.repeat { game.end_trace() }
      hand.cancel()
    }
  }
}
