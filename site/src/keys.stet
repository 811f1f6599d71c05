// The keyboard shortcuts that work anywhere on the page.
import widgets/shortcuts { Command }
import ./game
import ./hand

pub type Shortcut = thick | thin | wind_in | undo | redo | drop_stroke

pub const commands: List<Command<Shortcut>> = [
  Command { id: :thick, label: "Thick cable", keys: "1" },
  Command { id: :thin, label: "Thin cable", keys: "2" },
  Command { id: :wind_in, label: "Wind in", keys: "3" },
  Command { id: :undo, label: "Undo", keys: "mod+z" },
  Command { id: :redo, label: "Redo", keys: "mod+shift+z" },
  Command { id: :drop_stroke, label: "Drop a stroke", keys: "escape" },
]

var listener = shortcuts.Listener()

pub fn press(event: KeyEvent) {
  shortcut = @listener.press(event, commands) else return
  match shortcut {
    :thick => hand.pick_up(:reel(:thick))
    :thin => hand.pick_up(:reel(:thin))
    :wind_in => hand.pick_up(:winder)
    :undo => game.step_back()
    :redo => game.step_forward()
    :drop_stroke => hand.cancel()
  }
}
