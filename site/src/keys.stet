// The keyboard shortcuts. They're letters, since the arrows belong to the sliders and to the tree.
import widgets/shortcuts { Command }
import ./state/player

pub type Shortcut = forward | back | play

pub const commands: List<Command<Shortcut>> = [
  Command { id: Shortcut.forward, label: "Next step", keys: "n" },
  Command { id: Shortcut.back, label: "Step back", keys: "b" },
  Command { id: Shortcut.play, label: "Play or pause", keys: "p" },
]

var listener = shortcuts.Listener()

pub fn press(event: KeyEvent) {
  shortcut = @listener.press(event, commands) else return
  match shortcut {
    :forward => player.forward()
    :back => player.back()
    :play => player.play_or_pause()
  }
}
