// Keyboard shortcuts. They leave Space and the arrows to whichever control has the focus.
import widgets/shortcuts { Command }
import ./playback
import ./turning

type Shortcut = play | narrower | wider

const commands = [
  Command { id: Shortcut.play, label: "play", keys: "p" },
  Command { id: Shortcut.narrower, label: "narrower", keys: "n" },
  Command { id: Shortcut.wider, label: "wider", keys: "w" },
]

var listener = shortcuts.Listener()

pub fn press(event: KeyEvent) {
  shortcut = @listener.press(event, commands) else return
  match shortcut {
    :play => if not event.repeat { playback.play_or_pause() }
    :narrower => turning.nudge(-10)
    :wider => turning.nudge(10)
  }
}

pub view Legend() {
  <p class="row hint wide-only">
    for command in commands key command.label {
      <span><shortcuts.KeyCaps keys={command.keys}/>" {command.label}"</span>
    }
  </p>
}
