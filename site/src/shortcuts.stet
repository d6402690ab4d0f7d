// Keyboard shortcuts. They leave Space and the arrows to whichever control has the focus.
import browser
import widgets/shortcuts { Command }
import ./playback
import ./turning

type Shortcut = play | narrower | wider

const commands = [
  Command { id: Shortcut.play, label: "play", keys: "p" },
  Command { id: Shortcut.narrower, label: "narrower", keys: "n" },
  Command { id: Shortcut.wider, label: "wider", keys: "w" },
]

var listener = shortcuts.Listener()

pub fn press(event: KeyEvent) {
  // A menu counts as a text field, since a letter picks the option that begins with it. A
  // shortcut's letter mustn't, even with Shift.
  is_menu = is_on_menu(event)
  unshifted = shortcuts.keys_of(KeyEvent { ..event, shift: false })
  if is_menu and commands.any(command => command.keys == unshifted) { event.prevent_default() }

  key = KeyEvent { ..event, in_text_field: event.in_text_field and not is_menu }
  shortcut = @listener.press(key, commands) else return
  match shortcut {
    :play => if not event.repeat { playback.play_or_pause() }
    :narrower => turning.nudge(-10)
    :wider => turning.nudge(10)
  }
}

fn is_on_menu(event: KeyEvent) -> Bool {
  browser.event_of(event.handle)?.target?.as<browser.HTMLSelectElement>() is not none
}

pub view Legend() {
  <p class="row hint wide-only">
    for command in commands key command.label {
      <span><shortcuts.KeyCaps keys={command.keys}/>" {command.label}"</span>
    }
  </p>
}
