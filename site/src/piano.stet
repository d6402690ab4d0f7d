// A little piano, for people who'd rather not type their notes.
import ./melody
import ./notes { Note }

const key_notes = melody.parse("G3 G#3 A3 Bb3 B3 C C# D Eb E F F# G G# A Bb B C5")

pub view Piano(disabled: Bool, on.press: Note) {
  <div class="keyboard" role="group" aria-label="Piano keys">
    for i, note in key_notes key i {
      <button
        class="plain"
        class.black={is_black(note)}
        aria-label="Add {note.title()}"
        disabled={disabled}
        on.click={on.press(note)}
      >
        if not is_black(note) { "{note.symbol()}" }
      </button>
    }
  </div>
}

fn is_black(note: Note) -> Bool { note is :tone(tone) and tone.accidental != :natural }
