// The melody as it's written in its field. This plants it whenever it can be read.
import ./garden
import ./melody { Mistake, Preset }
import ./notes { Note }
import ./your_melodies

// While the text has a mistake in it, the flower keeps the last melody that could be read.
pub var text: Text = Preset.meadow.notes
pub var mistake: Mistake? = none

pub fn write(new_text: Str) {
  @text = new_text
  tune = melody.parse(new_text) catch found {
    @mistake = found
    return
  }

  @mistake = none
  garden.plant(tune)
}

pub fn replace_melody(new_text: Str) {
  claim @text == new_text

  // No melody of someone's own is lost, whether it's in the field or was replaced before.
  claim (old @text).is_blank()
    or (any preset: Preset { preset.notes == old @text })
    or your_melodies.listed.has(old @text)
  claim every earlier in old your_melodies.listed { your_melodies.listed.has(earlier) }

  your_melodies.set_aside(@text)
  write(new_text)
}

pub fn add_note(note: Note) { write(melody.with_note(@text, note)) }

pub fn remove_last_note() { write(melody.without_last_word(@text)) }
