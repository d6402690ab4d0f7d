// The sunflower that the page shows.
import ./angles { Angle }
import ./melody { Mistake, Preset }
import ./notes { Note }
import ./seeds { Seed }
import ./spirals { Family }
import ./sunflower { Sunflower }
import ./your_melodies

const first_melody = melody.parse(Preset.meadow.notes)

// Only set_angle and write_melody change this, and the claims in app.stet rely on that.
pub var flower = first_flower()

// While the text has a mistake in it, the flower keeps the last melody that could be read.
pub var melody_text: Text = Preset.meadow.notes
pub var mistake: Mistake? = none

// This counts the changes to the text that weren't made in its field.
pub var rewrites = 0

// The choice is remembered while its family is away, so turning back brings it back.
var wanted_family: Family = 21

// The family that's traced on the flower.
pub live family = spirals.closest(@flower.families, @wanted_family)

fn first_flower() -> Sunflower { Sunflower(first_melody, angles.golden) }

pub fn look_at(chosen: Family) { @wanted_family = chosen }

pub fn set_angle(angle: Angle) {
  claim @flower.angle == angle

  // Changing the angle never changes a seed's note.
  claim every seed: Seed { @flower.note(seed) == (old @flower).note(seed) }

  if angle != @flower.angle { @flower.turn_to(angle) }
}

pub fn write_melody(text: Str, is_typed: Bool = false) {
  if not is_typed and text != @melody_text { @rewrites += 1 }
  @melody_text = text
  tune = melody.parse(text) catch found {
    @mistake = found
    return
  }

  @mistake = none
  @flower.plant(tune)
}

pub fn replace_melody(text: Str) {
  claim @melody_text == text

  // No melody of someone's own is lost, whether it's in the field or was replaced before.
  claim (old @melody_text).is_blank()
    or (any preset: Preset { preset.notes == old @melody_text })
    or your_melodies.listed.has(old @melody_text)
  claim every earlier in old your_melodies.listed { your_melodies.listed.has(earlier) }

  your_melodies.set_aside(@melody_text)
  write_melody(text)
}

pub fn add_note(note: Note) { write_melody(melody.with_note(@melody_text, note)) }

pub fn remove_last_note() { write_melody(melody.without_last_word(@melody_text)) }
