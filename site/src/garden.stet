// The sunflower that the page shows.
import ./angles { Angle }
import ./melody { Mistake, Preset }
import ./notes { Note }
import ./spirals { Family }
import ./sunflower { Sunflower }

const first_melody = melody.parse(Preset.meadow.notes)

pub var flower = Sunflower(first_melody, angles.golden)

// While the text has a mistake in it, the flower keeps the last melody that could be read.
pub var melody_text: Text = Preset.meadow.notes
pub var mistake: Mistake? = none

// The choice is remembered while its family is away, so turning back brings it back.
var wanted_family: Family = 21

// The family that's traced on the flower.
pub live family = spirals.closest(@flower.families, @wanted_family)

pub var is_drifting = false

pub fn look_at(chosen: Family) { @wanted_family = chosen }

// Whoever sets the angle by hand wants it to stay there.
pub fn turn_to(angle: Angle) {
  @is_drifting = false
  if angle != @flower.angle { @flower.turn_to(angle) }
}

pub fn nudge(change: Int) { turn_to(angles.nudged(@flower.angle, change)) }

pub fn set_drifting(is_on: Bool) { @is_drifting = is_on }

// The angle creeps by a tenth of a degree in five seconds, and turns back at either end.
task drift {
  run while @is_drifting

  var step = 1
  loop {
    await sleep(50ms)
    if Angle.of(@flower.angle + step) is none { step = -step }
    @flower.turn_to(angles.nudged(@flower.angle, step))
  }
}

pub fn write_melody(text: Str) {
  @melody_text = text
  tune = melody.parse(text) catch found {
    @mistake = found
    return
  }

  @mistake = none
  @flower.plant(tune)
}

pub fn add_note(note: Note) { write_melody("{@melody_text.trim()} {note.typed()}".trim()) }

pub fn remove_last_note() {
  var words = melody.words(@melody_text)
  _ = words.pop()
  write_melody(words.join(" "))
}
