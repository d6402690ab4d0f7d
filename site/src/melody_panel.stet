// The controls for the melody.
import ./garden
import ./keyboard { Keyboard }
import ./melody { Preset }
import ./note_row { NoteRow }
import ./notes { Note }
import ./playback
import ./undoing
import ./your_melodies

pub view MelodyPanel() {
  // These are the only controls that may change the notes, so none of them may change the angle.
  claim never uses garden.set_angle

  // Whatever isn't typing, or a single note, has to keep the melody that it replaces.
  claim never uses garden.write_melody except [
    MelodyField,
    garden.add_note,
    garden.remove_last_note,
    garden.replace_melody,
  ]

  live written = melody.words(garden.melody_text).size
  live is_full = @written >= melody.most_notes

  <section class="panel melody" aria-labelledby="melody-title">
    <h2 id="melody-title">"Plant a melody"</h2>
    <Presets/>
    <Keyboard disabled={@is_full} on.press={play_in(value)}/>
    <div class="edits">
      <button class="ghost small" disabled={@is_full} on.click={garden.add_note(:rest)}>
        "Add a rest"
      </button>
      <button class="ghost small" disabled={@written == 0} on.click={garden.remove_last_note()}>
        "Remove last"
      </button>
      <button class="ghost small" disabled={@written == 0} on.click={garden.replace_melody("")}>
        "Clear"
      </button>
    </div>
    // These grow with the melody. They come last, so that the keys don't move under a finger.
    <MelodyField/>
    <NoteRow label="The planted melody" tune={garden.flower.melody}/>
    <YourMelodies/>
  </section>
}

fn play_in(note: Note) {
  garden.add_note(note)
  playback.audition(note)
}

view Presets() {
  <div class="choices" role="group" aria-label="Melodies to try">
    for preset in Preset.all {
      <button
        aria-pressed={garden.melody_text == preset.notes}
        on.click={garden.replace_melody(preset.notes)}
      >
        {preset.title}
      </button>
    }
  </div>
}

view YourMelodies() {
  if your_melodies.listed.is_empty() { return }
  <div class="choices earlier" role="group" aria-labelledby="earlier-title">
    <span id="earlier-title" class="hint">"Your melodies:"</span>
    for text in your_melodies.listed {
      <button
        aria-label="Bring back {text}"
        aria-pressed={garden.melody_text == text}
        on.click={garden.replace_melody(text)}
      >
        <span>{text}</span>
      </button>
    }
  </div>
}

view MelodyField() {
  // Chromium can garble even plain typing as it undoes it, if that ended in a line break.
  var past = undoing.Past()

  fn take_input(input: EventHandle, text: Str) {
    if @past.admit(input, garden.melody_text, text) { garden.write_melody(text, is_typed: true) }
  }

  // A browser's undo steps fit only the text that was typed, and would garble any other. A new key
  // gives a new field, which has none.
  <textarea
    key={garden.rewrites}
    aria-label="Melody"
    aria-describedby="melody-advice"
    aria-invalid={garden.mistake is not none}
    rows="1"
    spellcheck="false"
    autocomplete="off"
    value={garden.melody_text}
    on.input={take_input(event.handle, value)}
  ></textarea>
  <p id="melody-advice" class="hint" class.mistake={garden.mistake is not none} role="status">
    match garden.mistake {
      some(mistake) => "{mistake.advice()} The melody below is still planted."
      none => "Type notes such as C, F# or Bb3, with spaces between. A dash is a rest."
    }
  </p>
}
