// The controls for the melody.
import ./garden
import ./melody { Preset }
import ./note_row { NoteRow }
import ./notes { Note }
import ./piano { Piano }
import ./playback
import ./undoing
import ./writing
import ./your_melodies

pub view MelodyPanel() {
  // These are the only controls that may change the notes, so none of them may change the angle.
  claim never uses garden.set_angle

  // Whatever isn't typing, or a single note, has to keep the melody that it replaces.
  claim never uses writing.write except [
    MelodyField,
    writing.add_note,
    writing.remove_last_note,
    writing.replace_melody,
  ]

  live written = melody.words(writing.text).size
  live is_full = @written >= melody.most_notes

  <section class="panel melody" aria-labelledby="melody-title">
    <h2 id="melody-title">"Plant a melody"</h2>
    <Presets/>
    <Piano disabled={@is_full} on.press={play_in(value)}/>
    <div class="edits">
      <button class="ghost small" disabled={@is_full} on.click={writing.add_note(:rest)}>
        "Add a rest"
      </button>
      <button class="ghost small" disabled={@written == 0} on.click={writing.remove_last_note()}>
        "Remove last"
      </button>
      <button class="ghost small" disabled={@written == 0} on.click={writing.replace_melody("")}>
        "Clear"
      </button>
    </div>
    // These grow with the melody. They come last, so that the keys don't move under a finger.
    <MelodyField/>
    <NoteRow label="The planted melody" tune={garden.flower.melody}/>
    <YourMelodies/>
  </section>
}

fn play_in(note: Note) {
  writing.add_note(note)
  playback.audition(note)
}

view Presets() {
  <div class="choices" role="group" aria-label="Melodies to try">
    for preset in Preset.all {
      <button
        aria-pressed={writing.text == preset.notes}
        on.click={writing.replace_melody(preset.notes)}
      >
        {preset.title}
      </button>
    }
  </div>
}

view YourMelodies() {
  if your_melodies.listed.is_empty() { return }
  <div class="choices earlier" role="group" aria-labelledby="earlier-title">
    <span id="earlier-title" class="hint">"Your melodies:"</span>
    for text in your_melodies.listed {
      <button
        aria-label="Bring back {text}"
        aria-pressed={writing.text == text}
        on.click={writing.replace_melody(text)}
      >
        <span>{text}</span>
      </button>
    }
  </div>
}

view MelodyField() {
  // Chromium can garble even plain typing as it undoes it, if that ended in a line break.
  var past = undoing.Past()

  // A browser's undo steps fit only the text that was typed, and would garble any other. So a text
  // that comes from elsewhere gets a new field, which has no steps.
  var text_in_field = writing.text
  var field_number = 0

  task renew_field {
    restart on writing.text

    if writing.text == @text_in_field { return }
    @text_in_field = writing.text
    @field_number += 1
  }

  fn take_input(input: EventHandle, typed: Str) {
    if not @past.admit(input, writing.text, typed) { return }
    @text_in_field = typed
    writing.write(typed)
  }

  <textarea
    key={@field_number}
    aria-label="Melody"
    aria-describedby="melody-advice"
    aria-invalid={writing.mistake is not none}
    rows="1"
    spellcheck="false"
    autocomplete="off"
    value={writing.text}
    on.input={take_input(event.handle, value)}
  ></textarea>
  <p id="melody-advice" class="hint" class.mistake={writing.mistake is not none} role="status">
    match writing.mistake {
      some(mistake) => "{mistake.advice()} The melody below is still planted."
      none => "Type notes such as C, F# or Bb3, with spaces between. A dash is a rest."
    }
  </p>
}
