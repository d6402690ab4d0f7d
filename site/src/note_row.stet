// A row of notes, in the colors of their seeds.
import ./drawing
import ./garden
import ./notes { Note }

pub view NoteRow(label: Str, tune: [Note], sounding: Int? = none) {
  <ol class="notes" aria-label={label}>
    for i, note in tune key i {
      shade = drawing.shade(note, garden.flower.melody)
      <li
        class="shaded"
        class.rest={note is :rest}
        class.deep={shade < 0.2}
        class.sounding={sounding == i}
        style.--shade={shade}
        title={note.title()}
      >
        {note.short_title()}
      </li>
    }
  </ol>
}
