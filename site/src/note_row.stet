// A row of notes, in the colors of their seeds.
import ./drawing
import ./garden
import ./notes { Note }

// A row that's given `room` is the same size for any tune of up to that many notes.
pub view NoteRow(label: Str, tune: [Note], sounding: Int? = none, room: Int = 0) {
  <ol class="notes" class.even={room > 0} aria-label={label}>
    for i, note in tune key i {
      shade = drawing.shade(note, garden.flower.melody)
      <li
        class="shaded"
        class.rest={note is :rest}
        class.deep={shade < 0.2}
        class.sounding={sounding == i}
        style.--shade={shade}
        title={note.title()}
      >
        {note.short_title()}
      </li>
    }
    for _ in tune.size..room { <li class="spare"></li> }
  </ol>
}
