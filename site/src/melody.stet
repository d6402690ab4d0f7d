// A melody, and how it's read from what someone types.
import unicode
import ./notes { Note }

pub const most_notes = 32

pub type Melody = List<Note> where 1 <= it.size <= most_notes

pub type Mistake = empty | too_long(notes: Int) | not_a_note(word: Text)

pub fn parse(text: Str) -> Melody fails Mistake {
  var found = List<Note>()
  for word in words(text) {
    found.push(Note.parse(word) else fail Mistake.not_a_note(word))
  }

  if found.is_empty() { fail Mistake.empty }
  if found.size > most_notes { fail Mistake.too_long(found.size) }
  found
}

// Commas and bar lines separate notes, as any kind of space does.
pub fn words(text: Str) -> List<Text> {
  spaced = text.replace(",", " ").replace("|", " ")
  var found = List<Text>()
  for word in unicode.words(spaced) { found.push(word) }
  found
}

// These two edits leave the bars and lines as they were typed.
pub fn with_note(text: Str, note: Note) -> Text {
  needs_space = text.bytes.last() is some(last) and not last.is_space()
  if needs_space { "{text} {note.typed()}" } else { "{text}{note.typed()}" }
}

pub fn without_last_word(text: Str) -> Text {
  all = words(text)
  last = all.last() else return ""
  text.cut_last_text(last).0.trim_end()
}

pub fn typed(tune: [Note]) -> Text { tune.map(note => note.typed()).join(" ") }

pub fn Mistake.advice(self) -> Text {
  match self {
    :empty => "Type at least one note, such as C."
    :too_long(count) => "That's {count} notes, and there's room for {most_notes}."
    :not_a_note(word) => "“{word.first_bytes(16)}” isn't a note. Write C, F# or Bb3, in octaves 2 to 6, with spaces between."
  }
}

// No preset's length shares a factor with 8 or 13, so those arms get to every one of its notes.
pub table Preset | title: Str | notes: Str {
  meadow         | "Meadow"   | "A3 C D E G A G E - D C"
  sakura         | "Sakura"   | "A A B - A A B - A B C5 B A B A F E"
  twinkle        | "Twinkle"  | "C C G G A A G - F F E E D D C"
  scale          | "Scale"    | "C D E F G A B"
}
