// Notes, and how they're written.
import unicode

pub table Letter | title: Str | semitones: Int {
  c              | "C"        | 0
  d              | "D"        | 2
  e              | "E"        | 4
  f              | "F"        | 5
  g              | "G"        | 7
  a              | "A"        | 9
  b              | "B"        | 11
}

pub table Accidental | typed: Str | sign: Str | semitones: Int {
  natural            | ""         | ""        | 0
  sharp              | "#"        | "♯"       | 1
  flat               | "b"        | "♭"       | -1
}

pub type Octave = Int where 2 <= it <= 6

// This is the octave that starts at middle C. A note is in it unless it names another.
pub const middle_octave = 4

// A tone keeps its spelling, so that someone who types B♭ isn't shown A♯.
pub data Tone { letter: Letter, accidental: Accidental = :natural, octave: Octave = middle_octave }

pub type Note = tone(Tone) | rest

// The tone's MIDI number, which counts semitones, and is 60 for middle C.
pub fn Tone.pitch(self) -> Int {
  12 * (@octave + 1) + @letter.semitones + @accidental.semitones
}

pub fn Note.pitch(self) -> Int? {
  :tone(tone) = self else return none
  tone.pitch()
}

// The note without its octave, such as "F♯", which is short enough to fit on a seed.
pub fn Note.symbol(self) -> Text {
  :tone(tone) = self else return "–"
  "{tone.letter.title}{tone.accidental.sign}"
}

// The note in full, such as "F♯4".
pub fn Note.title(self) -> Text {
  :tone(tone) = self else return "a rest"
  "{@symbol()}{tone.octave}"
}

// The note with its octave only where that has to be typed, such as "F♯" or "B♭3".
pub fn Note.short_title(self) -> Text {
  if self is :tone(tone) and tone.octave != middle_octave { @title() } else { @symbol() }
}

// The shortest way to type the note.
pub fn Note.typed(self) -> Text {
  :tone(tone) = self else return "-"
  octave = if tone.octave == middle_octave { "" } else { "{tone.octave}" }
  "{tone.letter.title}{tone.accidental.typed}{octave}"
}

// Reads a word such as "C", "f#", "Bb3" or "-".
pub fn Note.parse(word: Str) -> Note? {
  if word == "." or is_dash(word) { return Note.rest }
  letter = try Letter.from_name(word.first_bytes(1).lower_ascii())
  (accidental, digits) = split_accidental(word[1..])
  octave = if digits.is_empty() { middle_octave } else { try digits.parse_digits(10) }
  Note.tone(Tone { letter, accidental, octave: try Octave.of(octave) })
}

// Unicode doesn't count the minus sign as a dash, but it looks like one.
fn is_dash(word: Str) -> Bool {
  [only] = word.chars.list() else return false
  only == '−' or unicode.category(only) is :dash_punctuation
}

fn split_accidental(text: Str) -> (Accidental, Str) {
  for accidental in [Accidental.sharp, Accidental.flat] {
    if text.strip_prefix(accidental.typed) is some(after) { return (accidental, after) }
    if text.strip_prefix(accidental.sign) is some(after) { return (accidental, after) }
  }

  (:natural, text)
}
