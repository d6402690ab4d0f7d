fn pitch_of(word: Str) -> Int? { (try Note.parse(word)).pitch() }

test "notes have their usual MIDI numbers" {
  expect ["C", "D", "E", "F", "G", "A", "B"].filter_map(pitch_of) == [60, 62, 64, 65, 67, 69, 71]
  expect ["C2", "f#", "F♯5", "Bb3", "E♭", "B6"].filter_map(pitch_of) == [36, 66, 78, 58, 63, 95]
}

test "a sharp or a flat can cross into the next octave" {
  expect pitch_of("B#3") == 60 and pitch_of("Cb") == 59
}

test "a small b is the note B at the start of a word, and a flat after that" {
  expect pitch_of("b") == 71 and pitch_of("bb") == 70
}

test "other words aren't notes" {
  expect Note.parse(
    each("", "H", "C1", "C7", "C##", "C-4", "CD", "4", "é", "♯", "C99999999999999999999")
  ) is none
}

test "a note keeps its spelling" {
  expect Note.parse("bb3")?.title() == "B♭3"
  expect Note.parse("a#")?.symbol() == "A♯"
  expect Note.parse("-")?.title() == "a rest"
}

test "any note reads back as it's typed" (note: Note) { expect Note.parse(note.typed()) == note }
