expect typed(parse(" c, d4 |\nE5\u{a0}. ")) == "C D E5 -"
expect parse(" , ") fails :empty
expect parse("C D H E") fails :not_a_note("H")
expect parse("C ".repeat(32)).size == 32
expect parse("C ".repeat(33)) fails :too_long(33)

test "any melody reads back as it's typed" (tune: Melody) { expect parse(typed(tune)) == tune }

test "any text gives a note for each word, or else some advice" (text: Text) {
  tune = parse(text) catch mistake {
    expect not mistake.advice().is_empty()
    return
  }

  expect tune.size == words(text).size
}

test "every preset reads, and gives arms of 8 and 13 all of its notes" (preset: Preset) {
  expect parse(preset.notes).size.gcd(8 * 13) == 1
}

test "removing the last word leaves all that was typed before it" (before: Text, note: Note) {
  expect without_last_word("{before} {note.typed()}{each("", " |\n")}") == before.trim_end()
}

expect without_last_word(" | ") == ""

test "adding a note leaves all that was typed, and adds one word" (before: Text, note: Note) {
  after = with_note(before, note)
  expect after.starts_with(before) and words(after) == words(before) + [note.typed()]
}

expect with_note("C D\n", :rest) == "C D\n-"

test "any kind of space separates notes" {
  expect typed(parse("C{each("\u{2009}", "\u{202f}", "\u{2028}", "\u{3000}")}D")) == "C D"
}

test "any kind of dash is a rest" {
  expect typed(parse("C {each("-", "‐", "‑", "‒", "–", "—", "―", "−", "－")} D")) == "C - D"
}
