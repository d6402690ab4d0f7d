import ./arms { Arm }

test "a phrase is the first seeds of its span" {
  stretch = Span { arm: Arm { family: 34, first: 11 }, inner: 2, outer: 11 }
  expect PhraseLength.all.map(length => length.phrase_of(stretch).route()) == [
    "80, 114, 148 … 386",
    "80, 114, 148, 182",
    "80, 114, 148 … 250",
    "80, 114, 148 … 318",
  ]
}

test "a phrase that reaches the rim ends there" {
  expect PhraseLength.eight.phrase_of(Span.whole(Arm { family: 55, first: 54 })).route()
    == "55, 110, 165 … 385"
}

test "a phrase that reaches the end of its stretch ends there" (length: PhraseLength) {
  stretch = Span { arm: Arm { family: 8, first: 0 }, inner: 1, outer: 3 }
  expect length.phrase_of(stretch).route() == "9, 17, 25"
}

expect PhraseLength.all.map(length => length.word()) == ["full", "4", "6", "8"]
expect PhraseLength.all.all(length => parse(length.word()) == length)
