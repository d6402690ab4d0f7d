import ./arms { Arm }

fn planted(text: Str) -> Sunflower { Sunflower(melody.parse(text), angles.golden) }

fn tune(text: Str, family: Family, first: Seed) -> Text {
  melody.typed(planted(text).tune_along(Span.whole(Arm { family, first })))
}

test "every thirteenth note of a rising scale is a falling one, and every eighth still rises" {
  expect tune("C D E F G A B", 13, 0) == "C B A G F E D"
  expect tune("C D E F G A B", 8, 2) == "E F G A B C D"
}

test "an arm that shares a factor with the melody's length finds only part of it" {
  expect tune("C D E - G A", 8, 1) == "D - A"
  expect tune("C D E F", 8, 5) == "D"
}

test "a short arm's tune ends at the rim" { expect tune("C D E F G A B", 89, 44) == "E C A F" }

test "turning regroups the spirals and leaves the notes" {
  var flower = planted("C D E")
  flower.turn_to(144_000)
  expect flower.families == [5]
  expect flower.note(0).typed() == "C" and flower.note(398).typed() == "E"
}

test "planting changes the notes and leaves the spirals" {
  var flower = planted("C D E")
  flower.plant(melody.parse("G A"))
  expect flower.families == [8, 13, 21, 34, 55]
  expect flower.note(399).typed() == "A"
}
