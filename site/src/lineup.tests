test "any ensemble reads back as it's written" (parts: List<Part>) {
  var chosen = Ensemble()
  for part in parts { chosen.put(part) }
  expect parse(written(chosen)).choices == chosen.choices
}

test "a part that can't be read is skipped" {
  bad = each(
    "",
    "sky.harp.1",
    "sky.harp.0.8",
    "sky.harp.9.8",
    "sky.harp.1.0",
    "sky.harp.1.400",
    "sky.tuba.1.8",
  )
  expect written(parse("{bad}_mint.bass.4.13")) == "mint.bass.4.13"
}

expect written(parse("sky.harp.1.8_sky.koto.2.8")) == "sky.koto.2.8"

test "a part with no path, or one that can't be read, plays its whole arm" {
  ending = each("", ".", ".rou", ".7", ".round.round", ".whole")
  chosen = parse("sky.harp.1.8{ending}_mint.bass.4.13.round_rose.koto.2.21.stretch")
  expect chosen.choices.map(part => part.path) == [:whole, :round, :stretch]
}
