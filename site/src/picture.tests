import test_tabs { css, open_tab }
import ./listening { whole_arms }
import ./looking { drawn_seeds }
import ./seeds { Point }

with test_tabs

test "the melody repeats across 400 seeds" {
  drawn = drawn_seeds(open_tab("/"))
  expect drawn.size == 400

  // Eleven notes go into 400 seeds 36 times, and the first four get one more turn.
  expect drawn.count(seed => seed.note == "A3") == 37
  expect drawn.count(seed => seed.note == "E4") == 73
  expect drawn.count(seed => seed.note == "a rest") == 36
}

test "the second seed is drawn a golden angle from the first" {
  expect drawn_seeds(open_tab("/"))[1].point == Point { x: -0.9, y: 0.83 }
}

test "seeds are colored by their pitch, and rests are set apart" {
  tab = open_tab("/")
  expect tab.attribute(css(".seeds.rest"), "data-note") == "a rest"
  expect tab.attribute(css(".seeds[data-note='A4']"), "style")?.contains("--shade: 1") == true
}

test "a chosen arm is drawn on its own seeds, with their notes" {
  tab = open_tab("/?arms={whole_arms}")
  tab.click("Scale")
  beads = ".trail[data-arm='arm 12 of 34'] .bead"
  expect tab.texts(css(beads)).join(" ") == "G F E D C B A G F E D C"
  innermost = css(".trail[data-arm='arm 2 of 21'] .bead:first-child")
  expect tab.attribute(innermost, "transform")?.starts_with("translate(-0.9 0.83)") == true
}

test "a chosen arm's curve runs from its first seed to its last, at the present angle" {
  tab = open_tab("/?arms=sky.harp.2.21")
  tab.click("Whirl")
  drawn = drawn_seeds(tab)
  (first, last) = (drawn[1].point, drawn[379].point)
  curve = tab.attribute(css(".curve"), "d") else ""
  expect curve.starts_with("M{first.x} {first.y}L") and curve.ends_with("L{last.x} {last.y}")
}
