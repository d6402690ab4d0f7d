import test_tabs { css, open_tab }

with test_tabs

test "the melody repeats across 400 seeds" {
  tab = open_tab("/")
  expect tab.count(css(".seed")) == 400

  // Eleven notes go into 400 seeds 36 times, and the first four get one more turn.
  expect tab.count(css(".seed[data-note='A3']")) == 37
  expect tab.count(css(".seed[data-note='E4']")) == 73
  expect tab.count(css(".seed.rest")) == 36
}

test "the second seed is drawn a golden angle from the first" {
  tab = open_tab("/")
  second = css(".seed:nth-of-type(2)")
  expect tab.attribute(second, "cx") == "-0.9" and tab.attribute(second, "cy") == "0.83"
}

test "a chosen arm is drawn on its own seeds, with their notes" {
  tab = open_tab("/")
  tab.click("Scale")
  beads = ".trail[data-arm='arm 12 of 34'] .bead"
  expect tab.texts(css(beads)).join(" ") == "G F E D C B A G F E D C"
  innermost = css(".trail[data-arm='arm 2 of 21'] .bead:first-child")
  expect tab.attribute(innermost, "transform")?.starts_with("translate(-0.9 0.83)") == true
}
