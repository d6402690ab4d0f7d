import test_tabs { css, open_tab }

with test_tabs

test "the melody repeats across 400 seeds" {
  tab = open_tab("/")
  expect tab.count(css(".seed")) == 400

  // Eleven notes go into 400 seeds 36 times, and the first four get one more turn.
  expect tab.count(css(".seed[data-note='A3']")) == 37
  expect tab.count(css(".seed[data-note='E4']")) == 73
  expect tab.count(css(".seed.rest")) == 36
}

test "the second seed is drawn a golden angle from the first" {
  tab = open_tab("/")
  second = css(".seed:nth-of-type(2)")
  expect tab.attribute(second, "cx") == "-0.9" and tab.attribute(second, "cy") == "0.83"
}
