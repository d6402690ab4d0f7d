import test_tabs { css, open_tab, wait }

with test_tabs

test "the page fits a phone, a tablet and a laptop, with Play on the first screen" {
  (width, height) = each((360, 700), (820, 1100), (1280, 680))
  tab = open_tab("/")
  tab.resize(width, height)
  expect not tab.overflows_horizontally(css("html"))
  play = tab.bounding_box("Play")
  expect play.y + play.height <= F64(height)
}

test "the piano keys stay put while the melody grows" {
  tab = open_tab("/")
  before = tab.bounding_box("Add C4")
  tab.paste("Melody", " F#3".repeat(20))
  expect tab.bounding_box("Add C4") == before
}

test "the real speaker plays without complaint" {
  tab = open_tab("/")
  tab.click("Play")
  wait(1s)
  expect tab.is_visible("Pause") and tab.count(css(".playhead")) == 4
  expect tab.count(css(".toast")) == 0
}

test "the page survives random use" {
  set_time_limit(120s)
  tab = open_tab("/")
  tab.set_frame_rate(4)
  tab.run_random_steps(40)
}
