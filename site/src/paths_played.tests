// What the page plays on Visible stretch and Round the family.
import test_tabs { css, open_tab, wait }
import ./handling { open_chromatic, open_players }
import ./listening { FakeSpeaker, are_spaced, expect_seeds, heard, pitches }
import ./speaker { Speaker }

with test_tabs, Speaker = FakeSpeaker {}

test "on a fresh page, the guitar plays its stretch and starts it again" {
  tab = open_tab("/")
  tab.set_frame_rate(4)
  tab.click("Play")
  wait(8s)
  expect pitches(:guitar) == [60, 62, 64, 67, 69, 67, 64, 60, 62]
}

test "on a fresh page, the harp and mandolin go round, and keep their own arms" {
  set_time_limit(120s)
  tab = open_chromatic("tempo=200")
  tab.click("Family of 8, clockwise")
  tab.click("Play")
  var visited = List<Text>()
  for _ in 0..24 {
    wait(1s)
    present = tab.texts(css(".present"))[1]
    if visited.last() != present { visited.push(present) }
    expect tab.texts(css(".part h3"))[..2] == ["arm 1 of 8", "arm 4 of 13"]
    expect tab.texts(css(".arms [aria-pressed=true]")) == ["1"]
    expect tab.address().contains("arms=sky.harp.1.8.round_mint.mandolin.4.13.round_")
  }

  expect visited
    == [4, 12, 7, 2, 10, 5, 13, 8, 3, 11, 6, 1, 9, 4, 12].map(arm => "Now on arm {arm}")
  expect_seeds(:harp, [9, 17, 25, 4, 12, 20, 28, 7, 15, 23, 31, 10, 18, 26, 5, 13, 21, 29])
  expect_seeds(:harp, [8, 16, 24, 32, 3, 11, 19, 27, 6, 14, 22, 30, 9], after: 18)
  expect are_spaced(heard(:harp), 0.15)
}

test "going round skips an arm that has no stretch, and loses no time" {
  players = "sky.harp.22.76.round_mint.mandolin.1.76.round"
  tab = open_players(players, angle: "137.308")
  tab.click("Play")
  wait(6s)
  expect_seeds(:harp, [271, 347, 292])
  expect_seeds(:mandolin, [305, 381, 271, 347])
  expect are_spaced(heard(:harp), 1.5) and are_spaced(heard(:mandolin), 1.5)
}

test "no path changes when notes are due, in either rhythm" {
  players = "sky.harp.12.13_mint.mandolin.12.13.stretch_rose.guitar.12.13.round"
  tab = open_players(players, rhythm: each("steady", "free"))
  tab.click("Play")
  wait(6s)
  times = heard(:harp).map(sound => sound.at)
  expect times.size >= 20
  expect heard(:mandolin).map(sound => sound.at) == times
  expect heard(:guitar).map(sound => sound.at) == times
}
