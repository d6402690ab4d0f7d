// What the page plays with each phrase length.
import test_tabs { BrowserTab, open_tab, wait }
import ./handling { angle_slider, open_players }
import ./listening { FakeSpeaker, are_spaced, chromatic, expect_seeds, heard, pitches }
import ./looking { phrase_choice }
import ./speaker { Speaker }

with test_tabs, Speaker = FakeSpeaker {}

fn open_with_length(players: Str, button: Str) -> BrowserTab {
  tab = open_players(players)
  tab.click(button)
  tab
}

// Arm 2 of 21 has a note every 0.45 seconds, and its stretch begins at seed 44.
fn pause_at(tab: BrowserTab, number: Int) -> Int {
  steps = (number - 44) / 21
  tab.click("Play")
  wait(450ms * steps + 100ms)
  tab.click("Pause")
  expect pitches(:harp).size == steps + 1
  steps
}

test "a fresh page has Full, and with 4 the guitar and the bass play riffs" {
  tab = open_tab("/")
  tab.set_frame_rate(4)
  expect phrase_choice(tab) == ["Full"]
  for control in ["Remove arm 1 of 8", "Remove arm 4 of 13", "Phrases of 4", "Back to the center"] {
    tab.click(control)
  }

  expect phrase_choice(tab) == ["4"]
  tab.click("Play")
  wait(8s)

  // The guitar's C D – E has a rest, which counts as one of the four.
  expect pitches(:guitar) == [60, 62, 64, 60, 62, 64, 60, 62]
  tab.click("Pause")
  bass_notes = pitches(:bass).size
  tab.type("Melody", chromatic)
  for control in ["Back to the center", "Play"] { tab.click(control) }
  wait(5.5s)
  expect_seeds(:bass, [80, 114, 148, 182, 80], after: bass_notes)
}

test "a stretch is played in phrases of 6 or 8, with its notes two beats apart throughout" {
  (length, numbers) = each(
    ("Phrases of 6", [80, 114, 148, 182, 216, 250, 80, 114, 148]),
    ("Phrases of 8", [80, 114, 148, 182, 216, 250, 284, 318, 80]),
  )
  open_with_length("sky.harp.12.34.stretch", length).click("Play")
  wait(5.5s)
  expect_seeds(:harp, numbers)
  expect are_spaced(heard(:harp), 0.6)
}

test "a whole arm's phrase begins at the center" {
  open_with_length("sky.harp.1.8", "Phrases of 6").click("Play")
  wait(1.5s)
  expect_seeds(:harp, [1, 9, 17, 25, 33, 41, 1])
}

test "a phrase that reaches the rim starts again with no gap" {
  open_with_length("sky.harp.55.55", "Phrases of 8").click("Play")
  wait(9s)
  expect_seeds(:harp, [55, 110, 165, 220, 275, 330, 385, 55])
  expect are_spaced(heard(:harp), 1.05)
}

test "going round, each phrase is followed by the next arm's, with no time lost" {
  (angle, third) = each(("Golden", [20, 33, 46, 59]), ("Spokes", [7, 20, 33, 46]))
  tab = open_with_length("sky.harp.4.13.round", "Phrases of 4")
  for control in [angle, "Play"] { tab.click(control) }
  wait(4s)
  expect_seeds(:harp, [17, 30, 43, 56, 12, 25, 38, 51] + third + [15])
  expect are_spaced(heard(:harp), 0.3)
}

test "choosing a length starts nobody afresh, though their phrase may be over" {
  cases: List<(Text, Text, List<Int>)> = [
    ("Full phrases", "Phrases of 4", [86, 107, 44]),
    ("Full phrases", "Phrases of 4", [149, 44]),
    ("Phrases of 4", "Full phrases", [107, 128, 149, 170, 191, 44]),
  ]
  (before, after, numbers) = cases[each(0..3)]
  tab = open_with_length("sky.harp.2.21.stretch", before)
  steps = pause_at(tab, numbers[0])
  for control in [after, "Play"] { tab.click(control) }
  wait(2.5s)
  expect_seeds(:harp, numbers, after: steps)
}

test "after a pause, the phrase is the one for the angle that's been set" {
  (angle, numbers) =
    each(("137408", [65, 86, 107, 44, 65, 86]), ("137608", [65, 128, 149, 170, 191, 128]))
  tab = open_with_length("sky.harp.2.21.stretch", "Phrases of 4")
  steps = pause_at(tab, 65)
  tab.type(angle_slider, angle)
  tab.click("Play")
  wait(2.5s)
  expect_seeds(:harp, numbers, after: steps)
}

test "changing the length in the middle of the music moves no note in time, in either rhythm" {
  (rhythm, seconds) = each(("On the beat", 0.3), ("As it grew", 0.24375))
  players = "sky.harp.12.13_mint.mandolin.12.13.stretch_rose.guitar.12.13.round"
  tab = open_with_length(players, "Phrases of 4")
  for control in [rhythm, "Play"] { tab.click(control) }
  for length in ["Phrases of 8", "Phrases of 6", "Full phrases", "Phrases of 4", "Phrases of 6"] {
    wait(1100ms)
    tab.click(length)
  }

  times = heard(:harp).map(sound => sound.at)
  expect times.size >= 18 and are_spaced(heard(:harp), seconds)
  expect heard(:mandolin).map(sound => sound.at) == times
  expect heard(:guitar).map(sound => sound.at) == times
}

test "a note that's been sent to the speaker isn't called back by a shorter phrase" {
  tab = open_with_length("sky.harp.2.21.stretch", "Full phrases")
  tab.click("Play")

  // The fifth note is sent after about 1.72 seconds, and is heard after 1.86.
  (time, fifth) = each((1650ms, 44), (1800ms, 128))
  wait(time)
  tab.click("Phrases of 4")
  wait(1s)
  expect_seeds(:harp, [44, 65, 86, 107, fifth])
}
