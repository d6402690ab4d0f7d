// Whole arms, as the page plays them out to the rim and round again.
import test_tabs { open_tab, wait }
import ./handling { open_players }
import ./listening { FakeSpeaker, are_spaced, chromatic_pitch, heard, pitches, whole_arms }
import ./speaker { Speaker }
import ./strings { Instrument }

with test_tabs, Speaker = FakeSpeaker {}

// Expects that an instrument has played its whole arm twice, evenly, and has begun it again.
fn expect_two_laps(instrument: Instrument, first: Int, family: Int) {
  var lap = List<Int>()
  for seed in first..400 by family { lap.push(chromatic_pitch(seed)) }
  sounds = heard(instrument)
  expect sounds.size > 2 * lap.size
  expect pitches(instrument) == List.filled_by(sounds.size, i => lap[i % lap.size])
  expect are_spaced(sounds, sounds[1].at - sounds[0].at)
}

test "an arm of each family plays out to the rim and round again, in either rhythm" {
  set_time_limit(120s)

  // The harp's arm ends on the last seed of all.
  players = "sky.harp.8.8_mint.mandolin.1.13_rose.guitar.2.21_violet.bass.12.34_lime.koto.55.55"
  tab = open_players(players, rhythm: each("steady", "free"))
  tab.click("Play")
  wait(20s)
  expect_two_laps(:harp, 7, 8)
  expect_two_laps(:mandolin, 0, 13)
  expect_two_laps(:guitar, 1, 21)
  expect_two_laps(:bass, 11, 34)
  expect_two_laps(:koto, 54, 55)
}

test "an arm of a family at the rim plays from the center, and starts again" {
  tab = open_tab("/?angle=137.965&arms=sky.harp.1.60&tempo=200&rhythm={each("steady", "free")}")
  tab.set_frame_rate(4)
  tab.click("Scale")
  tab.click("Play")
  wait(10s)
  expect pitches(:harp) == [60, 67, 62, 69, 64, 71, 65, 60, 67]
}

test "a single coil plays every one of the 400 seeds" {
  set_time_limit(120s)
  tab = open_players("sky.harp.1.1", angle: "1", rhythm: "free")
  tab.click("Play")
  tab.hide()
  wait(91s)
  expect_two_laps(:harp, 0, 1)
}

test "an arm keeps its place and its notes while the angle and the other players change" {
  set_time_limit(120s)
  tab = open_players(whole_arms, rhythm: "free")
  tab.click("Play")

  // The family of 13 lasts through all of these, and the second takes away the bass's 34.
  controls = ["−0.1", "−0.1", "Remove arm 1 of 8", "Let it drift", "Golden", "Play arm 5 of 21"]
  for control in controls {
    wait(1s)
    tab.click(control)
  }

  wait(11s)
  expect_two_laps(:mandolin, 3, 13)
}
