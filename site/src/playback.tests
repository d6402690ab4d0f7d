import test_tabs { css, open_tab, wait }
import ./handling { open_chromatic, open_players }
import ./listening {
  FakeSpeaker, are_spaced, chromatic_pitch, expect_seeds, heard, pitches, whole_arms,
}
import ./paths { Path }
import ./strings { Instrument }

with test_tabs, Speaker = FakeSpeaker {}

test "each arm sounds its own tune, on its own instrument" {
  tab = open_tab("/?arms={whole_arms}")
  tab.click("Scale")
  tab.type("Instrument for arm 12 of 34", "Koto")
  tab.click("Play")
  wait(5s)
  expect pitches(:harp)[..8] == [60, 62, 64, 65, 67, 69, 71, 60]
  expect pitches(:mandolin)[..8] == [65, 64, 62, 60, 71, 69, 67, 65]
  expect pitches(:guitar)[..3] == [62, 62, 62]
  expect pitches(:koto)[..3] == [67, 65, 64] and pitches(:bass) == []

  // The first seed is to the right of the center, and the second is to the left.
  expect heard(:harp)[0].pan > 0.0 and heard(:guitar)[0].pan < 0.0
}

test "notes keep to the tempo, in either rhythm" {
  tab = open_tab("/")
  tab.click("Scale")
  tab.type("Tempo", "150")
  expect tab.is_visible("150 beats a minute")
  (name, mandolin_seconds) = each(("On the beat", 0.4), ("As it grew", 0.325))
  tab.click(name)
  tab.click("Play")
  wait(2s)
  expect are_spaced(heard(:harp), 0.2) and are_spaced(heard(:mandolin), mandolin_seconds)
}

test "a rest is silent, and takes its time" {
  tab = open_tab("/?arms={whole_arms}")
  tab.type("Melody", "C D -")
  tab.type("Tempo", "150")
  tab.click("Play")
  wait(1s)
  expect pitches(:harp)[..3] == [60, 62, 60] and are_spaced(heard(:harp)[..2], 0.4)
}

test "pausing keeps the place, and going back to the center doesn't" {
  tab = open_tab("/?arms={whole_arms}")
  tab.click("Scale")
  tab.click("Play")
  wait(600ms)
  tab.click("Pause")
  wait(5s)
  expect pitches(:harp) == [60, 62, 64]
  tab.click("Play")
  wait(200ms)
  tab.click("Back to the center")
  wait(100ms)
  expect pitches(:harp) == [60, 62, 64, 65, 60]
}

test "a new angle or a new melody is heard without stopping" {
  tab = open_tab("/?arms={whole_arms}")
  tab.click("Scale")
  tab.click("Play")
  wait(600ms)

  // The harp moves to a family of 7, where each seed of its arm has the first of 7 notes.
  tab.click("Lucas")
  wait(600ms)
  tab.click("Meadow")
  wait(300ms)
  expect pitches(:harp) == [60, 62, 64, 60, 60, 64]
}

test "the music goes on in a hidden tab" {
  tab = open_tab("/?arms={whole_arms}")
  tab.click("Scale")
  tab.click("Play")
  tab.hide()
  wait(600ms)
  expect pitches(:harp) == [60, 62, 64]
}

test "a piano key sounds its note" {
  open_tab("/").click("Add F♯4")
  expect pitches(:guitar) == [66]
}

test "the page says so if it can't make sound" with Speaker = FakeSpeaker { is_working: false } {
  tab = open_tab("/")
  tab.click("Play")
  expect tab.is_visible("This browser won't make sound, so the playheads will run silently.")
}

test "an arm that's removed and chosen again during a pause starts afresh" {
  (path, tune) = each((Path.whole, [60, 64, 60]), (Path.stretch, [64, 62, 64]))
  tab = open_tab("/?melody=C+D+E&arms=sky.harp.1.8.{path.name}")
  tab.click("Play")
  wait(400ms)
  tab.click("Pause")
  expect tab.count(css(".playhead")) == 1
  tab.click("Family of 8, clockwise")
  tab.click("Play arm 1 of 8")
  tab.click("Play arm 1 of 8")
  tab.type("Path for arm 1 of 8", path.title)
  expect tab.count(css(".playhead")) == 0
  tab.click("Play")
  wait(200ms)
  expect pitches(:harp) == tune
}

// Expects that an instrument has played its whole arm twice, evenly, and has begun it again.
fn expect_two_laps(instrument: Instrument, first: Int, family: Int) {
  var lap = List<Int>()
  for seed in first..400 by family { lap.push(chromatic_pitch(seed)) }
  sounds = heard(instrument)
  expect sounds.size > 2 * lap.size
  expect pitches(instrument) == List.filled_by(sounds.size, i => lap[i % lap.size])
  expect are_spaced(sounds, sounds[1].at - sounds[0].at)
}

test "an arm of each family plays out to the rim and round again, in either rhythm" {
  set_time_limit(120s)

  // The harp's arm ends on the last seed of all.
  players = "sky.harp.8.8_mint.mandolin.1.13_rose.guitar.2.21_violet.bass.12.34_lime.koto.55.55"
  tab = open_players(players, rhythm: each("steady", "free"))
  tab.click("Play")
  wait(20s)
  expect_two_laps(:harp, 7, 8)
  expect_two_laps(:mandolin, 0, 13)
  expect_two_laps(:guitar, 1, 21)
  expect_two_laps(:bass, 11, 34)
  expect_two_laps(:koto, 54, 55)
}

test "an arm of a family at the rim plays from the center, and starts again" {
  tab = open_tab("/?angle=137.965&arms=sky.harp.1.60&tempo=200&rhythm={each("steady", "free")}")
  tab.set_frame_rate(4)
  tab.click("Scale")
  tab.click("Play")
  wait(10s)
  expect pitches(:harp) == [60, 67, 62, 69, 64, 71, 65, 60, 67]
}

test "a single coil plays every one of the 400 seeds" {
  set_time_limit(120s)
  tab = open_players("sky.harp.1.1", angle: "1", rhythm: "free")
  tab.click("Play")
  tab.hide()
  wait(91s)
  expect_two_laps(:harp, 0, 1)
}

test "an arm keeps its place and its notes while the angle and the other players change" {
  set_time_limit(120s)
  tab = open_players(whole_arms, rhythm: "free")
  tab.click("Play")

  // The family of 13 lasts through all of these, and the second takes away the bass's 34.
  controls = ["−0.1", "−0.1", "Remove arm 1 of 8", "Let it drift", "Golden", "Play arm 5 of 21"]
  for control in controls {
    wait(1s)
    tab.click(control)
  }

  wait(11s)
  expect_two_laps(:mandolin, 3, 13)
}

test "going round skips an arm that has no stretch, and loses no time" {
  players = "sky.harp.22.76.round_mint.mandolin.1.76.round"
  tab = open_players(players, angle: "137.308")
  tab.click("Play")
  wait(6s)
  expect_seeds(:harp, [271, 347, 292])
  expect_seeds(:mandolin, [305, 381, 271, 347])
  expect are_spaced(heard(:harp), 1.5) and are_spaced(heard(:mandolin), 1.5)
}

test "no path changes when notes are due, in either rhythm" {
  players = "sky.harp.12.13_mint.mandolin.12.13.stretch_rose.guitar.12.13.round"
  tab = open_players(players, rhythm: each("steady", "free"))
  tab.click("Play")
  wait(6s)
  times = heard(:harp).map(sound => sound.at)
  expect times.size >= 20
  expect heard(:mandolin).map(sound => sound.at) == times
  expect heard(:guitar).map(sound => sound.at) == times
}

test "an old link plays whole arms, and changing one player's path leaves the other's place" {
  tab = open_chromatic("arms=sky.harp.1.8_mint.mandolin.4.13&tempo=150")
  tab.click("Play")
  wait(10.5s)
  expect_seeds(:harp, List.filled_by(50, step => 1 + 8 * step) + [1, 9])
  played = pitches(:harp).size
  tab.type("Path for arm 1 of 8", "Visible stretch")
  expect tab.count(css(".playhead")) == 1
  wait(1.5s)
  expect_seeds(:harp, [9, 17, 25, 9], after: played)
  expect_seeds(:mandolin, List.filled_by(31, step => 4 + 13 * step))
  expect are_spaced(heard(:harp), 0.2) and are_spaced(heard(:mandolin), 0.4)
}

test "a path that's changed and changed back during a pause starts afresh" {
  tab = open_chromatic("arms=sky.harp.1.8")
  (path, other, numbers) = each(
    ("Whole arm", "Visible stretch", [1, 9, 17, 25, 1]),
    ("Visible stretch", "Round the family", [9, 17, 25, 9, 9]),
    ("Round the family", "Whole arm", [9, 17, 25, 4, 9]),
  )
  tab.type("Path for arm 1 of 8", path)
  tab.click("Play")
  wait(1s)
  tab.click("Pause")
  for choice in [other, path] { tab.type("Path for arm 1 of 8", choice) }
  expect tab.count(css(".playhead, .sounding")) == 0
  tab.click("Play")
  wait(500ms)
  expect_seeds(:harp, numbers)
}

test "on a fresh page, the guitar plays its stretch and starts it again" {
  tab = open_tab("/")
  tab.set_frame_rate(4)
  tab.click("Play")
  wait(8s)
  expect pitches(:guitar) == [60, 62, 64, 67, 69, 67, 64, 60, 62]
}

test "on a fresh page, the harp and mandolin go round, and keep their own arms" {
  set_time_limit(120s)
  tab = open_chromatic("tempo=200")
  tab.click("Family of 8, clockwise")
  tab.click("Play")
  var visited = List<Text>()
  for _ in 0..24 {
    wait(1s)
    present = tab.texts(css(".present"))[1]
    if visited.last() != present { visited.push(present) }
    expect tab.texts(css(".part h3"))[..2] == ["arm 1 of 8", "arm 4 of 13"]
    expect tab.texts(css(".arms [aria-pressed=true]")) == ["1"]
    expect tab.address().contains("arms=sky.harp.1.8.round_mint.mandolin.4.13.round_")
  }

  expect visited
    == [4, 12, 7, 2, 10, 5, 13, 8, 3, 11, 6, 1, 9, 4, 12].map(arm => "Now on arm {arm}")
  expect_seeds(:harp, [9, 17, 25, 4, 12, 20, 28, 7, 15, 23, 31, 10, 18, 26, 5, 13, 21, 29])
  expect_seeds(:harp, [8, 16, 24, 32, 3, 11, 19, 27, 6, 14, 22, 30, 9], after: 18)
  expect are_spaced(heard(:harp), 0.15)
}

test "at a new angle, one player goes on along a longer stretch, and a regrouped one starts afresh" {
  set_time_limit(120s)
  tab = open_chromatic("tempo=150")
  tab.click("Play")
  wait(2.5s)
  tab.click("Pause")
  expect pitches(:mandolin).size == 7
  harp_notes = pitches(:harp).size
  tab.click("Spokes")
  tab.click("Play")
  wait(2s)
  expect_seeds(:mandolin, [17, 30, 43, 56, 69, 12, 25, 38, 51, 64])
  expect_seeds(:harp, [1, 6, 11, 16, 4, 9, 14], after: harp_notes)
  expect tab.value("Path for arm 1 of 5") == "round"
  mandolin_notes = pitches(:mandolin).size
  tab.click("Back to the center")
  wait(1.5s)
  expect_seeds(:mandolin, [17, 30, 43], after: mandolin_notes)
}
