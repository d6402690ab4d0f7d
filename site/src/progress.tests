// When a player keeps their place, and when they start afresh.
import test_tabs { css, open_tab, wait }
import ./angles
import ./arms { Arm }
import ./handling { angle_field, angle_slider, open_chromatic, open_players }
import ./listening { FakeSpeaker, are_spaced, chromatic_pitch, expect_seeds, heard, pitches }
import ./paths { Path }
import ./phrases { PhraseLength }
import ./reckoning { reckoned_next }
import ./speaker { Speaker }

with test_tabs, Speaker = FakeSpeaker {}

test "after a pause, the next note is decided by the angle that's been set" {
  (path, last, angle, next) = each(
    ("stretch", 191, 137_408, 212),
    ("stretch", 149, 137_608, 170),
    ("stretch", 65, 137_608, 128),
    ("stretch", 107, 137_608, 128),
    ("round", 65, 137_608, 136),
  )
  tab = open_players("sky.harp.2.21.{path}", tempo: 180)
  steps = (last - 44) / 21
  tab.click("Play")
  wait(500ms * steps + 100ms)
  tab.click("Pause")
  tab.type(angle_slider, "{angle}")
  if angle == 137_608 {
    expect tab.texts(css(".route")) == ["Seeds 128, 149, 170 … 212"]
  }

  tab.click("Play")
  wait(500ms)
  expect_seeds(:harp, [last, next], after: steps)
}

test "through a drift or a drag, each note is a plain model's for that moment's angle" {
  set_time_limit(120s)
  (path, is_drag) = (each(Path.stretch, Path.round), each(false, true))

  // This phrase of 4 first moves at 137.585°, and the family of 21 goes at 137.626°. So its test
  // starts at a wider angle, has less room to drag, and meets fewer routes.
  (length, start, room, least_routes) =
    each((PhraseLength.full, 137_420, 14, 5), (PhraseLength.four, 137_497, 9, 4))
  tab = open_players("sky.harp.2.21.{path.name}", angle: angles.typed(start), phrase: length.word())
  tab.click("Play")
  if is_drag {
    tab.point_at(css(".head"), 15.0, 0.0)
    tab.pointer_down()
  } else {
    tab.click("Let it drift")
  }

  arm = Arm { family: 21, first: 1 }
  first = reckoned_next(path, arm, none, start, length) else panic("the arm has a stretch")
  var expected: List<Int> = [first], routes = Set<Text>()
  for moment in 0..40 {
    if is_drag { tab.point_at(css(".head"), 15.0, F64(moment * 5 % room)) }
    before = angles.parse(tab.value(angle_field)) else panic("the field has an angle")
    wait(150ms)
    after = angles.parse(tab.value(angle_field)) else panic("the field has an angle")
    _ = routes.add(tab.texts(css(".route"))[0])
    pitch = pitches(:harp).get(expected.size) else continue

    // A drift moves on a little during the wait, and the note was due at one of those angles.
    choices = List
      .filled_by(after - before + 1, i => before + i)
      .filter_map(angle => { reckoned_next(path, arm, expected.last(), angle, length) })

    expected.push(
      choices.first_where(seed => chromatic_pitch(seed) == pitch) else panic("a wrong seed")
    )
  }

  expect expected.size >= 13 and routes.size >= least_routes
}

test "regrouped and brought back before their next note, only a Whole arm player keeps their place" {
  (path, numbers) = each(("whole", [2, 23, 44]), ("stretch", [44, 65, 44]), ("round", [44, 65, 44]))
  tab = open_players("sky.harp.2.21.{path}", tempo: 180, phrase: each("full", "4"))
  tab.click("Play")
  wait(600ms)
  for control in ["Pause", "Lucas"] { tab.click(control) }
  expect tab.is_visible("Remove arm 2 of 18")
  for control in ["Golden", "Play"] { tab.click(control) }
  wait(500ms)
  expect_seeds(:harp, numbers)
}

test "at a new angle, one player goes on along a longer stretch, and a regrouped one starts afresh" {
  set_time_limit(120s)
  tab = open_chromatic("tempo=150")
  tab.click("Play")
  wait(2.5s)
  tab.click("Pause")
  expect pitches(:mandolin).size == 7
  harp_notes = pitches(:harp).size
  tab.click("Spokes")
  tab.click("Play")
  wait(2s)
  expect_seeds(:mandolin, [17, 30, 43, 56, 69, 12, 25, 38, 51, 64])
  expect_seeds(:harp, [1, 6, 11, 16, 4, 9, 14], after: harp_notes)
  expect tab.value("Path for arm 1 of 5") == "round"
  mandolin_notes = pitches(:mandolin).size
  tab.click("Back to the center")
  wait(1.5s)
  expect_seeds(:mandolin, [17, 30, 43], after: mandolin_notes)
}

test "an arm that's removed and chosen again during a pause starts afresh" {
  (path, tune) = each((Path.whole, [60, 64, 60]), (Path.stretch, [64, 62, 64]))
  tab = open_tab("/?melody=C+D+E&arms=sky.harp.1.8.{path.name}")
  tab.click("Play")
  wait(400ms)
  tab.click("Pause")
  expect tab.count(css(".playhead")) == 1
  tab.click("Family of 8, clockwise")
  tab.click("Play arm 1 of 8")
  tab.click("Play arm 1 of 8")
  tab.type("Path for arm 1 of 8", path.title)
  expect tab.count(css(".playhead")) == 0
  tab.click("Play")
  wait(200ms)
  expect pitches(:harp) == tune
}

test "an old link plays whole arms, and changing one player's path leaves the other's place" {
  tab = open_chromatic("arms=sky.harp.1.8_mint.mandolin.4.13&tempo=150")
  tab.click("Play")
  wait(10.5s)
  expect_seeds(:harp, List.filled_by(50, step => 1 + 8 * step) + [1, 9])
  played = pitches(:harp).size
  tab.type("Path for arm 1 of 8", "Visible stretch")
  expect tab.count(css(".playhead")) == 1
  wait(1.5s)
  expect_seeds(:harp, [9, 17, 25, 9], after: played)
  expect_seeds(:mandolin, List.filled_by(31, step => 4 + 13 * step))
  expect are_spaced(heard(:harp), 0.2) and are_spaced(heard(:mandolin), 0.4)
}

test "a path that's changed and changed back during a pause starts afresh" {
  tab = open_chromatic("arms=sky.harp.1.8")
  (path, other, numbers) = each(
    ("Whole arm", "Visible stretch", [1, 9, 17, 25, 1]),
    ("Visible stretch", "Round the family", [9, 17, 25, 9, 9]),
    ("Round the family", "Whole arm", [9, 17, 25, 4, 9]),
  )
  tab.type("Path for arm 1 of 8", path)
  tab.click("Play")
  wait(1s)
  tab.click("Pause")
  for choice in [other, path] { tab.type("Path for arm 1 of 8", choice) }
  expect tab.count(css(".playhead, .sounding")) == 0
  tab.click("Play")
  wait(500ms)
  expect_seeds(:harp, numbers)
}
