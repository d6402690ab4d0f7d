import test_tabs { css, wait }
import ./angles
import ./arms { Arm }
import ./handling { angle_field, angle_slider, open_players }
import ./listening { FakeSpeaker, chromatic_pitch, expect_seeds, pitches }
import ./paths { Path }
import ./phrases { PhraseLength }
import ./reckoning { reckoned_next }
import ./speaker { Speaker }

with test_tabs, Speaker = FakeSpeaker {}

test "after a pause, the next note is decided by the angle that's been set" {
  (path, last, angle, next) = each(
    ("stretch", 191, 137_408, 212),
    ("stretch", 149, 137_608, 170),
    ("stretch", 65, 137_608, 128),
    ("stretch", 107, 137_608, 128),
    ("round", 65, 137_608, 136),
  )
  tab = open_players("sky.harp.2.21.{path}", tempo: 180)
  steps = (last - 44) / 21
  tab.click("Play")
  wait(500ms * steps + 100ms)
  tab.click("Pause")
  tab.type(angle_slider, "{angle}")
  if angle == 137_608 {
    expect tab.texts(css(".route")) == ["Seeds 128, 149, 170 … 212"]
  }

  tab.click("Play")
  wait(500ms)
  expect_seeds(:harp, [last, next], after: steps)
}

test "through a drift or a drag, each note is a plain model's for that moment's angle" {
  set_time_limit(120s)
  (path, is_drag) = (each(Path.stretch, Path.round), each(false, true))

  // This phrase of 4 first moves at 137.585°, and the family of 21 goes at 137.626°. So its test
  // starts at a wider angle, has less room to drag, and meets fewer routes.
  (length, start, room, least_routes) =
    each((PhraseLength.full, 137_420, 14, 5), (PhraseLength.four, 137_497, 9, 4))
  tab = open_players("sky.harp.2.21.{path.name}", angle: angles.typed(start), phrase: length.word())
  tab.click("Play")
  if is_drag {
    tab.point_at(css(".head"), 15.0, 0.0)
    tab.pointer_down()
  } else {
    tab.click("Let it drift")
  }

  arm = Arm { family: 21, first: 1 }
  first = reckoned_next(path, arm, none, start, length) else panic("the arm has a stretch")
  var expected: List<Int> = [first], routes = Set<Text>()
  for moment in 0..40 {
    if is_drag { tab.point_at(css(".head"), 15.0, F64(moment * 5 % room)) }
    before = angles.parse(tab.value(angle_field)) else panic("the field has an angle")
    wait(150ms)
    after = angles.parse(tab.value(angle_field)) else panic("the field has an angle")
    _ = routes.add(tab.texts(css(".route"))[0])
    pitch = pitches(:harp).get(expected.size) else continue

    // A drift moves on a little during the wait, and the note was due at one of those angles.
    choices = List
      .filled_by(after - before + 1, i => before + i)
      .filter_map(angle => { reckoned_next(path, arm, expected.last(), angle, length) })

    expected.push(
      choices.first_where(seed => chromatic_pitch(seed) == pitch) else panic("a wrong seed")
    )
  }

  expect expected.size >= 13 and routes.size >= least_routes
}

test "regrouped and brought back before their next note, only a Whole arm player keeps their place" {
  (path, numbers) = each(("whole", [2, 23, 44]), ("stretch", [44, 65, 44]), ("round", [44, 65, 44]))
  tab = open_players("sky.harp.2.21.{path}", tempo: 180, phrase: each("full", "4"))
  tab.click("Play")
  wait(600ms)
  for control in ["Pause", "Lucas"] { tab.click(control) }
  expect tab.is_visible("Remove arm 2 of 18")
  for control in ["Golden", "Play"] { tab.click(control) }
  wait(500ms)
  expect_seeds(:harp, numbers)
}
