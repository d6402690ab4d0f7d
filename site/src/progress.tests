import test_tabs { css, open_tab, wait }
import ./angles
import ./arms { Arm }
import ./listening { FakeSpeaker, chromatic, expect_seeds, pitches }
import ./paths { Path, reckoned_next }
import ./speaker { Speaker }

with test_tabs, Speaker = FakeSpeaker {}

test "after a pause, the next note is decided by the angle that's been set" {
  (path, last, angle, next) = each(
    ("stretch", 191, 137_408, 212),
    ("stretch", 149, 137_608, 170),
    ("stretch", 65, 137_608, 128),
    ("stretch", 107, 137_608, 128),
    ("round", 65, 137_608, 136),
  )
  tab = open_tab("/?melody={chromatic}&arms=sky.harp.2.21.{path}&tempo=180")
  tab.set_frame_rate(4)
  steps = (last - 44) / 21
  tab.click("Play")
  wait(500ms * steps + 100ms)
  tab.click("Pause")
  tab.type("Sweep the angle", "{angle}")
  if angle == 137_608 {
    expect tab.texts(css(".route")) == ["Seeds 128, 149, 170 … 212"]
  }

  tab.click("Play")
  wait(500ms)
  expect_seeds(:harp, [last, next], after: steps)
}

test "through a drift or a drag, each note is a plain model's for that moment's angle" {
  set_time_limit(120s)
  (path, is_drag) = (each(Path.stretch, Path.round), each(false, true))
  tab = open_tab("/?melody={chromatic}&angle=137.42&arms=sky.harp.2.21.{path.name}&tempo=200")
  tab.set_frame_rate(4)
  tab.click("Play")
  if is_drag {
    tab.point_at(css(".head"), 15.0, 0.0)
    tab.pointer_down()
  } else {
    tab.click("Let it drift")
  }

  arm = Arm { family: 21, first: 1 }
  first = reckoned_next(path, arm, none, 137_420, :full) else panic("the arm has a stretch")
  var expected: List<Int> = [first], routes = Set<Text>()
  for moment in 0..40 {
    if is_drag { tab.point_at(css(".head"), 15.0, F64(moment * 5 % 14)) }
    before = angles.parse(tab.value("Angle in degrees")) else panic("the field has an angle")
    wait(150ms)
    after = angles.parse(tab.value("Angle in degrees")) else panic("the field has an angle")
    _ = routes.add(tab.texts(css(".route"))[0])
    pitch = pitches(:harp).get(expected.size) else continue

    // A drift moves on a little during the wait, and the note was due at one of those angles.
    choices = List
      .filled_by(after - before + 1, i => before + i)
      .filter_map(angle => { reckoned_next(path, arm, expected.last(), angle, :full) })

    expected.push(choices.first_where(seed => 48 + seed % 31 == pitch) else panic("a wrong seed"))
  }

  expect expected.size >= 13 and routes.size >= 5
}
