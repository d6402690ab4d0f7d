import test_tabs { css, open_tab, wait }
import ./handling { angle_slider }
import ./looking { drawn_seeds }
import ./listening { FakeSpeaker, whole_arms }
import ./speaker { Speaker }

with test_tabs, Speaker = FakeSpeaker {}

test "a note is lit when it's heard, and not when it's sent" {
  tab = open_tab("/?arms={whole_arms}")
  tab.click("Scale")
  tab.click("Play")

  // The harp's second note is sent after 0.2 seconds, and heard after 0.35.
  wait(300ms)
  expect tab.texts(css(".sounding")) == ["C", "F", "D"]
  expect tab.count(css(".glow")) == 3
  wait(100ms)
  expect tab.texts(css(".sounding")) == ["D", "F", "D", "G"]
}

test "after a pause, the glow fades and each playhead waits on its next seed" {
  tab = open_tab("/?arms={whole_arms}")
  tab.click("Play")
  wait(100ms)
  tab.click("Pause")
  expect tab.count(css(".glow[transform='translate(-0.9 0.83)']")) == 1
  wait(2s)
  expect tab.count(css(".glow")) == 0
  next = drawn_seeds(tab)[22].point
  expect tab.attribute(css(".playhead[data-arm='arm 2 of 21']"), "transform")
    == "translate({next.x} {next.y})"
  tab.click("Back to the center")
  expect tab.count(css(".playhead")) == 0
}

test "a playhead doesn't stay on an arm that has gone" {
  tab = open_tab("/")
  tab.click("Play")
  wait(1s)
  tab.click("Pause")
  expect tab.count(css(".playhead")) == 4
  tab.type(angle_slider, "137396")
  expect tab.count(css(".playhead")) == 3
  tab.click("Remove arm 1 of 8")
  expect tab.count(css(".playhead")) == 2
}

test "a playhead rests on its arm's last seed, and then starts again from the center" {
  tab = open_tab("/?melody=C+D+E+F+G+A+B&arms=sky.harp.55.55&tempo=150&rhythm=free")
  tab.click("Play")

  // A tick is 25 ms, so the seventh and last seed sounds after 9.66 seconds, and the next after
  // 11.04.
  wait(10.5s)
  rim = drawn_seeds(tab)[384].point
  expect tab.attribute(css(".playhead"), "transform") == "translate({rim.x} {rim.y})"
  expect tab.texts(css(".sounding:last-child")) == ["B"]
  wait(1s)
  expect tab.texts(css(".sounding:first-child")) == ["A"]
}

test "on every path, the playhead names the note that's heard" {
  (path, names) = each(
    ("whole", ["A3", "–", "A", "D", "C"]),
    ("stretch", ["–", "A", "D", "–", "A"]),
    ("round", ["–", "A", "D", "E", "A3"]),
  )
  tab = open_tab("/?arms=sky.harp.1.8.{path}&tempo=60")
  tab.click("Play")
  for name in names {
    wait(500ms)  // By now the next note has been sent, but not heard.
    expect tab.texts(css(".playhead")) == [name]
  }
}

test "in a pause, a playhead names the seed that it waits on, even if that's replanted" {
  tab = open_tab("/?arms=sky.harp.2.21.stretch")
  tab.click("Play")
  wait(100ms)
  tab.click("Pause")
  expect tab.texts(css(".playhead")) == ["C"]
  wait(2s)
  expect tab.texts(css(".playhead")) == ["D"]
  tab.click("Twinkle")
  expect tab.texts(css(".playhead")) == ["A"]
}

test "a playhead's name is large enough to read at Spokes, even on a phone" {
  tab = open_tab("/?melody=G%233&angle=138.462&arms=sky.harp.1.13")
  tab.resize(each(360, 1280), 800)
  tab.click("Play")
  wait(200ms)
  name = tab.bounding_box(css(".playhead text"))
  expect name.height >= 13.0 and name.width < tab.bounding_box(css(".playhead rect")).width

  // What comes later is drawn on top.
  expect tab.count(css(".glow ~ .playhead")) == 1 and tab.count(css(".playhead ~ .glow")) == 0
}
