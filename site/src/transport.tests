import test_tabs { css, open_tab, wait }
import ./handling { open_touch_screen }
import ./listening { FakeSpeaker, are_spaced, heard, pitches, whole_arms }
import ./looking { phrase_choice }
import ./speaker { Speaker }

with test_tabs, Speaker = FakeSpeaker {}

test "pausing keeps the place, and going back to the center doesn't" {
  tab = open_tab("/?arms={whole_arms}")
  tab.click("Scale")
  tab.click("Play")
  wait(600ms)
  tab.click("Pause")
  wait(5s)
  expect pitches(:harp) == [60, 62, 64]
  tab.click("Play")
  wait(200ms)
  tab.click("Back to the center")
  wait(100ms)
  expect pitches(:harp) == [60, 62, 64, 65, 60]
}

test "notes keep to the tempo, in either rhythm" {
  tab = open_tab("/")
  tab.click("Scale")
  tab.type("Tempo", "150")
  expect tab.is_visible("150 beats a minute")
  (name, mandolin_seconds) = each(("On the beat", 0.4), ("As it grew", 0.325))
  tab.click(name)
  tab.click("Play")
  wait(2s)
  expect are_spaced(heard(:harp), 0.2) and are_spaced(heard(:mandolin), mandolin_seconds)
}

test "a phrase length is chosen by keyboard, just after the rhythm" {
  tab = open_tab("/")
  tab.focus("As it grew")
  for key in ["tab", "tab", "enter"] { tab.press(key) }
  expect phrase_choice(tab) == ["4"]
  for key in ["tab", "space"] { tab.press(key) }
  expect phrase_choice(tab) == ["6"] and tab.is_focused("Phrases of 6")
}

test "a phrase length is chosen by touch, on a small phone" {
  tab = open_touch_screen(320, 640)
  tab.tap("Phrases of 8")
  expect phrase_choice(tab) == ["8"] and not tab.overflows_horizontally(css("html"))
  expect tab.bounding_boxes(css(".phrase button")).all(box => min(box.width, box.height) >= 24.0)
}
