import test_tabs { open_tab }
import ./listening { FakeSpeaker }
import ./speaker { Speaker }

with test_tabs, Speaker = FakeSpeaker {}

test "keys play and nudge, except while a melody is being typed" {
  tab = open_tab("/")
  for key in ["p", "w", "w", "n"] { tab.press(key) }
  expect tab.is_visible("Pause") and tab.value("Angle in degrees") == "137.518°"
  tab.type("Melody", "pw")
  expect tab.is_visible("Pause") and tab.value("Angle in degrees") == "137.518°"
}

test "holding the play key doesn't pause again" {
  tab = open_tab("/")
  tab.key_down("p")
  tab.key_repeat("p")
  expect tab.is_visible("Pause")
}

test "tabbing through every control changes nothing" {
  tab = open_tab("/")
  tab.click("Let it drift")
  tab.focus("Play")
  before = tab.screen()
  while not tab.is_focused("Remove arm 12 of 34") { tab.press("tab") }
  expect tab.screen() == before
}
