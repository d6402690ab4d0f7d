import test_tabs { open_tab }
import ./handling { angle_field, angle_slider }
import ./listening { FakeSpeaker }
import ./speaker { Speaker }

with test_tabs, Speaker = FakeSpeaker {}

test "keys play and nudge, except while a melody is being typed" {
  tab = open_tab("/")
  for key in ["p", "w", "w", "n"] { tab.press(key) }
  expect tab.is_visible("Pause") and tab.value(angle_field) == "137.518°"
  tab.type("Melody", "pw")
  expect tab.is_visible("Pause") and tab.value(angle_field) == "137.518°"
}

test "a nudge by key stops at the end of the range, and the next goes on from there" {
  tab = open_tab("/")
  tab.type(angle_field, "179.995")
  tab.press("enter")
  tab.press_in("Play", "w")
  expect tab.value(angle_field) == "180.000°"
  tab.press("n")
  expect tab.value(angle_field) == "179.990°"
}

test "holding the play key doesn't pause again" {
  tab = open_tab("/")
  tab.key_down("p")
  tab.key_repeat("p")
  expect tab.is_visible("Pause")
}

test "tabbing through every control changes nothing" {
  tab = open_tab("/")
  tab.click("Let it drift")
  tab.focus("Play")
  before = tab.screen()
  while not tab.is_focused("Remove arm 12 of 34") { tab.press("tab") }
  expect tab.screen() == before
}

const path_menu = "Path for arm 2 of 21"
const instrument_menu = "Instrument for arm 2 of 21"

test "the shortcuts work on a closed menu, and leave its choice alone" {
  set_time_limit(120s)
  tab = open_tab("/")
  tab.click("Play")
  tab.type(path_menu, "Round the family")
  menu = each(path_menu, instrument_menu)
  tab.press_in(menu, "w")
  expect tab.value(angle_field) == "137.518°"
  tab.press("n")
  expect tab.value(angle_field) == "137.508°"
  tab.press("p")
  expect tab.is_visible("Play") and tab.is_focused(menu)
  expect tab.value(path_menu) == "round" and tab.value(instrument_menu) == "guitar"
}

test "the arrows and other letters still work a menu, and a w still goes in a text field" {
  set_time_limit(120s)
  tab = open_tab("/")
  for (key, path) in [("down", "round"), ("up", "stretch"), ("up", "whole"), ("r", "round")] {
    tab.press_in(path_menu, key)
    expect tab.value(path_menu) == path
  }

  for field in ["Melody", angle_field] {
    tab.type(field, "w")
    expect tab.value(field) == "w" and tab.value(angle_slider) == "137508"
  }
}

test "on each kind of control that takes no text, a shortcut does what the page says and no more" {
  set_time_limit(120s)
  tab = open_tab("/?arms=sky.guitar.2.21.round")
  var screens = List<Text>()
  for key in ["p", "w", "n", "p"] {
    tab.press(key)
    screens.push(tab.screen())
  }

  expect screens[1].contains("137.518°") and screens[2].contains("[Pause]")
  expect screens[3].contains("137.508°") and screens[3].contains("[Play]")
  tab.focus(each("Add C4", "Tempo", angle_slider, "Let it drift", instrument_menu, path_menu))

  // The page shows its keys as capitals, so someone may hold Shift. That does nothing.
  for (key, screen) in [("shift+w", 3), ("p", 0), ("w", 1), ("n", 2), ("p", 3)] {
    tab.press(key)
    expect tab.screen() == screens[screen]
  }
}
