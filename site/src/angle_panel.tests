import test_tabs { css, open_tab, wait }
import ./handling { angle_field, angle_slider }
import ./looking { drawn_seeds }
import ./seeds { Point }

with test_tabs

test "nudging the angle regroups the spirals, and nudging back restores them" {
  tab = open_tab("/")
  expect tab.texts(css(".family")) == ["8", "13", "21", "34", "55"]
  tab.click("−0.1")
  expect tab.value(angle_field) == "137.408°"
  for _ in 0..2 { tab.click("−0.01") }
  expect tab.texts(css(".family")) == ["8", "13", "21", "55"]
  for _ in 0..3 { tab.click("+0.01") }
  expect tab.value(angle_field) == "137.418°"
  tab.click("+0.1")
  tab.click("−0.01")
  expect tab.attribute("Golden", "aria-pressed") == "true"
  expect tab.texts(css(".family")) == ["8", "13", "21", "34", "55"]
}

test "an angle can be typed, swept or picked" {
  tab = open_tab("/")
  tab.type(angle_field, "144")
  tab.press("enter")
  expect tab.value(angle_field) == "144.000°" and tab.texts(css(".family")) == ["5"]
  tab.type(angle_slider, "180000")
  expect tab.texts(css(".family")) == ["2"]
  expect tab.is_disabled("+0.01") and tab.is_enabled("−0.01")
  tab.click("Lucas")
  expect tab.texts(css(".family")) == ["7", "11", "18", "29", "47"]
}

test "an angle that can't be used is turned down, with a reason" {
  tab = open_tab("/")
  tab.type(angle_field, each("", "wide", "222.5"))
  tab.press("enter")
  expect tab.value(angle_field) == "137.508°"
  expect tab.is_visible("Enter an angle from 1° to 180°.")
}

test "the seeds move with the angle, and every one keeps its note" {
  tab = open_tab("/")
  before = drawn_seeds(tab)
  tab.type(angle_slider, "90000")
  after = drawn_seeds(tab)
  expect after[1].point == Point { x: 0.0, y: 1.22 } and after[1].note == "C4"
  expect after.map(seed => seed.note) == before.map(seed => seed.note)
}

test "the angle drifts until someone takes it in hand" {
  tab = open_tab("/")
  tab.click("Let it drift")
  wait(1s)
  expect tab.value(angle_field) == "137.528°"
  (control, final) =
    each(("+0.01", "137.538°"), (angle_field, "137.528°"), ("Let it drift", "137.528°"))
  tab.click(control)
  wait(1s)
  expect tab.value(angle_field) == final and not tab.is_checked("Let it drift")
}

test "a drift turns back at the end of the range" {
  tab = open_tab("/")
  tab.type(angle_slider, "179995")
  tab.click("Let it drift")
  wait(1s)
  expect tab.value(angle_field) == "179.985°"
}

test "tabbing past the angle doesn't end a drift" {
  tab = open_tab("/")
  tab.click("Let it drift")
  tab.press_in("+0.01", "shift+tab")

  // It stands still meanwhile, so that an angle can be typed.
  wait(1s)
  expect tab.is_focused(angle_field) and tab.value(angle_field) == "137.508°"
  tab.press("shift+tab")
  wait(1s)
  expect tab.value(angle_field) == "137.528°" and tab.is_checked("Let it drift")
}

test "starting to type an angle ends a drift" {
  tab = open_tab("/")
  tab.click("Let it drift")
  tab.press_in("+0.01", "shift+tab")
  for key in ["9", "0"] { tab.press(key) }
  expect not tab.is_checked("Let it drift")
  tab.press("tab")
  wait(1s)
  expect tab.value(angle_field) == "90.000°"
}
