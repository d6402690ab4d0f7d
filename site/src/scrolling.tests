// Scrolling never changes the piece.
import test_tabs { BrowserTab, css, wait }
import ./handling { angle_field, angle_slider, open_touch_screen }

with test_tabs

fn open_phone() -> BrowserTab {
  tab = open_touch_screen(390, 844)
  tab.set_frame_rate(4)
  tab
}

fn top(tab: BrowserTab) -> F64 { tab.bounding_box(css("main")).y }

// Puts a finger a third of the way along a control, and moves it through points that are measured
// from there. Says whether the page scrolled.
fn touch(tab: BrowserTab, control: Str, path: [(F64, F64)]) -> Bool {
  // The wheel brings it to the middle of the window, so there's room to swipe either way.
  tab.hover(control)
  tab.scroll_by(control, 0.0, tab.bounding_box(control).y - 400.0)
  box = tab.bounding_box(control)
  (x, y) = (box.width / 3.0, box.height / 2.0)
  tab.finger_down(control, x, y)
  before = top(tab)
  for (right, down) in path { tab.finger_move(control, x + right, y + down) }
  top(tab) != before
}

fn swipe(tab: BrowserTab, control: Str, path: [(F64, F64)]) -> Bool {
  has_scrolled = touch(tab, control, path)
  tab.finger_up()
  has_scrolled
}

test "a swipe that begins on a slider scrolls the page, and leaves the angle and the tempo" {
  set_time_limit(120s)
  tab = open_phone()
  for slider in ["Tempo", angle_slider] { expect swipe(tab, slider, [(0.0, -180.0)]) }
  expect tab.value(angle_field) == "137.508°" and tab.value(angle_slider) == "137508"
  expect tab.is_visible("104 beats a minute") and tab.value("Tempo") == "104"
}

test "a drift goes on through such a swipe" {
  set_time_limit(120s)
  tab = open_phone()
  tab.tap("Let it drift")
  expect swipe(tab, each(angle_slider, "Tempo"), [(0.0, -180.0)])
  wait(200ms)
  expect tab.is_checked("Let it drift") and tab.value(angle_field) == "137.512°"
}

test "a tap or a sideways drag still sets a slider, even after a swipe" {
  set_time_limit(120s)
  tab = open_phone()
  expect swipe(tab, angle_slider, [(0.0, -180.0)])
  expect not swipe(tab, angle_slider, [])
  expect 55_000 < (tab.value(angle_slider).to_int() else 0) < 65_000
  expect tab.value(angle_field).replace(".", "") == "{tab.value(angle_slider)}°"

  // The flower follows the finger, and doesn't wait for it to lift.
  expect not touch(tab, angle_slider, [(245.0, 0.0)])
  expect tab.value(angle_field) == "180.000°"
  tab.finger_up()
  expect tab.value(angle_field) == "180.000°"
  expect not swipe(tab, "Tempo", [(100.0, 0.0)]) and tab.is_visible("200 beats a minute")
}

// The browser both scrolls and slides for one that's exactly diagonal.
const scrolls: List<List<(F64, F64)>> = [
  [(0.0, -64.0)],
  [(24.0, 64.0)],
  [(64.0, -64.0)],
  [(12.0, 0.0), (12.0, -64.0)],
  [(0.0, -32.0), (96.0, -48.0)],
]

test "wherever a scroll begins and however it bends, the page is the same during it and after" {
  set_time_limit(120s)
  tab = open_phone()
  fields: List<Text> = ["Tempo", "Melody", angle_field, angle_slider, "Let it drift"]
  expect tab.count(css("input, textarea")) == fields.size
  others: List<Text> = [
    "Scale",
    "Add C4",
    "Lucas",
    "Path for arm 1 of 8",
    css(".arms button:first-child"),
  ]
  before = tab.screen()
  path = scrolls[each(0..scrolls.size)]
  for control in others + fields {
    expect touch(tab, control, path) and tab.screen() == before
    tab.finger_up()
    expect tab.screen() == before
  }
}
