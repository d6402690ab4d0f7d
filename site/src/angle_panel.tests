import test_tabs { BrowserTab, css, open_tab, wait }
import ./handling { Hand, angle_field, angle_slider, drag_to, let_go, take_hold }
import ./looking { shown_angle }

with test_tabs

test "nudging the angle regroups the spirals, and nudging back restores them" {
  tab = open_tab("/")
  expect tab.texts(css(".family")) == ["8", "13", "21", "34", "55"]
  tab.click("−0.1")
  expect tab.value(angle_field) == "137.408°"
  for _ in 0..2 { tab.click("−0.01") }
  expect tab.texts(css(".family")) == ["8", "13", "21", "55"]
  for _ in 0..3 { tab.click("+0.01") }
  expect tab.value(angle_field) == "137.418°"
  tab.click("+0.1")
  tab.click("−0.01")
  expect tab.attribute("Golden", "aria-pressed") == "true"
  expect tab.texts(css(".family")) == ["8", "13", "21", "34", "55"]
}

test "an angle can be typed, swept or picked" {
  tab = open_tab("/")
  tab.type(angle_field, "144")
  tab.press("enter")
  expect tab.value(angle_field) == "144.000°" and tab.texts(css(".family")) == ["5"]
  tab.type(angle_slider, "180000")
  expect tab.texts(css(".family")) == ["2"]
  expect tab.is_disabled("+0.01") and tab.is_enabled("−0.01")
  tab.click("Lucas")
  expect tab.texts(css(".family")) == ["7", "11", "18", "29", "47"]
}

test "Shift and Enter also enter a typed angle" {
  tab = open_tab("/")
  tab.type(angle_field, "144")
  tab.press("shift+enter")
  expect tab.value(angle_field) == "144.000°" and tab.is_focused(angle_field)
}

test "an angle that can't be used is turned down, with a reason" {
  tab = open_tab("/")
  tab.type(angle_field, each("", "wide", "222.5"))
  tab.press("enter")
  expect tab.value(angle_field) == "137.508°"
  expect tab.is_visible("Enter an angle from 1° to 180°.")
}

test "tabbing past the angle doesn't end a drift" {
  tab = open_tab("/")
  tab.click("Let it drift")
  tab.press_in("+0.01", "shift+tab")

  // It stands still meanwhile, so that an angle can be typed.
  wait(1s)
  expect tab.is_focused(angle_field) and tab.value(angle_field) == "137.508°"
  tab.press("shift+tab")
  wait(1s)
  expect tab.value(angle_field) == "137.528°" and tab.is_checked("Let it drift")
}

test "starting to type an angle ends a drift" {
  tab = open_tab("/")
  tab.click("Let it drift")
  tab.press_in("+0.01", "shift+tab")
  for key in ["9", "0"] { tab.press(key) }
  expect not tab.is_checked("Let it drift")
  tab.press("tab")
  wait(1s)
  expect tab.value(angle_field) == "90.000°"
}

test "a press on the flower enters what was typed, and the drag goes on from there" {
  set_time_limit(120s)
  (typed, pressed, dragged, warnings) =
    each(("99.5", "99.500°", "99.566°", 0), ("abc", "137.508°", "137.574°", 1))
  hand = each(Hand.mouse, Hand.finger)
  tab = open_tab("/")
  tab.type(angle_field, typed)
  take_hold(tab, hand)
  expect tab.value(angle_field) == pressed
  drag_to(tab, hand, 24.0)
  let_go(tab, hand)
  expect tab.value(angle_field) == dragged
  tab.tap("Play")
  expect tab.value(angle_field) == dragged
  expect "{tab.value(angle_slider)}°" == dragged.replace(".", "")
  expect tab.count(css(".toast"), showing: "Enter an angle from 1° to 180°.") == warnings
}

type Turner = flower | slider | nudge | landmark

fn turn_by_touch(tab: BrowserTab, turner: Turner) {
  match turner {
    :flower => {
      take_hold(tab, :finger)
      drag_to(tab, :finger, 24.0)
      let_go(tab, :finger)
    }
    :slider => {
      tab.finger_down(angle_slider, 100.0, 8.0)
      tab.finger_move(angle_slider, 200.0, 8.0)
      tab.finger_up()
    }
    :nudge => tab.tap("+0.1")
    :landmark => tab.tap("Rare")
  }
}

// A finger needn't take the focus from the field, which would enter what's there.
test "whichever control is touched next, an angle that was only typed counts as one that was entered" {
  set_time_limit(120s)
  (turner, typed) = (Turner.all[each(0..Turner.all.size)], each("99.5", "abc"))
  var screens = List<Text>()
  for is_entered in [true, false] {
    tab = open_tab("/?arms=")
    tab.type(angle_field, typed)
    if is_entered { tab.press("enter") }
    turn_by_touch(tab, turner)
    turned = shown_angle(tab)
    screens.push(tab.screen())
    tab.tap("As it grew")
    expect shown_angle(tab) == turned
    tab.close()
  }

  expect screens[0] == screens[1]
}

test "after a drag by touch, even the angle that the field began with can be entered" {
  set_time_limit(120s)
  tab = open_tab("/")
  tab.type(angle_field, "99.5")
  turn_by_touch(tab, :flower)
  tab.type(angle_field, "137.508°")
  tab.press(each("enter", "tab"))
  expect shown_angle(tab) == 137_508
}
