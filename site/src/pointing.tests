import test_tabs { css, open_tab, wait }
import ./handling { Hand, angle_field, angle_slider, drag_to, take_hold }
import ./looking { shown_angle }

with test_tabs

// Seed 101 is 10.02 from the center, and 100 golden angles round, which comes to 70.8°.
const seed_101 = Point { x: 3.3, y: 9.47 }

test "pointing at a seed names it and shows its arm, and a click switches that on and off" {
  tab = open_tab("/")
  tab.point_at(css(".head"), seed_101.x, seed_101.y)
  expect tab.is_visible("Seed 101 is C4. Click to add arm 17 of 21.")
  expect tab.count(css(".preview .bead")) == 19
  tab.pointer_down()
  tab.pointer_up()
  expect tab.is_visible("Remove arm 17 of 21")
  expect tab.is_visible("Seed 101 is C4. Click to remove arm 17 of 21.")
  tab.pointer_down()
  tab.pointer_up()
  expect not tab.is_visible("Remove arm 17 of 21")
  tab.hover("Golden")
  expect tab.count(css(".preview")) == 0
}

test "a click on a bare patch chooses nothing" {
  tab = open_tab("/")
  tab.type(angle_slider, "180000")
  tab.point_at(css(".head"), 0.0, 10.0)
  tab.pointer_down()
  tab.pointer_up()
  expect tab.count(css(".part")) == 4
}

test "dragging a seed round changes the angle, and chooses no arm" {
  tab = open_tab("/")
  tab.point_at(css(".head"), 15.0, 0.0)
  tab.pointer_down()
  tab.point_at(css(".head"), 0.0, 15.0)
  expect tab.is_visible("137.908° gives families of 8, 13, 47.")
  tab.pointer_up()
  tab.point_at(css(".head"), -15.0, 0.0)
  expect tab.value(angle_field) == "137.908°" and tab.count(css(".part")) == 4
}

test "a second finger is ignored, and an interrupted drag is undone" {
  tab = open_tab("/")
  tab.finger_down(css(".head"), 15.0, 0.0)
  tab.finger_move(css(".head"), 0.0, 15.0)
  tab.finger_down(css(".head"), -10.0, 0.0, finger: 2)
  tab.finger_move(css(".head"), 0.0, -10.0, finger: 2)
  tab.finger_up(finger: 2)
  expect tab.value(angle_field) == "137.908°"
  tab.cancel_touch()
  expect tab.value(angle_field) == "137.508°" and tab.count(css(".part")) == 4

  // A tap still works afterward, and leaves no preview behind.
  tab.finger_down(css(".head"), seed_101.x, seed_101.y)
  tab.finger_up()
  expect tab.is_visible("Remove arm 17 of 21") and tab.count(css(".preview")) == 0
}

test "an interrupted press that wasn't a drag leaves a drift alone" {
  tab = open_tab("/")
  tab.click("Let it drift")
  tab.finger_down(css(".head"), 15.0, 0.0)
  wait(1s)
  tab.cancel_touch()
  expect tab.value(angle_field) == "137.528°" and tab.is_checked("Let it drift")
}

test "pointing at a seed previews its whole arm, whatever the phrase length" {
  tab = open_tab("/?arms=sky.harp.17.21")
  curve = tab.attribute(css(".curve"), "d")
  tab.click("Phrases of 4")
  tab.point_at(css(".head"), seed_101.x, seed_101.y)
  expect tab.count(css(".trail .bead")) == 4 and tab.count(css(".preview .bead")) == 19
  expect tab.attribute(css(".preview .curve"), "d") == curve
}

type Meanwhile = drift | key_before_moving | key_while_moving

test "whatever else turns the flower while it's held, each move goes on from the angle that's shown" {
  set_time_limit(120s)
  meanwhile = Meanwhile.all[each(0..Meanwhile.all.size)]
  hand = each(Hand.mouse, Hand.finger)
  tab = open_tab("/")
  tab.set_frame_rate(4)
  if meanwhile is :drift { tab.click("Let it drift") }
  take_hold(tab, hand)
  if meanwhile is :key_while_moving { drag_to(tab, hand, 24.0) }
  held = shown_angle(tab)
  if meanwhile is :drift { wait(1s) } else { tab.press("w") }
  before = shown_angle(tab)
  expect before > held

  // Twice 0.0665° rounds to 0.133°.
  (degrees, change) = if meanwhile is :key_while_moving { (48.0, 67) } else { (24.0, 66) }
  drag_to(tab, hand, degrees)
  expect shown_angle(tab) == before + change
}
