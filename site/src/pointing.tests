import test_tabs { css, open_tab }

with test_tabs

// Seed 101 is 10.02 from the center, and 100 golden angles round, which comes to 70.8°.
const seed_101 = Point { x: 3.3, y: 9.47 }

test "pointing at a seed names it and shows its arm, and a click switches that on and off" {
  tab = open_tab("/")
  tab.point_at(css(".head"), seed_101.x, seed_101.y)
  expect tab.is_visible("Seed 101 is C4. Click to add arm 17 of 21.")
  expect tab.count(css(".preview .bead")) == 19
  tab.pointer_down()
  tab.pointer_up()
  expect tab.is_visible("Remove arm 17 of 21")
  expect tab.is_visible("Seed 101 is C4. Click to remove arm 17 of 21.")
  tab.pointer_down()
  tab.pointer_up()
  expect not tab.is_visible("Remove arm 17 of 21")
  tab.hover("Golden")
  expect tab.count(css(".preview")) == 0
}

test "a click on a bare patch chooses nothing" {
  tab = open_tab("/")
  tab.type("Sweep the angle", "180000")
  tab.point_at(css(".head"), 0.0, 10.0)
  tab.pointer_down()
  tab.pointer_up()
  expect tab.count(css(".part")) == 4
}
