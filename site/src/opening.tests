import test_tabs { open_tab, wait }

with test_tabs

test "a reload keeps a change that the address hasn't caught up with" {
  tab = open_tab("/")
  tab.type("Melody", "C D E")
  tab.reload()
  expect tab.value("Melody") == "C D E"
  wait(1s)
  expect tab.address().starts_with("/?melody=C%20D%20E&")
}

test "another link that's opened in the same tab shows its own piece" {
  tab = open_tab("/")
  tab.type("Melody", "C H D")
  tab.visit("/?melody=F+G")
  expect tab.value("Melody") == "F G"
  tab.visit("/")
  expect tab.attribute("Meadow", "aria-pressed") == "true"
}

test "if the tab's storage fills up, a reload still has what's in the address" {
  tab = open_tab("/")
  tab.type("Melody", "C D H")
  wait(1s)
  tab.set_storage_full(true)
  tab.click("Remove last")
  wait(1s)
  tab.reload()
  expect tab.value("Melody") == "C D"
}
