import test_tabs { open_tab, wait }
import ./handling { type_and_replace }
import ./looking { drawn_seeds, listed_melodies }

with test_tabs

test "trying a preset, or a slip on Clear, doesn't lose someone's own melody" {
  tab = open_tab("/")
  tab.type("Melody", "G3 E | D C")
  tab.click(each("Sakura", "Clear"))
  tab.click("Scale")
  tab.click("Bring back G3 E | D C")
  expect tab.value("Melody") == "G3 E | D C"
  expect drawn_seeds(tab)[..5].map(seed => seed.note) == ["G3", "E4", "D4", "C4", "G3"]
}

test "each of someone's own melodies is kept once, for as long as the tab is open" {
  tab = open_tab("/")
  tab.click("Scale")
  for text in ["C D", "E F ?", "C D"] {
    tab.type("Melody", text)
    tab.click("Sakura")
  }

  tab.type("Melody", "G A")
  tab.click("Bring back C D")
  tab.visit("/?melody=B")
  expect listed_melodies(tab) == ["C D", "E F ?", "G A"]
}

// Back and Forward load the page afresh here. test/real_history.py tries pages that are kept alive.
test "your melodies stay listed through Back, Forward and reloads" {
  tab = open_tab("/")
  tab.visit("/?melody=C+D")
  type_and_replace(tab, "G F# Bb3 - E5", "Scale")
  tab.back()
  expect listed_melodies(tab) == ["G F# Bb3 - E5"]
  type_and_replace(tab, "A B", "Twinkle")
  for is_reload in [true, false, true] {
    if is_reload { tab.reload() } else { tab.forward() }
    expect listed_melodies(tab) == ["G F# Bb3 - E5", "A B"]
  }
}

test "your melodies outlast the tab's storage filling up" {
  tab = open_tab("/")
  type_and_replace(tab, "C D", "Scale")
  tab.set_storage_full(true)
  tab.click("Twinkle")
  wait(1s)
  tab.reload()
  expect listed_melodies(tab) == ["C D"]
}
