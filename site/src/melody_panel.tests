import test_tabs { css, open_tab }
import ./handling { paste_over }
import ./looking { drawn_seeds, planted }

with test_tabs

test "a typed melody is planted at once" {
  tab = open_tab("/")
  tab.type("Melody", "c f# bb3")
  expect planted(tab) == "C F♯ B♭3"
  expect drawn_seeds(tab).count(seed => seed.note == "C4") == 134
  expect drawn_seeds(tab).count(seed => seed.note == "B♭3") == 133
}

test "a mistake is explained, and the last good melody stays until it's mended" {
  tab = open_tab("/")
  tab.type("Melody", "C D H")
  expect tab.has_text(css("#melody-advice"), "“H” isn't a note.")
  expect tab.value("Melody") == "C D H" and planted(tab) == "C D"
  tab.click("Remove last")
  expect not tab.has_text(css("#melody-advice"), "isn't a note.")
}

test "a melody can be played in on the keys" {
  tab = open_tab("/")
  tab.click("Clear")
  expect tab.has_text(css("#melody-advice"), "Type at least one note")
  expect tab.is_disabled("Remove last")
  for key in ["Add G3", "Add E♭4", "Add a rest", "Add D4", "Remove last", "Add C5"] {
    tab.click(key)
  }

  expect tab.value("Melody") == "G3 Eb - C5" and planted(tab) == "G3 E♭ – C5"
}

test "the keys stop when the melody is full" {
  tab = open_tab("/")
  tab.click("Clear")
  tab.paste("Melody", "C ".repeat(31))
  tab.click("Add D4")
  expect tab.is_disabled("Add D4") and tab.is_disabled("Add a rest")
}

test "a melody that's one note too long is planted once that note is removed" {
  tab = open_tab("/")
  paste_over(tab, List.filled(33, "C").join(" "))
  expect tab.has_text(css("#melody-advice"), "That's 33 notes, and there's room for 32.")
  expect planted(tab) == "A3 C D E G A G E – D C"
  tab.click("Remove last")
  expect planted(tab) == List.filled(32, "C").join(" ")
  expect tab.count(css(".keyboard button")) == 18 and tab.count(css(".keyboard [disabled]")) == 18
}

test "a preset replaces the melody, even one with a mistake" {
  tab = open_tab("/")
  tab.type("Melody", "?")
  tab.click("Scale")
  expect tab.value("Melody") == "C D E F G A B" and planted(tab) == "C D E F G A B"
  expect tab.attribute("Melody", "aria-invalid") == "false"
}

test "removing the last note leaves the bars and lines as they were typed" {
  tab = open_tab("/")
  tab.click("Clear")
  tab.paste("Melody", "C, D | E F\nG A | B")
  tab.click("Remove last")
  expect tab.value("Melody") == "C, D | E F\nG A |"
}
