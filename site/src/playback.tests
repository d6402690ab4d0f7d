import test_tabs { open_tab, wait }
import ./listening { FakeSpeaker, are_spaced, heard, pitches, whole_arms }

with test_tabs, Speaker = FakeSpeaker {}

test "each arm sounds its own tune, on its own instrument" {
  tab = open_tab("/?arms={whole_arms}")
  tab.click("Scale")
  tab.type("Instrument for arm 12 of 34", "Koto")
  tab.click("Play")
  wait(5s)
  expect pitches(:harp)[..8] == [60, 62, 64, 65, 67, 69, 71, 60]
  expect pitches(:mandolin)[..8] == [65, 64, 62, 60, 71, 69, 67, 65]
  expect pitches(:guitar)[..3] == [62, 62, 62]
  expect pitches(:koto)[..3] == [67, 65, 64] and pitches(:bass) == []

  // The first seed is to the right of the center, and the second is to the left.
  expect heard(:harp)[0].pan > 0.0 and heard(:guitar)[0].pan < 0.0
}

test "a rest is silent, and takes its time" {
  tab = open_tab("/?arms={whole_arms}")
  tab.type("Melody", "C D -")
  tab.type("Tempo", "150")
  tab.click("Play")
  wait(1s)
  expect pitches(:harp)[..3] == [60, 62, 60] and are_spaced(heard(:harp)[..2], 0.4)
}

test "a new angle or a new melody is heard without stopping" {
  tab = open_tab("/?arms={whole_arms}")
  tab.click("Scale")
  tab.click("Play")
  wait(600ms)

  // The harp moves to a family of 7, where each seed of its arm has the first of 7 notes.
  tab.click("Lucas")
  wait(600ms)
  tab.click("Meadow")
  wait(300ms)
  expect pitches(:harp) == [60, 62, 64, 60, 60, 64]
}

test "the music goes on in a hidden tab" {
  tab = open_tab("/?arms={whole_arms}")
  tab.click("Scale")
  tab.click("Play")
  tab.hide()
  wait(600ms)
  expect pitches(:harp) == [60, 62, 64]
}

test "a piano key sounds its note" {
  open_tab("/").click("Add F♯4")
  expect pitches(:guitar) == [66]
}

test "the page says so if it can't make sound" with Speaker = FakeSpeaker { is_working: false } {
  tab = open_tab("/")
  tab.click("Play")
  expect tab.is_visible("This browser won't make sound, so the playheads will run silently.")
}
