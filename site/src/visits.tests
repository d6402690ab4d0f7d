import test_tabs { BrowserTab, css, open_tab, wait }
import ./handling { angle_field }
import ./listening { FakeSpeaker }
import ./looking { planted }
import ./speaker { Speaker }
import ./rhythms { Tempo }

with test_tabs

test "a reload keeps the piece, even one with no arms" {
  tab = open_tab("/?arms=sky.harp.1.8")
  tab.click("Remove arm 1 of 8")
  tab.click("+0.1")
  wait(1s)
  tab.reload()
  expect tab.count(css(".part")) == 0 and tab.value(angle_field) == "137.608°"
}

test "a reload during a drift keeps the piece" {
  tab = open_tab("/")
  tab.click("Let it drift")
  tab.click("Scale")
  wait(2s)
  tab.reload()
  expect tab.value("Melody") == "C D E F G A B"

  // The angle had reached 137.548°, and the address may be a few steps behind.
  expect tab.value(angle_field).starts_with("137.54")
}

test "a reload keeps a melody that still has a mistake in it" {
  tab = open_tab("/")
  tab.type("Melody", "C H D E F G A B")
  wait(1s)
  tab.reload()
  expect tab.value("Melody") == "C H D E F G A B"
  expect tab.texts(css(".melody .notes li")) == ["C"]
}

test "a reload keeps an empty field and the melody that's still planted, and sets nothing aside" {
  tab = open_tab("/")
  tab.click("Clear")
  tab.reload()
  expect tab.value("Melody") == "" and planted(tab) == "A3 C D E G A G E – D C"
  expect tab.has_text(css("#melody-advice"), "Type at least one note, such as C.")
  expect tab.count(css(".earlier")) == 0
}

test "a reload keeps the arms as they were chosen, so turning back still restores them" {
  tab = open_tab("/?melody=C+D+E&arms=sky.harp.1.8.round_mint.koto.2.21.stretch&phrase=6")
  tab.click("Lucas")
  tab.reload()
  expect tab.texts(css(".part h3")) == ["arm 1 of 7", "arm 2 of 18"]
  expect tab.texts(css(".route")) == ["Seeds 8, 15, 22", "Seeds 20, 38, 56 … 110"]
  tab.click("Golden")
  expect tab.texts(css(".part h3")) == ["arm 1 of 8", "arm 2 of 21"]
  expect tab.texts(css(".route")) == ["Seeds 9, 17, 25", "Seeds 44, 65, 86 … 149"]
}

test "a reload after Back keeps the text that was left there" {
  tab = open_tab("/")
  tab.type("Melody", "")
  tab.paste("Melody", "C D | E H G A")
  wait(each(0s, 1s))
  tab.visit("/?melody=C+D")
  tab.back()
  tab.reload()
  expect tab.value("Melody") == "C D | E H G A" and planted(tab) == "A3 C D E G A G E – D C"
  expect tab.has_text(css("#melody-advice"), "“H” isn't a note.")
  tab.forward()
  tab.reload()
  expect tab.value("Melody") == "C D"
}

test "two pages with one address each keep their own text" {
  tab = open_tab("/")
  var addresses = List<Text>()
  for text in ["H", "X"] {
    tab.visit("/?melody=C")
    tab.type("Melody", text)
    wait(1s)
    addresses.push(tab.address())
  }

  expect addresses[0] == addresses[1]
  tab.back()
  tab.reload()
  expect tab.value("Melody") == "H"
  tab.forward()
  expect tab.value("Melody") == "X"
}

type Step =
  | write(Text)
  | add_note
  | clear
  | nudge
  | choose_arm
  | set_tempo(Tempo)
  | free
  | shorten
  | linger

type Steps = List<Step> where it.size <= 6

fn take_step(tab: BrowserTab, step: Step) {
  match step {
    :write(text) => tab.paste("Melody", text)
    :add_note => if tab.is_enabled("Add F♯4") { tab.click("Add F♯4") }
    :clear => if tab.is_enabled("Clear") { tab.click("Clear") }
    :nudge => tab.click("−0.1")
    :choose_arm => tab.click(css(".arms button:first-child"))
    :set_tempo(tempo) => tab.type("Tempo", "{tempo}")
    :free => tab.click("As it grew")
    :shorten => tab.click("Phrases of 4")
    :linger => wait(300ms)
  }
}

// The screen's first line is the address, which may lag behind.
fn all_but_address(tab: BrowserTab) -> List<Text> {
  tab.screen().lines()[1..].map(line => "{line}")
}

test "whatever has been made, a reload shows the same page" (steps: Steps)
    with Speaker = FakeSpeaker {} {
  set_time_limit(5m)
  tab = open_tab("/?melody=D+E&arms=")
  for step in steps { take_step(tab, step) }
  before = all_but_address(tab)
  tab.reload()
  expect all_but_address(tab) == before
}
