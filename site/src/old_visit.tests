import test_tabs { open_tab, wait }
import ./handling { type_and_replace }
import ./looking { listed_melodies, phrase_choice }

with test_tabs

test "a visit that was stored before there were phrases still opens" {
  tab = open_tab("/?phrase=4")
  wait(1s)
  stored = `{"tune":"C D","angle":"137.508","arms":"sky.harp.1.8","tempo":"72","rhythm":"free"}`
  rest = `"melody_text":"C D H","earlier_melodies":[]`
  tab.store(:session, "visit", "\{\"address\":\"{tab.address()}\",\"piece\":{stored},{rest}}")
  tab.reload()
  expect tab.value("Melody") == "C D H" and tab.value("Tempo") == "72"
  expect phrase_choice(tab) == ["Full"]
}

test "the one visit that a tab used to have gives its melodies to any link, and its piece to none" {
  tab = open_tab("/")
  stored = `{"tune":"C D","angle":"137.508","arms":"","tempo":"72","rhythm":"free"}`
  rest = `"melody_text":"C D H","earlier_melodies":["G A","B"]`
  tab.store(:session, "visit", "\{\"address\":\"/\",\"piece\":{stored},{rest}}")
  tab.visit("/?melody=E")
  expect tab.value("Melody") == "E" and listed_melodies(tab) == ["G A", "B"]
  type_and_replace(tab, "F", "Scale")
  tab.reload()
  expect listed_melodies(tab) == ["G A", "B", "F"]
}

test "the melodies in that visit are listed before any that were stored since" {
  tab = open_tab("/")
  for text in ["F", "B"] { type_and_replace(tab, text, "Scale") }
  stored = `{"tune":"C D","angle":"137.508","arms":"","tempo":"72","rhythm":"free","phrase":"6"}`
  rest = `"melody_text":"C D H","earlier_melodies":["G A","B"]`
  wait(1s)
  tab.store(:session, "visit", "\{\"address\":\"{tab.address()}\",\"piece\":{stored},{rest}}")
  for _ in 0..2 {
    tab.reload()
    expect listed_melodies(tab) == ["G A", "B", "F"] and phrase_choice(tab) == ["6"]
  }
}
