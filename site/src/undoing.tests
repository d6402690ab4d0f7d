import test_tabs { BrowserTab, css, open_tab }
import ./handling { angle_field, paste_over }
import ./looking { planted }
import ./melody

with test_tabs

const meadow = "A3 C D E G A G E - D C"
const undo = "ctrl+z"
const redo = "ctrl+shift+z"

test "undo takes back a paste, and redo restores it" {
  set_time_limit(120s)
  tab = open_tab("/")
  paste_over(tab, "G E G")
  tab.press(undo)
  expect tab.value("Melody") == meadow and planted(tab) == "A3 C D E G A G E – D C"
  tab.press(redo)
  expect tab.value("Melody") == "G E G" and planted(tab) == "G E G"
}

test "once a button has changed the melody, undo and redo do nothing" {
  set_time_limit(120s)
  (button, text) = each(
    ("Scale", "C D E F G A B"),
    ("Add F4", "G E G F"),
    ("Add a rest", "G E G -"),
    ("Remove last", "G E"),
    ("Clear", ""),
  )
  tab = open_tab("/")
  paste_over(tab, "G E G")
  tab.click(button)
  tab.click("Melody")
  for key in [undo, undo, undo, redo, redo] {
    tab.press(key)
    expect tab.value("Melody") == text
    expect planted(tab) == if text == "" { "G E G" } else { text.replace("-", "–") }
  }
}

test "the same goes for a melody that was deleted and typed key by key" {
  set_time_limit(120s)
  tab = open_tab("/")
  tab.press_in("Melody", "ctrl+a")
  for key in ["backspace", "g", "space", "e", "space", "g"] { tab.press(key) }
  expect tab.value("Melody") == "g e g"
  tab.click("Scale")
  for key in List.filled(6, undo) + List.filled(6, redo) {
    tab.press_in("Melody", key)
    expect tab.value("Melody") == "C D E F G A B"
  }
}

test "typing after a button can be undone as far as the button, and redone" {
  set_time_limit(120s)
  tab = open_tab("/")
  paste_over(tab, "G E G")
  tab.click("Scale")
  paste_over(tab, "A B")
  for _ in 0..2 { tab.press(undo) }
  expect tab.value("Melody") == "C D E F G A B"
  for _ in 0..2 { tab.press(redo) }
  expect tab.value("Melody") == "A B" and tab.is_focused("Melody")
}

test "a button that doesn't change the melody leaves its typing to be undone" {
  set_time_limit(120s)
  tab = open_tab("/")
  paste_over(tab, "C D E F G A B")
  tab.click("Scale")
  tab.click("Lucas")
  tab.press_in("Melody", undo)
  expect tab.value("Melody") == meadow
}

test "redoing a paste over a line break doesn't empty the field" {
  set_time_limit(120s)
  tab = open_tab("/")
  paste_over(tab, "G E G")
  tab.press("enter")
  for _ in 0..3 { paste_over(tab, "G E G") }
  for key in [undo, undo, undo, redo, redo, redo] {
    tab.press(key)
    expect tab.value("Melody") is "G E G" | "G E G\n"
  }
}

test "undo doesn't garble an angle that the page has put back" {
  set_time_limit(120s)
  tab = open_tab("/")
  for key in ["ctrl+a", "backspace", "enter", undo] { tab.press_in(angle_field, key) }
  expect tab.value(angle_field) == "137.508°"
}

test "typing an angle can be undone and redone, and turns nothing until it's entered" {
  tab = open_tab("/")
  tab.press_in(angle_field, "ctrl+a")
  tab.paste(angle_field, "144")
  tab.press(undo)
  expect tab.value(angle_field) == "137.508°"
  tab.press(redo)
  expect tab.value(angle_field) == "144" and tab.count(css(".family")) == 5
  tab.press("enter")
  expect tab.value(angle_field) == "144.000°" and tab.texts(css(".family")) == ["5"]
}

const fields: List<Text> = ["Melody", angle_field]

table Button | label: Str {
  scale      | "Scale"
  meadow     | "Meadow"
  piano_key  | "Add F4"
  rest       | "Add a rest"
  remove     | "Remove last"
  clear      | "Clear"
  bring_back | "Bring back G E G"
  nudge      | "+0.1"
}

table Key   | keys: Str {
  letter    | "d"
  new_line  | "enter"
  backspace | "backspace"
  to_start  | "ctrl+home"
}

table Entry  | text: Str {
  unreadable | "x"
  short      | "148"
  in_full    | "137.500°"
}

type Step = paste_over | press(Key) | click(Button) | enter_angle(Entry) | undo | redo
type Steps = List<Step> where 2 <= it.size <= 6

// The browser undoes typing wherever the focus is, so an undo is pressed wherever that was left.
fn take_step(tab: BrowserTab, step: Step) {
  match step {
    :paste_over => paste_over(tab, "G E G")
    :press(key) => tab.press_in("Melody", key.keys)
    :click(button) => if tab.is_visible(button.label) and tab.is_enabled(button.label) {
      tab.click(button.label)
    }
    :enter_angle(entry) => {
      tab.press_in(angle_field, "ctrl+a")
      tab.press("backspace")
      tab.paste(angle_field, entry.text)
      tab.press("enter")
    }
    :undo => tab.press(undo)
    :redo => tab.press(redo)
  }
}

test "after any edits, undo and redo give each field only a text that it has held" (steps: Steps) {
  set_time_limit(120s)
  tab = open_tab("/?arms=")
  var held = Set.of(fields.map(field => (field, tab.value(field))))
  first: List<Step> = [:paste_over]
  last: List<Step> = [:undo, :undo, :undo, :redo, :redo, :redo]
  for step in first + steps + last {
    take_step(tab, step)
    if step is :enter_angle(entry) {
      for on_the_way in ["", entry.text] { _ = held.add((angle_field, on_the_way)) }
    }

    for field in fields {
      shown = (field, tab.value(field))
      if step is :undo | :redo { expect held.has(shown) }
      _ = held.add(shown)
    }

    tune = melody.parse(tab.value("Melody")) catch _ { continue }
    expect melody.parse(planted(tab)) == tune
  }
}
