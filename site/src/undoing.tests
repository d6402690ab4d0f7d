import test_tabs { BrowserTab, open_tab }
import ./handling { angle_field, paste_over, redo, undo }
import ./looking { planted }
import ./melody

with test_tabs

const fields: List<Text> = ["Melody", angle_field]

table Button | label: Str {
  scale      | "Scale"
  meadow     | "Meadow"
  piano_key  | "Add F4"
  rest       | "Add a rest"
  remove     | "Remove last"
  clear      | "Clear"
  bring_back | "Bring back G E G"
  nudge      | "+0.1"
}

table Key   | keys: Str {
  letter    | "d"
  new_line  | "enter"
  backspace | "backspace"
  to_start  | "ctrl+home"
}

table Entry  | text: Str {
  unreadable | "x"
  short      | "148"
  in_full    | "137.500°"
}

type Step = paste_over | press(Key) | click(Button) | enter_angle(Entry) | undo | redo
type Steps = List<Step> where 2 <= it.size <= 6

// The browser undoes typing wherever the focus is, so an undo is pressed wherever that was left.
fn take_step(tab: BrowserTab, step: Step) {
  match step {
    :paste_over => paste_over(tab, "G E G")
    :press(key) => tab.press_in("Melody", key.keys)
    :click(button) => if tab.is_visible(button.label) and tab.is_enabled(button.label) {
      tab.click(button.label)
    }
    :enter_angle(entry) => {
      tab.press_in(angle_field, "ctrl+a")
      tab.press("backspace")
      tab.paste(angle_field, entry.text)
      tab.press("enter")
    }
    :undo => tab.press(undo)
    :redo => tab.press(redo)
  }
}

test "after any edits, undo and redo give each field only a text that it has held" (steps: Steps) {
  set_time_limit(120s)
  tab = open_tab("/?arms=")
  var held = Set.of(fields.map(field => (field, tab.value(field))))
  first: List<Step> = [:paste_over]
  last: List<Step> = [:undo, :undo, :undo, :redo, :redo, :redo]
  for step in first + steps + last {
    take_step(tab, step)
    if step is :enter_angle(entry) {
      for on_the_way in ["", entry.text] { _ = held.add((angle_field, on_the_way)) }
    }

    for field in fields {
      shown = (field, tab.value(field))
      if step is :undo | :redo { expect held.has(shown) }
      _ = held.add(shown)
    }

    tune = melody.parse(tab.value("Melody")) catch _ { continue }
    expect melody.parse(planted(tab)) == tune
  }
}
