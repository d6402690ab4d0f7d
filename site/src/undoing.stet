// Checks the browser's undo and redo in a text field. It replays edits without looking at the text
// that's there, so it can make one that nobody wrote.
import browser

pub type Past { texts: Set<Text> }

pub fn Past.new() -> Past { Past { texts: Set() } }

// Call this at each of a field's input events. It allows any typing, but an undo or a redo only if
// that gives a text that the field has held.
pub fn Past.admit(edit self, input: EventHandle, before: Str, after: Str) -> Bool {
  _ = @texts.add(before)
  @texts.has(after) or not is_undo_or_redo(input)
}

fn is_undo_or_redo(input: EventHandle) -> Bool {
  event = browser.event_of(input)?.as<browser.InputEvent>() else return false
  event.input_type is "historyUndo" | "historyRedo"
}
