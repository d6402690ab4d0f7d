// "Your melodies" are someone's own melodies that a button has replaced, as they were typed.
//
// All the pages in the tab's history have the one list, in the tab's storage. Back can bring a page
// to life that missed what the others added, so a page only ever adds to it.
import json
import ./melody { Preset }

const storage_key = "melodies"

pub var listed = List<Text>()

// Lists a text that's about to be replaced, if it's someone's own.
pub fn set_aside(text: Str) {
  is_own = not text.is_blank() and Preset.all.all(preset => preset.notes != text)
  if is_own { add(text) }
}

// Lists melodies that are older than any that are here.
pub fn add_first(older: [Text]) {
  claim every text in older { @listed.has(text) }
  claim every text in old @listed { @listed.has(text) }

  newer = replace(edit @listed, [])
  add_all(older)
  add_all(newer)
}

fn add(take text: Text) {
  if not @listed.has(text) { @listed.push(text) }
}

fn add_all(texts: [Text]) {
  claim every text in texts { @listed.has(text) }
  claim every text in old @listed { @listed.has(text) }

  for text in texts { add(text) }
}

task keep_stored {
  restart on @listed

  loop {
    merge_with_stored()
    await Window.wait_for(["pageshow"])
  }
}

// Lists the melodies that are stored, and stores the ones that are listed.
fn merge_with_stored() {
  // Nothing that was stored or listed is left out of what's stored.
  claim before store(texts) {
    last stored returned earlier and every text in earlier { texts.has(text) }
  }

  claim before store(texts) {
    every text in old @listed { texts.has(text) }
  }

  add_all(stored())
  store(@listed)
}

fn stored() -> List<Text> {
  text = Storage.get(:session, storage_key) else return []
  json.try_decode<List<Text>>(text) else []
}

// If there's no room, what was stored before stays.
fn store(texts: List<Text>) { _ = Storage.set(:session, storage_key, json.encode(texts)) }
