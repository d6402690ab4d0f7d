// A visit is all that has been made at one step of the tab's history. The address lags a little,
// and has only what's planted, so the tab's storage keeps the visit for a reload, Back or Forward.
import browser
import json { Json }
import router
import ./pieces { Piece }
import ./writing

pub data Visit { address: Text, piece: Piece, melody_text: Text }
Visit is Json

pub live present = Visit { address: router.url, piece: pieces.present, melody_text: writing.text }

var is_keeping = false

// Each step in the tab's history has its own visit, if the browser can tell the steps apart.
fn storage_key() -> Text {
  entry = if window.supports("navigation") { window.navigation.current_entry } else { none }
  "visit:{entry?.key else ""}"
}

pub fn stored() -> Visit? {
  json.try_decode<Visit>(try Storage.get(:session, storage_key()))
}

pub fn store(visit: Visit) {
  // If there's no room, the address is better than a stale visit.
  if not Storage.set(:session, storage_key(), json.encode(visit)) {
    _ = Storage.set(:session, storage_key(), none)
  }
}

// Until the page has opened, storing its visit would overwrite the one that it's to open.
pub fn start_keeping() { @is_keeping = true }

task keep_each_change {
  run while @is_keeping
  restart on @present

  store(@present)
}

// Back or Forward can show a page without loading it, and what's stored may then be another's.
task keep_on_return {
  run while @is_keeping

  loop {
    await Window.wait_for(["pageshow", "popstate"])
    store(@present)
  }
}
