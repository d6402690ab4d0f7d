// The address lags a little, and has only what's planted, so the tab's storage keeps the rest for a
// reload.
import browser
import json { Json }
import router
import ./links
import ./pieces { Piece }
import ./writing
import ./your_melodies

// All that had been made at one step of the tab's history.
data Visit { address: Text, piece: Piece, melody_text: Text }
Visit is Json

// An earlier version kept one visit for the whole tab, which had these fields among its own.
data OldVisit { address: Text, earlier_melodies: List<Text> }
OldVisit is Json

const old_visit_key = "visit"

live visit = Visit { address: router.url, piece: pieces.present, melody_text: writing.text }

var is_loaded = false

// Each step in the tab's history has its own visit, if the browser can tell the steps apart.
fn visit_key() -> Text {
  entry = if window.supports("navigation") { window.navigation.current_entry } else { none }
  "visit:{entry?.key else ""}"
}

// Whether this page came by a reload, Back or Forward. The address can't tell, since it may have
// changed while the page was loading.
fn is_return() -> Bool {
  window.supports("navigation")
    and window.navigation.activation?.navigation_type is some(:reload | :traverse)
}

fn last_visit() -> Visit? {
  json.try_decode<Visit>(try Storage.get(:session, visit_key()))
}

fn store_visit() {
  // If there's no room, the address is better than a stale visit.
  if not Storage.set(:session, visit_key(), json.encode(@visit)) {
    _ = Storage.set(:session, visit_key(), none)
  }
}

fn adopt_old_visit() {
  text = Storage.get(:session, old_visit_key) else return
  found = json.try_decode<OldVisit>(text) else return
  _ = Storage.set(:session, old_visit_key, none)
  your_melodies.add_first(found.earlier_melodies)
  if found.address == router.url { _ = Storage.set(:session, visit_key(), text) }
}

fn load() {
  adopt_old_visit()
  last = last_visit() else return pieces.open(links.piece_in_address(pieces.present))
  if last.address == router.url or is_return() {
    pieces.open(last.piece)
    writing.write(last.melody_text)
  } else {
    pieces.open(links.piece_in_address(pieces.present))
  }
}

task keep_piece {
  restart on @visit

  if not @is_loaded {
    @is_loaded = true
    load()
    store_visit()
    return
  }

  store_visit()
  links.update_address_soon()
}

// Back or Forward can show a page without loading it, and what's stored may then be another's.
task keep_piece_on_return {
  loop {
    await Window.wait_for(["pageshow", "popstate"])
    store_visit()
  }
}
