// The page's address holds the piece, so it can be bookmarked or sent to a friend. The address lags
// a little, and has only what's planted, so the tab's storage keeps the rest for a reload.
import browser
import icons { Icon }
import json { Json }
import router
import widgets/toasts
import ./angles
import ./band
import ./garden
import ./lineup
import ./melody
import ./phrases
import ./playback
import ./rhythms { Rhythm, Tempo }
import ./turning
import ./writing
import ./your_melodies

// The piece, as it's written in a link. One that was stored before there were phrases has none.
data Piece { tune: Text, angle: Text, arms: Text, tempo: Text, rhythm: Text, phrase: Text = "" }
Piece is Json

// All that had been made at one step of the tab's history.
data Visit { address: Text, piece: Piece, melody_text: Text }
Visit is Json

// An earlier version kept one visit for the whole tab, which had these fields among its own.
data OldVisit { address: Text, earlier_melodies: List<Text> }
OldVisit is Json

const old_visit_key = "visit"

live piece = Piece {
  tune: melody.typed(garden.flower.melody),
  angle: angles.typed(garden.flower.angle),
  arms: lineup.written(band.chosen),
  tempo: "{playback.tempo}",
  rhythm: playback.rhythm.name,
  phrase: band.phrase_length.word(),
}

live visit = Visit { address: router.url, piece: @piece, melody_text: writing.text }

var is_loaded = false

fn update_address() {
  Piece { tune, angle, arms, tempo, rhythm, phrase } = @piece
  router.replace(
    "?melody={tune}&angle={angle}&arms={arms}&tempo={tempo}&rhythm={rhythm}&phrase={phrase}"
  )
}

// Whatever is missing from the address keeps its first value.
fn piece_in_address() -> Piece {
  Piece {
    tune: router.query("melody") else @piece.tune,
    angle: router.query("angle") else @piece.angle,
    arms: router.query("arms") else @piece.arms,
    tempo: router.query("tempo") else @piece.tempo,
    rhythm: router.query("rhythm") else @piece.rhythm,
    phrase: router.query("phrase") else @piece.phrase,
  }
}

// A link may have been cut short or edited, so this skips whatever it can't read.
fn open(given: Piece) {
  writing.write(given.tune)
  band.seat_all(lineup.parse(given.arms))
  band.set_phrase_length(phrases.parse(given.phrase))
  if angles.parse(given.angle) is some(angle) { turning.turn_to(angle) }
  if Rhythm.from_name(given.rhythm) is some(rhythm) { playback.set_rhythm(rhythm) }
  if given.tempo.to_int() is some(number) and Tempo.of(number) is some(tempo) {
    playback.set_tempo(tempo)
  }
}

// Each step in the tab's history has its own visit, if the browser can tell the steps apart.
fn visit_key() -> Text {
  entry = if window.supports("navigation") { window.navigation.current_entry } else { none }
  "visit:{entry?.key else ""}"
}

// Whether this page came by a reload, Back or Forward. The address can't tell, since it may have
// changed while the page was loading.
fn is_return() -> Bool {
  window.supports("navigation")
    and window.navigation.activation?.navigation_type is some(:reload | :traverse)
}

fn last_visit() -> Visit? {
  json.try_decode<Visit>(try Storage.get(:session, visit_key()))
}

fn store_visit() {
  // If there's no room, the address is better than a stale visit.
  if not Storage.set(:session, visit_key(), json.encode(@visit)) {
    _ = Storage.set(:session, visit_key(), none)
  }
}

fn adopt_old_visit() {
  text = Storage.get(:session, old_visit_key) else return
  found = json.try_decode<OldVisit>(text) else return
  _ = Storage.set(:session, old_visit_key, none)
  your_melodies.add_first(found.earlier_melodies)
  if found.address == router.url { _ = Storage.set(:session, visit_key(), text) }
}

fn load() {
  adopt_old_visit()
  last = last_visit() else return open(piece_in_address())
  if last.address == router.url or is_return() {
    open(last.piece)
    writing.write(last.melody_text)
  } else {
    open(piece_in_address())
  }
}

task keep_piece {
  restart on @visit

  if not @is_loaded {
    @is_loaded = true
    load()
    store_visit()
    return
  }

  store_visit()
  update_address_soon()
}

// Back or Forward can show a page without loading it, and what's stored may then be another's.
task keep_piece_on_return {
  loop {
    await Window.wait_for(["pageshow", "popstate"])
    store_visit()
  }
}

// Browsers limit how often an address may change. This can't wait for the piece to settle, since a
// drift never does.
action update_address_soon() {
  skip if running

  await sleep(400ms)
  update_address()
}

fn copy_link() {
  update_address()
  if await Clipboard.write(window.location.href) {
    toasts.show("Copied a link to this flower.", kind: :success)
  } else {
    toasts.show("This browser wouldn't copy the link, but it's in the address bar.", kind: :warning)
  }
}

pub view ShareButton() {
  <button class="small" on.click={await copy_link()}><Icon name={icons.link}/>"Copy link"</button>
}
