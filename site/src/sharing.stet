// The page's address holds the whole piece, so it outlasts a reload and can be sent to a friend.
import browser
import icons { Icon }
import router
import widgets/toasts
import ./angles
import ./band
import ./garden
import ./lineup
import ./melody
import ./playback
import ./rhythms { Rhythm, Tempo }
import ./turning

live tune = melody.typed(garden.flower.melody)
live angle = angles.typed(garden.flower.angle)
live arms = lineup.written(band.chosen)

var is_loaded = false

fn update_address() {
  router.replace(
    "?melody={@tune}&angle={@angle}&arms={@arms}&tempo={playback.tempo}&rhythm={playback.rhythm.name}"
  )
}

// Whatever is missing from the address, or can't be read, keeps its first value.
fn load_address() {
  if router.query("melody") is some(text) { garden.write_melody(text) }
  if router.query("arms") is some(text) { band.seat_all(lineup.parse(text)) }
  if angles.parse(setting("angle")) is some(wanted) { turning.turn_to(wanted) }
  if Rhythm.from_name(setting("rhythm")) is some(rhythm) { playback.set_rhythm(rhythm) }
  if setting("tempo").to_int() is some(number) and Tempo.of(number) is some(tempo) {
    playback.set_tempo(tempo)
  }
}

fn setting(name: Str) -> Text { router.query(name) else "" }

task keep_address {
  restart on @tune, @angle, @arms, playback.tempo, playback.rhythm

  if not @is_loaded {
    @is_loaded = true
    load_address()
    return
  }

  update_address_soon()
}

// Browsers limit how often an address may change. This can't wait for the piece to settle, since a
// drift never does.
action update_address_soon() {
  skip if running

  await sleep(400ms)
  update_address()
}

fn copy_link() {
  update_address()
  if await Clipboard.write(window.location.href) {
    toasts.show("Copied a link to this flower.", kind: :success)
  } else {
    toasts.show("This browser wouldn't copy the link, but it's in the address bar.", kind: :warning)
  }
}

pub view ShareButton() {
  <button class="small" on.click={await copy_link()}><Icon name={icons.link}/>"Copy link"</button>
}
