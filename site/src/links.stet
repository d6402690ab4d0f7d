// The page's address holds the piece, so it can be bookmarked or sent to a friend.
import router
import ./pieces { Piece }
import ./visits

var last_followed = visits.present

// Whatever is missing from the address is taken from `defaults`.
pub fn piece_in_address(defaults: Piece) -> Piece {
  Piece {
    tune: router.query("melody") else defaults.tune,
    angle: router.query("angle") else defaults.angle,
    arms: router.query("arms") else defaults.arms,
    tempo: router.query("tempo") else defaults.tempo,
    rhythm: router.query("rhythm") else defaults.rhythm,
    phrase: router.query("phrase") else defaults.phrase,
  }
}

pub fn update_address() {
  Piece { tune, angle, arms, tempo, rhythm, phrase } = pieces.present
  router.replace(
    "?melody={tune}&angle={angle}&arms={arms}&tempo={tempo}&rhythm={rhythm}&phrase={phrase}"
  )
}

// The address is left as it was opened until something differs from a fresh page.
task follow_changes {
  restart on visits.present

  if visits.present == @last_followed { return }
  @last_followed = visits.present
  update_address_soon()
}

// Browsers limit how often an address may change. This can't wait for the piece to settle, since a
// drift never does.
action update_address_soon() {
  skip if running

  await sleep(400ms)
  update_address()
}
