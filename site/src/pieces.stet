// The piece is all that a link holds: the planted melody, the angle, the players and how they play.
import json { Json }
import ./angles
import ./band
import ./garden
import ./lineup
import ./melody
import ./phrases
import ./playback
import ./rhythms { Rhythm, Tempo }
import ./turning
import ./writing

// Each field is as it's written in a link.
pub data Piece { tune: Text, angle: Text, arms: Text, tempo: Text, rhythm: Text, phrase: Text }
Piece is Json

// The piece that the page has now.
pub live present = Piece {
  tune: melody.typed(garden.flower.melody),
  angle: angles.typed(garden.flower.angle),
  arms: lineup.written(band.chosen),
  tempo: "{playback.tempo}",
  rhythm: playback.rhythm.name,
  phrase: band.phrase_length.word(),
}

// A link may have been cut short or edited, so this skips whatever it can't read.
pub fn open(given: Piece) {
  writing.write(given.tune)
  band.seat_all(lineup.parse(given.arms))
  band.set_phrase_length(phrases.parse(given.phrase))
  if angles.parse(given.angle) is some(angle) { turning.turn_to(angle) }
  if Rhythm.from_name(given.rhythm) is some(rhythm) { playback.set_rhythm(rhythm) }
  if given.tempo.to_int() is some(number) and Tempo.of(number) is some(tempo) {
    playback.set_tempo(tempo)
  }
}
