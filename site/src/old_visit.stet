// An earlier version stored one visit for the whole tab, with "Your melodies" in it. A tab that has
// been open since then may still have it. No other file knows of its form.
import json { Json }
import router
import ./pieces { Piece }
import ./visits { Visit }
import ./your_melodies

const storage_key = "visit"

data OldVisit { address: Text, piece: OldPiece, melody_text: Text, earlier_melodies: List<Text> }
OldVisit is Json

// One that was stored before there were phrases has no length.
data OldPiece {
  tune: Text,
  angle: Text,
  arms: Text,
  tempo: Text,
  rhythm: Text,
  phrase: Text = "full",
}

OldPiece is Json

// Moves it into today's forms. Its melodies go to any page, but the rest only to one at its
// address.
pub fn adopt() {
  text = Storage.get(:session, storage_key) else return
  found = json.try_decode<OldVisit>(text) else return
  _ = Storage.set(:session, storage_key, none)
  your_melodies.add_first(found.earlier_melodies)
  if found.address == router.url { visits.store(found.as_visit()) }
}

fn OldVisit.as_visit(self) -> Visit {
  OldPiece { tune, angle, arms, tempo, rhythm, phrase } = @piece
  piece = Piece { tune, angle, arms, tempo, rhythm, phrase }
  Visit { address: @address, piece, melody_text: @melody_text }
}
