// The ensemble that's on the page.
import widgets/toasts
import ./arms { Arm }
import ./ensemble { Ensemble, Seat }
import ./garden
import ./paths { Path }
import ./phrases { PhraseLength }
import ./seeds { Seed }
import ./strings { Instrument }

pub var chosen = first_ensemble()
pub live parts = @chosen.parts(garden.flower.families)
pub var phrase_length = PhraseLength.full

fn first_ensemble() -> Ensemble {
  var quartet = Ensemble()
  _ = quartet.add(Arm { family: 8, first: 0 }, path: :round)
  _ = quartet.add(Arm { family: 13, first: 3 }, path: :round)
  _ = quartet.add(Arm { family: 21, first: 1 })
  _ = quartet.add(Arm { family: 34, first: 11 })
  quartet
}

pub fn seat_on(arm: Arm) -> Seat? { @parts.first_where(part => part.arm == arm)?.seat }

// Regrouping can leave several players on one arm, and switching it off silences them all.
pub fn toggle(arm: Arm) {
  seats = @parts.filter(part => part.arm == arm).map(part => part.seat)
  for seat in seats { @chosen.remove(seat) }
  if seats.is_empty() and not @chosen.add(arm) {
    toasts.show("All {Seat.all.size} players are busy. Remove one to make room.")
  }
}

pub fn seat_all(take players: Ensemble) { @chosen = players }

pub fn remove(seat: Seat) { @chosen.remove(seat) }

pub fn hand(seat: Seat, instrument: Instrument) { @chosen.hand(seat, instrument) }

pub fn set_path(seat: Seat, path: Path) {
  // A path never changes a seed's note.
  claim every seed: Seed { garden.flower.note(seed) == (old garden.flower).note(seed) }

  @chosen.set_path(seat, path)
}

pub fn set_phrase_length(length: PhraseLength) {
  claim @phrase_length == length

  // The phrase length never changes a seed's note.
  claim every seed: Seed { garden.flower.note(seed) == (old garden.flower).note(seed) }

  @phrase_length = length
}
