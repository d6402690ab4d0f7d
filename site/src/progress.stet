// The places of the page's players. This is kept out of playback.stet, so that they can be moved
// only by the functions here.
import ./band
import ./ensemble { Part }
import ./garden
import ./performance { Performance, Pluck }
import ./rhythms { Rhythm }

pub var so_far = Performance()
pub live seats_with_places = @so_far.seats_with_places()

pub fn rewind() { @so_far = Performance() }

pub fn advance(rhythm: Rhythm) -> List<Pluck> {
  // A tick leaves each player on the seed that they plucked, or else where they were, unless
  // they have nothing to play.
  claim every pluck in result { @so_far.last_seed(pluck.part) == pluck.seed }
  claim every part: Part {
    has_played = any pluck in result { pluck.part.seat == part.seat }
    is_stranded = any other in band.chosen.parts(garden.flower.families) {
      other.seat == part.seat and other.path.span(garden.flower, other.arm) is none
    }

    has_played or is_stranded or @so_far.last_seed(part) == (old @so_far).last_seed(part)
  }

  @so_far.advance(garden.flower, present_parts(), rhythm, band.phrase_length)
}

pub fn forget_lost_places() {
  // Everyone who's still on the same arm and path keeps their place.
  claim every part in band.chosen.parts(garden.flower.families) {
    @so_far.last_seed(part) == (old @so_far).last_seed(part)
  }

  @so_far.forget_all_but(present_parts())
}

// This is band.parts, worked out again because a proof can't see into a live value.
fn present_parts() -> List<Part> { band.chosen.parts(garden.flower.families) }
