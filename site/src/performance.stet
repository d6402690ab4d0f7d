// Where each player has got to, and what they pluck on each tick.
import ./ensemble { Part, Seat }
import ./notes { Note }
import ./paths
import ./phrases { PhraseLength }
import ./rhythms { Rhythm }
import ./seeds { Seed }
import ./sunflower { Sunflower }

pub data Pluck { part: Part, seed: Seed, note: Note }

// A player's place is the seed that they last plucked, with the part that was theirs then.
type Place { part: Part, seed: Seed }
  claim @part.path is :round or @part.arm.has(@seed)

// Whether a player keeps their place now that they have this part. On the whole arm it waits for
// them, in case they're regrouped back again before their next note.
fn Place.is_kept_by(self, part: Part) -> Bool {
  part.has_arm_and_path_of(@part) or (part.path is :whole and @part.path is :whole)
}

pub type Performance { tick: Int = 0, places: Map<Seat, Place> = Map() }

pub fn Performance.new() -> Performance {
  claim every part: Part { result.last_seed(part) is none }

  Performance {}
}

// The seed that a part last played, or none if it's to start afresh.
pub spec fn Performance.last_seed(self, part: Part) -> Seed? {
  last = try @places.get(part.seat)
  if last.part.arm == part.arm and last.part.path == part.path { last.seed } else { none }
}

pub fn Performance.seats_with_places(self) -> List<Seat> { @places.keys() }

// The seed that a part is to play next, by the rule for its path.
pub spec fn Performance.next_seed(
  self,
  flower: Sunflower,
  part: Part,
  length: PhraseLength,
) -> Int? {
  // This passes on what Path.next_seed claims of that seed, such as that it's in the phrase.
  claim result == part.path.next_seed(flower, part.arm, @last_seed(part), length)

  paths.next_by_rule(flower, part.path, part.arm, @last_seed(part), length)
}

// Whoever next takes an empty seat starts afresh, even on the same arm. So does a player who
// changes paths, even if they change back before their next note.
pub fn Performance.forget_all_but(edit self, parts: [Part]) {
  claim every seat: Seat {
    before = (old @places).get(seat)
    is_kept = before is some(last) and any part in parts {
      part.seat == seat
        and part.path == last.part.path
        and (part.path is :whole or part.arm == last.part.arm)
    }

    @places.get(seat) == if is_kept { before } else { none }
  }

  claim @tick == old @tick

  @places.retain((seat, last) => parts.any(part => part.seat == seat and last.is_kept_by(part)))
}

// Moves one player on to their next seed. If there's none, they lose their place.
fn Performance.move_on(edit self, flower: Sunflower, part: Part, length: PhraseLength) -> Seed? {
  claim result == (old self).next_seed(flower, part, length)
  claim if result is some(seed) { part.path is :round or part.arm.has(seed) }
  claim (result is none) == (part.path.span(flower, part.arm) is none)
  claim @last_seed(part) == result
  claim every seat: Seat {
    seat == part.seat or @places.get(seat) == (old @places).get(seat)
  }

  before: Seed? = match @places.get(part.seat) {
    some(last) if part.has_arm_and_path_of(last.part) => last.seed
    else => none
  }

  next = part.path.next_seed(flower, part.arm, before, length)
  match next {
    some(seed) => @places[part.seat] = Place { part, seed }
    none => _ = @places.swap_remove(part.seat)
  }

  next
}

// A part plucks whenever it's due, unless its path gives it nothing to play.
spec fn has_pluck(flower: Sunflower, part: Part, rhythm: Rhythm, tick: Int) -> Bool {
  rhythm.is_due(part.arm, tick) and part.path.span(flower, part.arm) is not none
}

// Plays one tick, and returns what's plucked on it.
pub fn Performance.advance(
  edit self,
  flower: Sunflower,
  parts: [Part],
  rhythm: Rhythm,
  length: PhraseLength,
) -> List<Pluck> {
  proved require ensemble.have_own_seats(parts)

  // Nothing sounds but the note that's planted in a seed, and only going round leaves a chosen arm.
  claim every pluck in result {
    parts.has(pluck.part)
      and (pluck.part.path is :round or pluck.part.arm.has(pluck.seed))
      and pluck.note == flower.note(pluck.seed)
  }

  // Who plucks, and on which tick, has nothing to do with the phrase length.
  claim result.map(pluck => pluck.part)
    == parts.filter(part => has_pluck(flower, part, rhythm, old @tick))
  claim @tick == old @tick + 1

  // Each pluck is of its part's next seed, and the pluck after it will go on from there.
  claim every pluck in result {
    pluck.seed == (old self).next_seed(flower, pluck.part, length)
      and @last_seed(pluck.part) == pluck.seed
  }

  // A player who's due and has nothing to play will start afresh.
  claim every part in parts {
    if rhythm.is_due(part.arm, old @tick) and part.path.span(flower, part.arm) is none {
      @last_seed(part) is none
    }
  }

  // Nobody else moves without a pluck, so no seed is passed over in silence.
  claim every seat: Seat {
    is_due = any part in parts { part.seat == seat and rhythm.is_due(part.arm, old @tick) }
    is_due or @places.get(seat) == (old @places).get(seat)
  }

  tick = @tick
  var plucks = List<Pluck>()
  for at, part in parts {
    invariant every pluck in plucks { parts[..at].has(pluck.part) }
    invariant every pluck in plucks {
      pluck.seed == (old self).next_seed(flower, pluck.part, length)
        and @last_seed(pluck.part) == pluck.seed
    }

    invariant plucks.map(pluck => pluck.part)
      == parts[..at].filter(done => has_pluck(flower, done, rhythm, tick))
    invariant every done in parts[..at] {
      if rhythm.is_due(done.arm, tick) and done.path.span(flower, done.arm) is none {
        @last_seed(done) is none
      }
    }

    invariant every later in at..parts.size {
      @places.get(parts[later].seat) == (old @places).get(parts[later].seat)
    }

    if not rhythm.is_due(part.arm, tick) { continue }
    seed = @move_on(flower, part, length) else continue
    plucks.push(Pluck { part, seed, note: flower.note(seed) })
  }

  @tick = tick + 1
  plucks
}
