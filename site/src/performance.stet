// The playheads, which run along the chosen arms.
import ./arms { Arm }
import ./ensemble { Part, Seat }
import ./notes { Note }
import ./rhythms { Rhythm }
import ./seeds { Seed, seed_count }
import ./sunflower { Sunflower }

pub data Pluck { part: Part, seed: Seed, note: Note }

// How many seeds out along its arm the pluck is.
pub fn Pluck.step(self) -> Int { @seed / @part.arm.family }

// This is the seed that a player last plucked.
type Playhead { arm: Arm, seed: Seed }
  claim @arm.has(@seed)

pub type Performance { tick: Int = 0, playheads: Map<Seat, Playhead> = Map() }

pub fn Performance.new() -> Performance {
  claim every part: Part { result.last_seed(part) is none }

  Performance {}
}

// The seed that a part last played, or none if it's new to its arm.
pub spec fn Performance.last_seed(self, part: Part) -> Seed? {
  last = try @playheads.get(part.seat)
  if last.arm == part.arm { last.seed } else { none }
}

// A playhead moves outward by exactly its family's count. It goes to the center only from the rim,
// or when it's new to the arm.
pub spec fn Performance.next_seed(self, part: Part) -> Int {
  match @last_seed(part) {
    some(last) if last + part.arm.family < seed_count => last + part.arm.family
    else => part.arm.first
  }
}

// Whoever next takes an empty seat starts from the center, even on the same arm.
pub fn Performance.forget_all_but(edit self, parts: [Part]) {
  claim every seat: Seat {
    is_taken = any part in parts { part.seat == seat }
    @playheads.get(seat) == if is_taken { (old @playheads).get(seat) } else { none }
  }

  claim @tick == old @tick

  @playheads.retain((seat, _) => parts.any(part => part.seat == seat))
}

// Moves one part's playhead on to its next seed.
fn Performance.step(edit self, part: Part) -> Seed {
  claim result == (old self).next_seed(part)
  claim part.arm.has(result)
  claim @playheads.get(part.seat) is some(now) and now.arm == part.arm and now.seed == result
  claim every seat: Seat {
    seat == part.seat or @playheads.get(seat) == (old @playheads).get(seat)
  }

  seed = match @playheads.get(part.seat) {
    some(last) if last.arm == part.arm => part.arm.after(last.seed) else part.arm.first
    else => part.arm.first
  }

  @playheads[part.seat] = Playhead { arm: part.arm, seed }
  seed
}

// Plays one tick, and returns what's plucked on it.
pub fn Performance.advance(
  edit self,
  flower: Sunflower,
  parts: [Part],
  rhythm: Rhythm,
) -> List<Pluck> {
  proved require ensemble.have_own_seats(parts)

  // Nothing sounds but the note that's planted in a seed of a chosen arm.
  claim every pluck in result {
    parts.has(pluck.part)
      and pluck.part.arm.has(pluck.seed)
      and pluck.note == flower.note(pluck.seed)
  }

  claim result.size == parts.count(part => rhythm.is_due(part.arm, old @tick))
  claim result.map(pluck => pluck.part) == parts.filter(part => rhythm.is_due(part.arm, old @tick))
  claim @tick == old @tick + 1

  // Each pluck is of its part's next seed, and the pluck after it will go on from there.
  claim every pluck in result {
    pluck.seed == (old self).next_seed(pluck.part) and @last_seed(pluck.part) == pluck.seed
  }

  // No playhead moves without a pluck, so no seed is passed over in silence.
  claim every seat: Seat {
    has_played = any pluck in result { pluck.part.seat == seat }
    has_played or @playheads.get(seat) == (old @playheads).get(seat)
  }

  tick = @tick
  var plucks = List<Pluck>()
  for at, part in parts {
    invariant every pluck in plucks { parts[..at].has(pluck.part) }
    invariant every pluck in plucks {
      pluck.seed == (old self).next_seed(pluck.part) and @last_seed(pluck.part) == pluck.seed
    }

    invariant every later in at..parts.size {
      @playheads.get(parts[later].seat) == (old @playheads).get(parts[later].seat)
    }

    if not rhythm.is_due(part.arm, tick) { continue }
    seed = @step(part)
    plucks.push(Pluck { part, seed, note: flower.note(seed) })
  }

  @tick = tick + 1
  plucks
}
