// The playheads, which run along the chosen arms.
import ./arms { Arm }
import ./ensemble { Part, Seat }
import ./notes { Note }
import ./rhythms { Rhythm }
import ./seeds { Seed, seed_count }
import ./sunflower { Sunflower }

pub data Pluck { part: Part, seed: Seed, note: Note }

// How many seeds out along its arm the pluck is.
pub fn Pluck.step(self) -> Int { @seed / @part.arm.family }

// This is the seed that a player last plucked.
type Playhead { arm: Arm, seed: Seed }
  claim @arm.has(@seed)

pub type Performance { tick: Int = 0, playheads: Map<Seat, Playhead> = Map() }

pub fn Performance.new() -> Performance { Performance {} }

// Whoever next takes an empty seat starts from the center, even on the same arm.
pub fn Performance.forget_all_but(edit self, parts: [Part]) {
  @playheads.retain((seat, _) => parts.any(part => part.seat == seat))
}

// Moves one part's playhead on to its next seed.
fn Performance.step(edit self, part: Part) -> Seed {
  // A playhead moves outward by exactly its family's count. It goes to the center only from the
  // rim, or when it's new to the arm.
  claim match (old @playheads).get(part.seat) {
    some(last) if last.arm == part.arm and last.seed + part.arm.family < seed_count =>
      result - last.seed == part.arm.family
    else => result == part.arm.first
  }

  claim part.arm.has(result)
  claim @playheads.get(part.seat) is some(now) and now.arm == part.arm and now.seed == result
  claim every seat: Seat {
    seat == part.seat or @playheads.get(seat) == (old @playheads).get(seat)
  }

  seed = match @playheads.get(part.seat) {
    some(last) if last.arm == part.arm => part.arm.after(last.seed) else part.arm.first
    else => part.arm.first
  }

  @playheads[part.seat] = Playhead { arm: part.arm, seed }
  seed
}

// Plays one tick, and returns what's plucked on it.
pub fn Performance.advance(
  edit self,
  flower: Sunflower,
  parts: [Part],
  rhythm: Rhythm,
) -> List<Pluck> {
  // Nothing sounds but the note that's planted in a seed of a chosen arm.
  claim every pluck in result {
    parts.has(pluck.part)
      and pluck.part.arm.has(pluck.seed)
      and pluck.note == flower.note(pluck.seed)
  }

  claim result.size == parts.count(part => rhythm.is_due(part.arm, old @tick))

  tick = @tick
  var plucks = List<Pluck>()
  for part in parts {
    if not rhythm.is_due(part.arm, tick) { continue }
    seed = @step(part)
    plucks.push(Pluck { part, seed, note: flower.note(seed) })
  }

  @tick = tick + 1
  plucks
}
