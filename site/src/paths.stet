// The paths that a player can take through the flower.
import ./arms { Arm }
import ./phrases { PhraseLength, reaches }
import ./seeds { Seed, seed_count }
import ./spans { Span, innermost, outermost }
import ./spirals
import ./stretches
import ./sunflower { Sunflower }

pub table Path | title: Str {
  whole        | "Whole arm"
  stretch      | "Visible stretch"
  round        | "Round the family"
}

// What a player's phrase is cut from, once they've come to this arm.
pub fn Path.span(self, flower: Sunflower, arm: Arm) -> Span? {
  // In a family that the flower has, only Visible stretch can leave a player nothing to play.
  claim if self is not :round or flower.families.has(arm.family) {
    (result is none) == (self is :stretch and stretches.of(flower, arm) is none)
  }

  if self is :whole { return Span.whole(arm) }
  stretch = stretches.of(flower, arm)
  proof if flower.families.has(arm.family) {
    stretches.every_family_has_a_stretch(flower, arm.family)
  }

  if stretch is none and self is :round { stretches.clockwise_from(flower, arm) } else { stretch }
}

// The seed is in a stretch of this arm's family. It's that stretch's first, or else a neighbor of
// the last seed, exactly the family's count beyond it.
pub spec fn is_in_sight(flower: Sunflower, own: Arm, last: Seed?, seed: Seed) -> Bool {
  stretch = stretches.of(flower, Arm.through(seed, own.family)) else return false
  is_step = last is some(before)
    and seed == before + own.family
    and spirals.is_pair(flower.points, flower.points[before], flower.points[seed])
  innermost(stretch) <= seed <= outermost(stretch) and (seed == innermost(stretch) or is_step)
}

// The seed is in the phrase of the arm that it's on, which is the player's own unless they go
// round.
pub spec fn is_in_phrase(
  flower: Sunflower,
  path: Path,
  own: Arm,
  length: PhraseLength,
  seed: Seed,
) -> Bool {
  if path is not :round and not own.has(seed) { return false }
  if path is :whole { return reaches(length, own.family, own.first, seed) }
  stretch = stretches.of(flower, Arm.through(seed, own.family)) else return false
  innermost(stretch) <= seed <= outermost(stretch)
    and reaches(length, own.family, innermost(stretch), seed)
}

// README.md's rule for the next seed, on each of the paths.
pub spec fn next_by_rule(
  flower: Sunflower,
  path: Path,
  own: Arm,
  last: Seed?,
  length: PhraseLength,
) -> Int? {
  if path is :whole { return next_on_whole_arm(own, last, length) }
  next_on_stretches(flower, own, last, length, path is :round)
}

// A player moves outward by exactly their family's count. They go to the center only from the rim
// or the end of their phrase, or when they start afresh.
spec fn next_on_whole_arm(own: Arm, last: Seed?, length: PhraseLength) -> Int {
  Arm { family, first } = own
  seed = last else return first
  next = seed + family
  if next < seed_count and reaches(length, family, first, next) { next } else { first }
}

// A player follows a stretch outward. At the end of their phrase they start it again, or go round
// to the next.
spec fn next_on_stretches(
  flower: Sunflower,
  own: Arm,
  last: Seed?,
  length: PhraseLength,
  goes_round: Bool,
) -> Int? {
  arm = if last is some(seed) { Arm.through(seed, own.family) } else { own }
  if stretches.of(flower, arm) is some(stretch) {
    seed = last else return innermost(stretch)
    next = seed + own.family
    is_in_stretch = innermost(stretch) <= seed and next <= outermost(stretch)
    if is_in_stretch and reaches(length, own.family, innermost(stretch), next) { return next }

    if not goes_round { return innermost(stretch) }
  }

  if goes_round { innermost(try stretches.clockwise_from(flower, arm)) } else { none }
}

// The seed that follows `last`, which is none for a player who starts afresh. The result is none if
// they have nothing to play.
pub fn Path.next_seed(
  self,
  flower: Sunflower,
  own: Arm,
  last: Seed?,
  length: PhraseLength,
) -> Seed? {
  proved require self is :round or if last is some(seed) { own.has(seed) }
  claim (result is none) == (@span(flower, own) is none)
  claim result == next_by_rule(flower, self, own, last, length)
  claim if self is not :whole and result is some(next) { is_in_sight(flower, own, last, next) }
  claim if result is some(next) { is_in_phrase(flower, self, own, length, next) }

  seed = last else return @span(flower, own)?.first()
  arm = Arm.through(seed, own.family)
  span = try @span(flower, arm)
  if length.phrase_of(span).after(seed) is some(next) {
    proof if self is not :whole {
      stretches.each_step_joins_neighbors(flower, span, seed, next)
    }

    return next
  }

  if self is :round { stretches.clockwise_from(flower, arm)?.first() } else { span.first() }
}
