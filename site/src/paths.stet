// The paths that a player can take through the flower.
import ./arms { Arm }
import ./seeds { Seed }
import ./spans { Span }
import ./stretches
import ./sunflower { Sunflower }

pub table Path | title: Str {
  whole        | "Whole arm"
  stretch      | "Visible stretch"
  round        | "Round the family"
}

// What a player plays, once they've come to this arm.
pub fn Path.span(self, flower: Sunflower, arm: Arm) -> Span? {
  if self is :whole { return Span.whole(arm) }
  stretch = stretches.of(flower, arm)
  if stretch is none and self is :round { stretches.clockwise_from(flower, arm) } else { stretch }
}

// The seed that follows `last`, which is none for a player who starts afresh. The result is none if
// they have nothing to play.
pub fn Path.next_seed(self, flower: Sunflower, own: Arm, last: Seed?) -> Seed? {
  seed = last else return @span(flower, own)?.first()
  arm = Arm.through(seed, own.family)
  span = try @span(flower, arm)
  if span.after(seed) is some(next) { return next }
  if self is :round { stretches.clockwise_from(flower, arm)?.first() } else { span.first() }
}
