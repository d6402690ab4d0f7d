// An unbroken part of an arm, which may be all of it.
import ./arms { Arm }
import ./seeds { Seed, seed_count }

// It includes both ends, which are counted in steps out from the arm's first seed.
pub data Span { arm: Arm, inner: Size, outer: Size }
  where inner <= outer and outer <= arm.last_step()

pub fn Span.whole(arm: Arm) -> Span { Span { arm, inner: 0, outer: arm.last_step() } }

pub fn Span.first(self) -> Seed { @arm.seed_at(@inner) }

pub fn Span.has(self, seed: Seed) -> Bool {
  @arm.has(seed) and @inner <= seed / @arm.family <= @outer
}

// The next seed outward, if that and this one are both in the span.
pub fn Span.after(self, seed: Seed) -> Seed? {
  next = try @arm.after(seed)
  if @has(seed) and @has(next) { next } else { none }
}

pub fn Span.seeds(self) -> List<Seed> { @arm.seeds()[@inner..=@outer] }
