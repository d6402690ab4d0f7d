// An unbroken part of an arm, which may be all of it.
import ./arms { Arm }
import ./seeds { Seed, seed_count }

// It includes both ends, which are counted in steps out from the arm's first seed.
pub data Span { arm: Arm, inner: Size, outer: Size }
  where inner <= outer and outer <= arm.last_step()

pub fn Span.whole(arm: Arm) -> Span { Span { arm, inner: 0, outer: arm.last_step() } }

pub spec fn innermost(span: Span) -> Int { span.arm.first + span.inner * span.arm.family }

pub spec fn outermost(span: Span) -> Int { span.arm.first + span.outer * span.arm.family }

pub fn Span.first(self) -> Seed {
  claim result == innermost(self) and @has(result) and Arm.through(result, @arm.family) == @arm

  @arm.seed_at(@inner)
}

pub fn Span.has(self, seed: Seed) -> Bool {
  claim result == (@arm.has(seed) and innermost(self) <= seed <= outermost(self))

  @arm.has(seed) and @inner <= @arm.step_of(seed) <= @outer
}

// How many of the span's seeds come before this one.
pub fn Span.index_of(self, seed: Seed) -> Int { @arm.step_of(seed) - @inner }

// The next seed outward, if that and this one are both in the span.
pub fn Span.after(self, seed: Seed) -> Seed? {
  claim (result is not none)
    == (@arm.has(seed) and innermost(self) <= seed and seed + @arm.family <= outermost(self))

  next = try @arm.after(seed)
  if @has(seed) and @has(next) { next } else { none }
}

pub fn Span.seeds(self) -> List<Seed> { @arm.seeds()[@inner..=@outer] }

// The span's seeds as people count them, such as "3, 16, 29 … 393".
pub fn Span.route(self) -> Text {
  numbers = @seeds().map(seed => "{seed + 1}")
  if numbers.size <= 4 { return numbers.join(", ") }
  "{numbers[..3].join(", ")} … {numbers[numbers.size - 1]}"
}
