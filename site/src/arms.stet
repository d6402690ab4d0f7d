// One arm of a spiral family.
import ./seeds { Seed, seed_count }
import ./spirals { Family }

// Each of a family's arms starts at one of the seeds nearest to the center.
pub data Arm { family: Family, first: Seed } where first < family

pub fn Arm.through(seed: Seed, family: Family) -> Arm {
  claim result.family == family and result.has(seed)

  Arm { family, first: seed % family }
}

pub fn Arm.has(self, seed: Seed) -> Bool { seed % @family == @first }

// The next seed outward, or none at the rim.
pub fn Arm.after(self, seed: Seed) -> Seed? { Seed.of(seed + @family) }

// How many steps it is from the arm's first seed to this one.
pub fn Arm.step_of(self, seed: Seed) -> Int { seed / @family }

// How many steps it is from the arm's first seed to its last.
pub fn Arm.last_step(self) -> Size { (seed_count - 1 - @first) / @family }

pub fn Arm.seed_at(self, step: Size) -> Seed {
  require step <= @last_step()

  @first + step * @family
}

pub fn Arm.seeds(self) -> List<Seed> {
  // An arm runs from the center to the rim, and in a family of 13 its seeds are exactly 13 apart.
  claim result.size > 0 and result[0] == @first
  claim every i in 1..result.size { result[i] - result[i - 1] == @family }
  claim result[result.size - 1] + @family >= seed_count

  List.filled_by(@last_step() + 1, step => @seed_at(step))
}

pub fn Arm.title(self) -> Text { "arm {@first + 1} of {@family}" }

// No seed is left out of a family, or shared by two of its arms.
pub proof fn each_seed_is_on_one_arm(seed: Seed, arm: Arm) {
  claim arm.has(seed) == (arm == Arm.through(seed, arm.family))
}
