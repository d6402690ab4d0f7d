import ./angles { Angle }
import ./notes { Note }
import ./reckoning { reckoned_ring, reckoned_stretch }

// Here seeds are numbered from 1, as on the page.
fn next_on_arm_2_of_21(path: Path, angle: Angle, last: Int) -> Int? {
  flower = Sunflower([Note.rest], angle)
  path.next_seed(flower, Arm { family: 21, first: 1 }, last - 1).map(seed => seed + 1)
}

test "a player goes on if the stretch has grown, and starts again if it has left them behind" {
  expect next_on_arm_2_of_21(:stretch, angles.golden, 191) == 44
  expect next_on_arm_2_of_21(:stretch, 137_408, 191) == 212
  expect next_on_arm_2_of_21(:stretch, 137_608, 149) == 170
  expect next_on_arm_2_of_21(:stretch, 137_608, each(65, 107)) == 128
}

test "going round, a stretch that has left a player behind is over, even by one seed" {
  expect next_on_arm_2_of_21(:round, 137_608, each(65, 107, 212)) == 136
  expect next_on_arm_2_of_21(:round, 137_608, 149) == 170
}

// A plain model of the paths, written from README.md.
pub fn reckoned_next(path: Path, own: Arm, last: Int?, angle: Angle) -> Int? {
  (family, degrees) = (Int(own.family), F64(angle) / 1000.0)
  if path is :whole {
    return if last is some(seed) and seed + family < 400 { seed + family } else { Int(own.first) }
  }

  present = (last else own.first) % family
  stretch = reckoned_stretch(present, family, degrees)
  if last is some(seed) and stretch.has(seed) and stretch.has(seed + family) {
    return seed + family
  }

  if path is :stretch { return stretch.first() }

  ring = reckoned_ring(family, degrees)
  here = ring.find(present) else panic("every arm is in the ring")
  for ahead in (if last is none { 0 } else { 1 })..=family {
    next = reckoned_stretch(ring[(here + ahead) % family], family, degrees)
    if not next.is_empty() { return next[0] }
  }

  none
}

test "at any angle and after any seed, each path goes where a plain model does" (
  angle: Angle,
  start: Seed,
  last: Seed?,
) {
  set_time_limit(120s)
  flower = Sunflower([Note.rest], angle)
  for family in flower.families {
    for path in Path.all {
      // Only a player who goes round leaves their own arm.
      own = Arm.through(if path is :round { start } else { last else start }, family)
      expect path.next_seed(flower, own, last).map(seed => Int(seed))
        == reckoned_next(path, own, last.map(seed => Int(seed)), angle)
    }
  }
}
