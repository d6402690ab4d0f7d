import ./angles { Angle }
import ./notes { Note }
import ./reckoning { reckoned_ring, reckoned_stretch }

// Here seeds are numbered from 1, as on the page.
fn next_on_arm_2_of_21(path: Path, angle: Angle, last: Int, length: PhraseLength = :full) -> Int? {
  flower = Sunflower([Note.rest], angle)
  path.next_seed(flower, Arm { family: 21, first: 1 }, last - 1, length).map(seed => seed + 1)
}

test "a player goes on if the stretch has grown, and starts again if it has left them behind" {
  expect next_on_arm_2_of_21(:stretch, angles.golden, 191) == 44
  expect next_on_arm_2_of_21(:stretch, 137_408, 191) == 212
  expect next_on_arm_2_of_21(:stretch, 137_608, 149) == 170
  expect next_on_arm_2_of_21(:stretch, 137_608, each(65, 107)) == 128
}

test "going round, a stretch that has left a player behind is over, even by one seed" {
  expect next_on_arm_2_of_21(:round, 137_608, each(65, 107, 212)) == 136
  expect next_on_arm_2_of_21(:round, 137_608, 149) == 170
}

test "a phrase moves with its stretch, and is over if it has left a player behind" {
  expect next_on_arm_2_of_21(:stretch, 137_408, 65, length: :four) == 86
  expect next_on_arm_2_of_21(:stretch, 137_408, each(107, 149), length: :four) == 44
  expect next_on_arm_2_of_21(:stretch, 137_608, each(65, 191), length: :four) == 128
  expect next_on_arm_2_of_21(:round, 137_608, each(65, 191), length: :four) == 136
}

table reckoned_count(length: PhraseLength) -> Int {
  :full  => 400
  :four  => 4
  :six   => 6
  :eight => 8
}

// A plain model of the paths and their phrases, written from README.md.
pub fn reckoned_next(path: Path, own: Arm, last: Int?, angle: Angle, length: PhraseLength) -> Int? {
  (family, degrees) = (Int(own.family), F64(angle) / 1000.0)
  present = (last else own.first) % family
  var phrase = List<Int>()
  if path is :whole {
    for seed in present..400 by family { phrase.push(seed) }
  } else {
    phrase = reckoned_stretch(present, family, degrees)
  }

  while phrase.size > reckoned_count(length) { _ = phrase.pop() }
  if last is some(seed) and phrase.has(seed) and phrase.has(seed + family) { return seed + family }
  if path is not :round { return phrase.first() }

  ring = reckoned_ring(family, degrees)
  here = ring.find(present) else panic("every arm is in the ring")
  for ahead in (if last is none { 0 } else { 1 })..=family {
    next = reckoned_stretch(ring[(here + ahead) % family], family, degrees)
    if not next.is_empty() { return next[0] }
  }

  none
}

test "at any angle and after any seed, each path goes where a plain model does" (
  angle: Angle,
  start: Seed,
  last: Seed?,
) {
  set_time_limit(120s)
  flower = Sunflower([Note.rest], angle)
  for family in flower.families {
    for path in Path.all {
      // Only a player who goes round leaves their own arm.
      own = Arm.through(if path is :round { start } else { last else start }, family)
      for length in PhraseLength.all {
        expect path.next_seed(flower, own, last, length).map(seed => Int(seed))
          == reckoned_next(path, own, last.map(seed => Int(seed)), angle, length)
      }
    }
  }
}
