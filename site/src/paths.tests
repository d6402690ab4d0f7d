import ./angles { Angle }
import ./notes { Note }
import ./reckoning { reckoned_next }

// Here seeds are numbered from 1, as on the page.
fn next_on_arm_2_of_21(path: Path, angle: Angle, last: Int, length: PhraseLength = :full) -> Int? {
  flower = Sunflower([Note.rest], angle)
  path.next_seed(flower, Arm { family: 21, first: 1 }, last - 1, length).map(seed => seed + 1)
}

test "a player goes on if the stretch has grown, and starts again if it has left them behind" {
  expect next_on_arm_2_of_21(:stretch, angles.golden, 191) == 44
  expect next_on_arm_2_of_21(:stretch, 137_408, 191) == 212
  expect next_on_arm_2_of_21(:stretch, 137_608, 149) == 170
  expect next_on_arm_2_of_21(:stretch, 137_608, each(65, 107)) == 128
}

test "going round, a stretch that has left a player behind is over, even by one seed" {
  expect next_on_arm_2_of_21(:round, 137_608, each(65, 107, 212)) == 136
  expect next_on_arm_2_of_21(:round, 137_608, 149) == 170
}

test "a phrase moves with its stretch, and is over if it has left a player behind" {
  expect next_on_arm_2_of_21(:stretch, 137_408, 65, length: :four) == 86
  expect next_on_arm_2_of_21(:stretch, 137_408, each(107, 149), length: :four) == 44
  expect next_on_arm_2_of_21(:stretch, 137_608, each(65, 191), length: :four) == 128
  expect next_on_arm_2_of_21(:round, 137_608, each(65, 191), length: :four) == 136
}

test "at any angle and after any seed, each path goes where a plain model does" (
  angle: Angle,
  start: Seed,
  last: Seed?,
) {
  set_time_limit(120s)
  flower = Sunflower([Note.rest], angle)
  for family in flower.families {
    for path in Path.all {
      // Only a player who goes round leaves their own arm.
      own = Arm.through(if path is :round { start } else { last else start }, family)
      for length in PhraseLength.all {
        expect path.next_seed(flower, own, last, length).map(seed => Int(seed))
          == reckoned_next(path, own, last.map(seed => Int(seed)), angle, length)
      }
    }
  }
}
