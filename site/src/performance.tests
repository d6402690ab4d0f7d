import ./angles
import ./arms { Arm }
import ./melody
import ./paths { Path }

const scale = Sunflower(melody.parse("C D E F G A B"), angles.golden)
const harp = Part { seat: :sky, instrument: :harp, arm: Arm { family: 13, first: 2 }, path: :whole }

const bass = Part {
  seat: :mint,
  instrument: :bass,
  arm: Arm { family: 34, first: 0 },
  path: :whole,
}

fn play(
  edit performance: Performance,
  parts: [Part],
  ticks: Int,
  rhythm: Rhythm = :free,
  flower: Sunflower = scale,
  length: PhraseLength = :full,
) -> List<Seed> {
  var plucks = List<Pluck>()
  for _ in 0..ticks {
    plucks.append(performance.advance(flower, parts, rhythm, length))
  }

  plucks.map(pluck => pluck.seed)
}

test "any whole arm plays from the center to the rim, and then again" (part: Part, rhythm: Rhythm) {
  var performance = Performance()
  route = part.arm.seeds()
  ticks = 2 * route.size * rhythm.stride(part.arm)
  expect play(edit performance, [Part { ..part, path: :whole }], ticks, rhythm: rhythm)
    == route + route
}

test "a player who changes arms starts from the center, and the others carry on" {
  var performance = Performance()
  expect play(edit performance, [harp, bass], 40) == [0, 2, 15, 28, 34]
  moved = Part { ..bass, arm: Arm { family: 21, first: 0 } }
  expect play(edit performance, [harp, moved], 25) == [41, 0, 54, 21]
}

test "a player who changes instruments carries on" {
  var performance = Performance()
  expect play(edit performance, [harp], 26) == [2, 15]
  expect play(edit performance, [Part { ..harp, instrument: :koto }], 13) == [28]
}

test "an arm that's removed and chosen again starts from the center" {
  var performance = Performance()
  expect play(edit performance, [harp], 26) == [2, 15]
  performance.forget_all_but([])
  expect play(edit performance, [], 1) == []
  expect play(edit performance, [harp], 13) == [2]
}

test "two players who share an arm each play all of it" {
  var performance = Performance()
  twin = Part { ..harp, seat: :snow }
  expect play(edit performance, [harp], 13) == [2]
  expect play(edit performance, [harp, twin], 26) == [15, 2, 28, 15]
}

test "a change of rhythm neither skips a seed nor repeats one" {
  var performance = Performance()
  expect play(edit performance, [harp], 16) == [2, 15]
  expect play(edit performance, [harp], 17, rhythm: :steady) == [28, 41]
  expect play(edit performance, [harp], 13) == [54]
}

test "a change of path starts a player afresh, even if it's changed back, and the others carry on" {
  var performance = Performance()
  expect play(edit performance, [harp, bass], 40) == [0, 2, 15, 28, 34]
  in_sight = Part { ..harp, path: :stretch }
  expect play(edit performance, [in_sight, bass], 30) == [15, 28, 41, 68]
  performance.forget_all_but([harp, bass])
  expect play(edit performance, [in_sight, bass], 33) == [15, 28, 102]
}

test "regrouping and coming back between two notes keeps a player's place only on the whole arm" {
  (path, next) = each((Path.whole, 28), (Path.stretch, 15), (Path.round, 15))
  part = Part { ..harp, path }
  var performance = Performance()
  _ = play(edit performance, [part], 26)
  performance.forget_all_but([Part { ..part, arm: Arm { family: 11, first: 2 } }])
  expect play(edit performance, [part], 13) == [next]
}

test "a player who's due and has no stretch is silent, and starts afresh once there is one" {
  part = Part { ..harp, arm: Arm { family: 76, first: 21 }, path: :stretch }
  (joined, parted) = (Sunflower(scale.melody, 137_318), Sunflower(scale.melody, 137_308))
  var performance = Performance()
  expect play(edit performance, [part], 22, flower: joined) == [249]

  // The next note is due on the 76th tick from here.
  (ticks, next) = each((75, 325), (76, 249))
  expect play(edit performance, [part], ticks, flower: parted) == []
  expect play(edit performance, [part], 76, flower: joined) == [next]
}

test "with phrases of 4, a player goes round all 13 spokes in 52 notes" {
  part = Part { ..harp, arm: Arm { family: 13, first: 3 }, path: :round }
  spokes = Sunflower(scale.melody, angles.Landmark.spokes.angle)
  var performance = Performance()
  played = play(edit performance, [part], 104 * 13, flower: spokes, length: :four)
  expect played[..13].map(seed => seed + 1) == [17, 30, 43, 56, 12, 25, 38, 51, 7, 20, 33, 46, 15]
  expect Set.of(played).size == 52 and played[52..] == played[..52]
}

test "a phrase ends with a stretch that's shorter, and only the whole arm plays on" {
  (path, numbers) = each(
    (Path.whole, [1, 9, 17, 25, 1, 9, 17, 25]),
    (Path.stretch, [9, 17, 25, 9, 17, 25, 9, 17]),
    (Path.round, [9, 17, 25, 4, 12, 20, 28, 7]),
  )
  part = Part { ..harp, arm: Arm { family: 8, first: 0 }, path }
  var performance = Performance()
  expect play(edit performance, [part], 64, length: :four).map(seed => seed + 1) == numbers
}
