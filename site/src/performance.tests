import ./angles
import ./melody

const scale = Sunflower(melody.parse("C D E F G A B"), angles.golden)
const harp = Part { seat: :sky, instrument: :harp, arm: Arm { family: 13, first: 2 } }
const bass = Part { seat: :mint, instrument: :bass, arm: Arm { family: 34, first: 0 } }

fn play(
  edit performance: Performance,
  parts: [Part],
  ticks: Int,
  rhythm: Rhythm = :free,
) -> List<Seed> {
  var plucks = List<Pluck>()
  for _ in 0..ticks { plucks.append(performance.advance(scale, parts, rhythm)) }
  plucks.map(pluck => pluck.seed)
}

test "any arm plays from the center to the rim, and then again" (part: Part, rhythm: Rhythm) {
  var performance = Performance()
  route = part.arm.seeds()
  ticks = 2 * route.size * rhythm.stride(part.arm)
  expect play(edit performance, [part], ticks, rhythm: rhythm) == route + route
}

test "a player who changes arms starts from the center, and the others carry on" {
  var performance = Performance()
  expect play(edit performance, [harp, bass], 40) == [0, 2, 15, 28, 34]
  moved = Part { ..bass, arm: Arm { family: 21, first: 0 } }
  expect play(edit performance, [harp, moved], 25) == [41, 0, 54, 21]
}

test "a player who changes instruments carries on" {
  var performance = Performance()
  expect play(edit performance, [harp], 26) == [2, 15]
  expect play(edit performance, [Part { ..harp, instrument: :koto }], 13) == [28]
}

test "an arm that's removed and chosen again starts from the center" {
  var performance = Performance()
  expect play(edit performance, [harp], 26) == [2, 15]
  performance.forget_all_but([])
  expect play(edit performance, [], 1) == []
  expect play(edit performance, [harp], 13) == [2]
}

test "two players who share an arm each play all of it" {
  var performance = Performance()
  twin = Part { ..harp, seat: :snow }
  expect play(edit performance, [harp], 13) == [2]
  expect play(edit performance, [harp, twin], 26) == [15, 2, 28, 15]
}

test "a change of rhythm neither skips a seed nor repeats one" {
  var performance = Performance()
  expect play(edit performance, [harp], 16) == [2, 15]
  expect play(edit performance, [harp], 17, rhythm: :steady) == [28, 41]
  expect play(edit performance, [harp], 13) == [54]
}
