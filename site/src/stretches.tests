import ./angles { Angle }
import ./notes { Note }
import ./reckoning { reckoned_ring, reckoned_stretch }
import ./spirals { Family }

// Here seeds and arms are numbered from 1, as on the page.
fn stretch_at(angle: Angle, number: Int, family: Family) -> List<Int> {
  stretch = of(Sunflower([Note.rest], angle), Arm { family, first: number - 1 }) else return []
  stretch.seeds().map(seed => seed + 1)
}

test "a stretch may be near the center, in the middle or at the rim" {
  expect stretch_at(angles.golden, 1, 8) == [9, 17, 25]
  expect stretch_at(angles.golden, 2, 21) == [44, 65, 86, 107, 128, 149, 170, 191]
  expect stretch_at(angles.golden, 12, 34) == [80, 114, 148, 182, 216, 250, 284, 318, 352, 386]
}

test "of two runs, the stretch is the longer, or the inner on a tie" {
  expect stretch_at(137_965, 1, 8) == [9, 17]       // The other run is 25, 33.
  expect stretch_at(137_965, 5, 8) == [21, 29, 37]  // The other is 5, 13.
}

test "an arm may have no stretch, even in a family that the flower has" {
  expect stretch_at(137_308, 22, 76) == []
  expect stretch_at(137_318, 22, 76) == [250, 326]
}

test "a single coil is one stretch, and a single seed is none" {
  expect stretch_at(angles.narrowest, 1, 1).size == 400
  expect stretch_at(angles.golden, 200, 399) == []
}

test "at any angle, each arm's stretch is that of a plain model" (angle: Angle) {
  set_time_limit(120s)
  flower = Sunflower([Note.rest], angle)
  for family in flower.families {
    for first in 0..family {
      found = of(flower, Arm { family, first })?.seeds() else []
      expect found.map(seed => Int(seed)) == reckoned_stretch(first, family, F64(angle) / 1000.0)
    }
  }
}

fn arms_after(angle: Angle, number: Int, family: Family, count: Int) -> List<Int> {
  flower = Sunflower([Note.rest], angle)
  var arm = Arm { family, first: number - 1 }, numbers = List<Int>()
  for _ in 0..count {
    arm = clockwise_from(flower, arm)?.arm else break
    numbers.push(arm.first + 1)
  }

  numbers
}

test "arms follow each other clockwise, whichever way they wind" {
  expect arms_after(angles.golden, 1, 8, 8) == [4, 7, 2, 5, 8, 3, 6, 1]
  expect arms_after(angles.golden, 4, 13, 13) == [12, 7, 2, 10, 5, 13, 8, 3, 11, 6, 1, 9, 4]
}

test "there's nowhere to go if no arm has a stretch" {
  expect arms_after(angles.golden, 1, 26, 1) == []
}

test "at any angle, the stretches follow each other as they do round a plain model's rim" (
  angle: Angle,
) {
  set_time_limit(120s)
  (flower, degrees) = (Sunflower([Note.rest], angle), F64(angle) / 1000.0)
  for family in flower.families {
    ring = reckoned_ring(family, degrees)
      .filter(first => not reckoned_stretch(first, family, degrees).is_empty())
    for at, first in ring {
      expect clockwise_from(flower, Arm { family, first })?.arm.first == ring[(at + 1) % ring.size]
    }
  }
}
