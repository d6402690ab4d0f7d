// A plain model of the spirals, the paths and their phrases, written from README.md. It takes the
// page's types but calls none of its code, and finds each gap by the law of cosines, without
// placing a seed.
import ./angles { Angle }
import ./arms { Arm }
import ./paths { Path }
import ./phrases { PhraseLength }

fn gap_between(inner: Int, outer: Int, degrees: F64) -> F64 {
  (a, b) = (F64(inner) + 0.5, F64(outer) + 0.5)
  (a + b - 2.0 * (a * b).sqrt() * (F64(outer - inner) * degrees).to_radians().cos()).sqrt()
}

pub fn reckoned_families(degrees: F64) -> List<Int> {
  var gaps = List.filled(400, List.filled(400, 0.0))
  for outer in 0..400 {
    for inner in 0..outer {
      gap = gap_between(inner, outer, degrees)
      gaps[inner][outer] = gap
      gaps[outer][inner] = gap
    }
  }

  var found = List<Int>()
  for apart in 1..400 {
    var pairs = 0
    for outer in apart..400 {
      if are_next_to_each_other(gaps, outer - apart, outer) { pairs += 1 }
    }

    if pairs >= 12 and (pairs >= 2 * apart or pairs >= 60) { found.push(apart) }
  }

  found
}

fn are_next_to_each_other(gaps: [List<F64>], a: Int, b: Int) -> Bool {
  if gaps[a][b] > 2.6 { return false }
  for third in 0..400 {
    if gaps[a][third] < gaps[a][b] and gaps[b][third] < gaps[a][b] { return false }
  }

  true
}

pub fn are_reckoned_neighbors(a: Int, b: Int, degrees: F64) -> Bool {
  gap = gap_between(a, b, degrees)
  if gap > 2.6 { return false }
  for third in 0..400 {
    if third == a or third == b { continue }
    if gap_between(a, third, degrees) < gap and gap_between(b, third, degrees) < gap {
      return false
    }
  }

  true
}

// This is empty if the arm has no stretch.
pub fn reckoned_stretch(first: Int, family: Int, degrees: F64) -> List<Int> {
  var runs: List<List<Int>> = [[first]]
  for seed in first + family..400 by family {
    if not are_reckoned_neighbors(seed - family, seed, degrees) { runs.push([]) }
    runs[runs.size - 1].push(seed)
  }

  runs.first_where(run => run.size >= 2 and runs.all(other => other.size <= run.size)) else []
}

// Each arm's first seed, in the order that the arms' curves would meet the rim, going clockwise.
pub fn reckoned_ring(family: Int, degrees: F64) -> List<Int> {
  step = (F64(family) * degrees).to_radians()
  turn = step.sin().atan2(step.cos()).to_degrees()
  List.filled_by(family, first => first).sorted_by(first => {
    steps_to_rim = (399.5 - F64(first)) / F64(family)
    (F64(first) * degrees + steps_to_rim * turn).floor_mod(360.0).ordered_bits()
  })
}

table reckoned_count(length: PhraseLength) -> Int {
  :full  => 400
  :four  => 4
  :six   => 6
  :eight => 8
}

// The seed that follows `last` on a path, or none if there's nothing to play.
pub fn reckoned_next(path: Path, own: Arm, last: Int?, angle: Angle, length: PhraseLength) -> Int? {
  (family, degrees) = (Int(own.family), F64(angle) / 1000.0)
  present = (last else own.first) % family
  var phrase = List<Int>()
  if path is :whole {
    for seed in present..400 by family { phrase.push(seed) }
  } else {
    phrase = reckoned_stretch(present, family, degrees)
  }

  while phrase.size > reckoned_count(length) { _ = phrase.pop() }
  if last is some(seed) and phrase.has(seed) and phrase.has(seed + family) { return seed + family }
  if path is not :round { return phrase.first() }

  ring = reckoned_ring(family, degrees)
  here = ring.find(present) else panic("every arm is in the ring")
  for ahead in (if last is none { 0 } else { 1 })..=family {
    next = reckoned_stretch(ring[(here + ahead) % family], family, degrees)
    if not next.is_empty() { return next[0] }
  }

  none
}
