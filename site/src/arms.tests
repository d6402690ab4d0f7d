expect Arm.through(28, 13) == Arm { family: 13, first: 2 }
expect Arm.through(28, 13).title() == "arm 3 of 13"
expect Arm { family: 89, first: 43 }.seeds() == [43, 132, 221, 310, 399]
expect Arm { family: 89, first: 44 }.seeds() == [44, 133, 222, 311]

test "a family's arms share out all the seeds" (family: Family) {
  var all = List<Seed>()
  for first in 0..family { all.append(Arm { family, first }.seeds()) }
  all.sort()
  expect all.size == seed_count
  for i, seed in all { expect seed == i }
}
