// Checks that every one of the 179,001 angles has a family, so that no angle silences the players.
// It takes over a minute on one core, so the gate leaves it out. README.md says how to run it.
import parallel
import /site/src/angles { Angle }
import /site/src/seeds
import /site/src/spirals

fn main() -> u8 {
  var all = List<Angle>()
  for angle in angles.narrowest..=angles.widest { all.push(angle) }
  counts = parallel.map(all, angle => spirals.families(seeds.places(angle)).size)
  if counts.find(0) is some(at) {
    Log.line("{angles.typed(all[at])}° has no family.")
    return 1
  }

  Console.print("All {all.size} angles have a family.")
  0
}
