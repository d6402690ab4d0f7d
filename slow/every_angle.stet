// Checks that every one of the 179,001 angles has a family, so that no angle silences the players,
// and that going round any family reaches all of its stretches. It takes over a minute on one core,
// so the gate leaves it out. README.md says how to run it.
import parallel
import /site/src/angles { Angle }
import /site/src/arms { Arm }
import /site/src/seeds
import /site/src/spirals { Family }
import /site/src/winding

// If two arms met the rim at one place, going round would always pass over one of them.
fn has_arms_apart(family: Family, angle: Angle) -> Bool {
  start = Arm { family, first: 0 }
  places =
    List.filled_by(family, first => winding.arms_between(start, Arm { family, first }, angle))
  Set.of(places).size == family
}

fn fault_at(angle: Angle) -> Text? {
  families = spirals.families(seeds.places(angle))
  if families.is_empty() { return "{angles.typed(angle)}° has no family." }
  crowded = try families.first_where(family => not has_arms_apart(family, angle))
  "At {angles.typed(angle)}°, two arms of {crowded} meet the rim at one place."
}

fn main() -> u8 {
  var all = List<Angle>()
  for angle in angles.narrowest..=angles.widest { all.push(angle) }
  faults = parallel.map(all, angle => fault_at(angle)).filter_map(fault => fault)
  for fault in faults { Log.line("{fault}") }
  if not faults.is_empty() { return 1 }
  Console.print("All {all.size} angles have a family, and no two of a family's arms meet.")
  0
}
