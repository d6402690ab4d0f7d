// Which arms are chosen, and how the choices regroup when the spirals do.
import ./arms { Arm }
import ./paths { Path }
import ./spirals { Family }
import ./strings { Instrument }

// Each chosen arm takes a seat, which gives it a color and a first instrument.
pub table Seat | color: Literal | instrument: Instrument {
  sky          | "#5cc8ff"      | :harp
  mint         | "#5ff0b0"      | :mandolin
  rose         | "#ff7eb6"      | :guitar
  violet       | "#b79bff"      | :bass
  lime         | "#c4f04f"      | :koto
  snow         | "#f2f6ff"      | :harp
}

// A player who goes round the family keeps this arm as their own, wherever they've got to.
pub data Part { key seat: Seat, instrument: Instrument, arm: Arm, path: Path }

// A player's place means something only while these stay the same, whatever their instrument.
pub fn Part.has_arm_and_path_of(self, other: Part) -> Bool {
  @arm == other.arm and @path == other.path
}

pub spec fn have_own_seats(parts: [Part]) -> Bool {
  every later in 0..parts.size {
    every earlier in 0..later { parts[earlier].seat != parts[later].seat }
  }
}

// These are the arms as they were chosen. The angle doesn't change them, so turning back to an
// angle brings back the ensemble that it had.
pub type Ensemble { pub readonly choices: List<Part> }
  claim have_own_seats(@choices)

pub fn Ensemble.new() -> Ensemble { Ensemble { choices: [] } }

// If an arm's family has gone, its player moves to the closest one, and takes the arm there that
// passes through the seed it used to start from.
fn regrouped(arm: Arm, families: [Family]) -> Arm {
  Arm.through(arm.first, spirals.closest(families, arm.family) else arm.family)
}

// What each seat plays when the flower has these families.
pub fn Ensemble.parts(self, families: [Family]) -> List<Part> {
  // Nobody plays along a spiral that isn't there.
  claim every part in result { families.has(part.arm.family) }

  // Nobody drops out while there's a spiral to play, and nobody moves whose family is still there.
  claim families.is_empty() or result.size == @choices.size
  claim every i in 0..result.size {
    if families.has(@choices[i].arm.family) { result[i] == @choices[i] }
  }

  // Each player keeps their seat, instrument and path. They play in the family with the closest
  // count, on the arm through the seed that they started from.
  claim every i in 0..result.size {
    (part, choice) = (result[i], @choices[i])
    shift = (part.arm.family - choice.arm.family).abs()
    part.seat == choice.seat
      and part.instrument == choice.instrument
      and part.path == choice.path
      and part.arm.first == choice.arm.first % part.arm.family
      and every family in families { shift <= (family - choice.arm.family).abs() }
  }

  claim have_own_seats(result)

  if families.is_empty() { return [] }
  @choices.map(choice => Part { ..choice, arm: regrouped(choice.arm, families) })
}

pub fn Ensemble.free_seat(self) -> Seat? {
  Seat.all.first_where(seat => not @choices.any(choice => choice.seat == seat))
}

// Seats a part, in place of any that has its seat.
pub fn Ensemble.put(edit self, part: Part) {
  claim @choices.has(part)
  claim every choice in old @choices { choice.seat == part.seat or @choices.has(choice) }

  match @choices.find_where(choice => choice.seat == part.seat) {
    some(at) => @choices[at] = part
    none => @choices.push(part)
  }
}

// Returns false if every seat is taken.
pub fn Ensemble.add(edit self, arm: Arm, path: Path = :stretch) -> Bool {
  claim if result {
    any choice in @choices { choice.arm == arm and choice.path == path }
  }

  claim result or every seat: Seat {
    any choice in @choices { choice.seat == seat }
  }

  claim every choice in old @choices { @choices.has(choice) }

  seat = @free_seat() else return false
  @put(Part { seat, instrument: seat.instrument, arm, path })
  true
}

pub fn Ensemble.remove(edit self, seat: Seat) {
  claim every choice in @choices { choice.seat != seat }
  claim every choice in old @choices { choice.seat == seat or @choices.has(choice) }

  at = @choices.find_where(choice => choice.seat == seat) else return
  _ = @choices.remove(at)
}

pub fn Ensemble.hand(edit self, seat: Seat, instrument: Instrument) {
  at = @choices.find_where(choice => choice.seat == seat) else return
  @choices[at].instrument = instrument
}

pub fn Ensemble.set_path(edit self, seat: Seat, path: Path) {
  // That player's path is all that changes.
  claim @choices.size == (old @choices).size
  claim every i, choice in old @choices {
    @choices[i] == if choice.seat == seat { Part { ..choice, path } } else { choice }
  }

  at = @choices.find_where(choice => choice.seat == seat) else return
  @choices[at].path = path
}
