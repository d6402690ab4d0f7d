// When each arm is plucked. Time is counted in ticks.
import ./arms { Arm }

pub const ticks_per_beat = 16
const half_beat = ticks_per_beat / 2

// Notes that come any quicker than this would blur.
const shortest_stride = 6

// An arm waits about a tick for each seed that it skips, so the playheads spread outward together,
// as the flower grew. `free` keeps that exactly, which sets 8 against 13 against 21. `steady`
// rounds it to half beats.
pub table Rhythm | title: Str {
  steady         | "On the beat"
  free           | "As it grew"
}

// The ticks from one of an arm's notes to the next.
pub fn Rhythm.stride(self, arm: Arm) -> Int {
  claim result >= shortest_stride
  claim if self is :free and arm.family >= 6 { result == arm.family }

  // Half a beat is 8 ticks. A steady stride is the nearest number of those, but at least one.
  claim if self is :steady { result % 8 == 0 and (result - max(8, arm.family)).abs() <= 4 }

  match self {
    :steady => max(1, (arm.family + half_beat / 2) / half_beat) * half_beat
    :free => shortest_stride.ceil_div(arm.family) * arm.family
  }
}

// An arm that starts farther out comes in later, so a family's arms are strummed in turn.
pub fn Rhythm.is_due(self, arm: Arm, tick: Int) -> Bool {
  delay = match self {
    :steady => arm.first / half_beat * half_beat
    :free => arm.first
  }

  tick % @stride(arm) == delay % @stride(arm)
}

// No arm falls silent or stumbles. It comes in within its first stride, and then plays exactly once
// a stride.
pub proof fn every_arm_keeps_its_pace(rhythm: Rhythm, arm: Arm, tick: Size) {
  spec stride = rhythm.stride(arm)
  claim any first in 0..stride { rhythm.is_due(arm, first) }
  claim if rhythm.is_due(arm, tick) {
    every wait in 1..=stride { rhythm.is_due(arm, tick + wait) == (wait == stride) }
  }

  // This is the tick on which it comes in.
  prove rhythm.is_due(arm, (if rhythm is :free { arm.first } else { arm.first / 8 * 8 }) % stride)
}

// A tempo is in beats a minute.
pub type Tempo = Int where slowest <= it <= fastest

pub const slowest = 50
pub const fastest = 200

pub fn seconds_per_tick(tempo: Tempo) -> F64 { 60.0 / F64(tempo * ticks_per_beat) }
