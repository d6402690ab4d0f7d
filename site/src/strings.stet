// Plucked strings, synthesized by Karplus and Strong's method. A wave goes round a loop that's one
// period long, and loses a little of its edge each time.
import math { pi }
import random

// `octave` is where the instrument sounds, from the written note. `ring` is the seconds that a note
// takes to die away. `bite` is how hard the pick is, and `picked_at` how far along the string.
pub table Instrument | title: Str | octave: Int | ring: F64 | bite: F64 | picked_at: F64
    | level: F64 {
  harp     | "Harp"     | 0  | 2.8 | 0.10 | 0.42 | 0.8
  guitar   | "Guitar"   | 0  | 2.4 | 0.30 | 0.22 | 0.8
  koto     | "Koto"     | 0  | 1.6 | 0.80 | 0.08 | 0.8
  mandolin | "Mandolin" | 1  | 2.0 | 0.45 | 0.14 | 0.55
  bass     | "Bass"     | -1 | 3.6 | 0.12 | 0.18 | 1.0
}

pub const sample_rate = 48_000.0

// A note ends when it's a thousandth as strong as it began.
const final_strength = 0.001

// These fades, in samples, keep a note from clicking at either end.
const fade_in = 48.0
const fade_out = 2400.0

pub fn Instrument.frequency(self, pitch: Int) -> F64 {
  440.0 * (F64(pitch + 12 * @octave - 69) / 12.0).exp2()
}

// The samples of one whole note.
pub fn Instrument.pluck(self, pitch: Int) -> List<F32> {
  var string = Vibration(self, @frequency(pitch))
  length = (@ring * sample_rate).to_int_clamped()
  var samples = List<F32>()
  for i in 0..length {
    fade = min(1.0, min(F64(i) / fade_in, F64(length - 1 - i) / fade_out))
    samples.push(F32(string.next_sample() * fade * @level))
  }

  samples
}

type Vibration {
  wave: List<F64>,
  kept_each_lap: F64,
  smoothing: F64,
  tuning: F64,
  at: Int = 0,
  last_sample: F64 = 0.0,
  last_damped: F64 = 0.0,
  last_tuned: F64 = 0.0,
}

fn Vibration.new(instrument: Instrument, frequency: F64) -> Vibration {
  // A high note laps more often, so it has to be smoothed less or it would be just a click.
  smoothing = 0.5 * min(1.0, (400.0 / frequency).powi(2))

  // The smoothing delays the wave a little, and the loop holds only whole samples. An all-pass
  // filter makes up the fraction that's left, without which high notes would be out of tune.
  delay = sample_rate / frequency - smoothing
  whole = (delay - 0.5).floor()
  fraction = delay - whole
  half_step = pi * frequency / sample_rate
  Vibration {
    wave: pulled_string(instrument, whole.to_int_clamped()),
    kept_each_lap: final_strength.pow(1.0 / (instrument.ring * frequency)),
    smoothing,
    tuning: ((1.0 - fraction) * half_step).sin() / ((1.0 + fraction) * half_step).sin(),
  }
}

fn Vibration.next_sample(edit self) -> F64 {
  sample = @wave[@at]
  damped = @kept_each_lap * (sample + @smoothing * (@last_sample - sample))
  tuned = @tuning * (damped - @last_tuned) + @last_damped
  (@last_sample, @last_damped, @last_tuned) = (sample, damped, tuned)
  @wave[@at] = tuned
  @at = (@at + 1) % @wave.size
  sample
}

// The string's shape as it's let go, which is a triangle that's roughened by the pick. It's
// centered on zero, since any offset would be heard as a thump.
fn pulled_string(instrument: Instrument, length: Int) -> List<F64> {
  var noise = random.new(1), roughness = 0.0, shape = List<F64>()
  for i in 0..length {
    along = F64(i) / F64(length)
    triangle = min(along / instrument.picked_at, (1.0 - along) / (1.0 - instrument.picked_at))
    roughness += instrument.bite * (noise.float() - 0.5 - roughness)
    shape.push(0.8 * (triangle + roughness))
  }

  mean = shape.sum() / F64(length)
  shape.map(height => height - mean)
}
