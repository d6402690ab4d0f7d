import math { tau }

// How strongly a frequency sounds in the first fifth of a second.
fn strength_at(samples: [F32], frequency: F64) -> F64 {
  var real = 0.0, imaginary = 0.0
  for i, sample in samples[..9600] {
    phase = tau * frequency * F64(i) / sample_rate
    windowed = F64(sample) * (1.0 - (tau * F64(i) / 9600.0).cos())
    real += windowed * phase.cos()
    imaginary += windowed * phase.sin()
  }

  real.hypot(imaginary)
}

fn peak(samples: [F32]) -> F64 {
  var most = 0.0
  for sample in samples { most = max(most, F64(sample).abs()) }
  most
}

expect Instrument.all.map(instrument => instrument.frequency(69))
  == [440.0, 440.0, 440.0, 880.0, 220.0]

// The lowest and highest notes that can be typed are Cb2 and B#6, which are 35 and 96.
test "every string is in tune to within three cents" {
  instrument = Instrument.all[each(0..Instrument.all.size)]
  pitch = each(35, 57, 69, 84, 96)
  samples = instrument.pluck(pitch)
  wanted = instrument.frequency(pitch)
  six_cents = (6.0 / 1200.0).exp2()
  expect strength_at(samples, wanted) > strength_at(samples, wanted * six_cents)
  expect strength_at(samples, wanted) > strength_at(samples, wanted / six_cents)
}

test "a note starts from silence, rings without clipping, and dies away" {
  samples = Instrument.all[each(0..Instrument.all.size)].pluck(each(35, 60, 96))
  expect samples.first() == 0.0 and samples.last() == 0.0
  expect 0.15 < peak(samples) < 1.0
  expect peak(samples[9600..]) > 0.02
  expect peak(samples[samples.size - 4800..]) < 0.002
}
