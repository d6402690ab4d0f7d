// A speaker for tests to listen to.
import ./speaker { Sound, Speaker }
import ./strings { Instrument }

pub data FakeSpeaker { is_working: Bool = true }

pub FakeSpeaker is Speaker {
  fn wake(self) -> Speaker.wake {
    if @is_working { :ready } else { :unavailable }
  }

  fn play(self, _sound: Sound) {}
}

pub fn heard(instrument: Instrument) -> List<Sound> {
  Speaker.play.calls.map(call => call.args.sound).filter(sound => sound.instrument == instrument)
}

pub fn pitches(instrument: Instrument) -> List<Int> { heard(instrument).map(sound => sound.pitch) }

pub fn are_spaced(sounds: [Sound], seconds: F64) -> Bool {
  for i in 1..sounds.size {
    if (sounds[i].at - sounds[i - 1].at - seconds).abs() > 0.0001 { return false }
  }

  sounds.size > 1
}

// The first four players, as an old link has them, each on their whole arm.
pub const whole_arms = "sky.harp.1.8_mint.mandolin.4.13_rose.guitar.2.21_violet.bass.12.34"

// These 31 notes rise by semitones from pitch 48, so a pitch tells which seed was played.
pub const chromatic =
  "C3 Db3 D3 Eb3 E3 F3 Gb3 G3 Ab3 A3 Bb3 B3 C Db D Eb E F Gb G Ab A Bb B C5 Db5 D5 Eb5 E5 F5 Gb5"

// The seed is numbered from 0, as in the code.
pub fn chromatic_pitch(seed: Int) -> Int { 48 + seed % 31 }

// Expects that an instrument played these seeds of the chromatic melody, after this many notes. The
// seeds are numbered from 1, as on the page.
pub fn expect_seeds(instrument: Instrument, numbers: [Int], after: Int = 0) {
  played = pitches(instrument)
  expect played.size >= after + numbers.size
  expect played[after..after + numbers.size] == numbers.map(number => chromatic_pitch(number - 1))
}
