// Where the sound goes. It's a port, so that tests can listen.
import ./strings { Instrument }

// `at` is on the clock that `now` reads, and `pan` goes from -1 on the left to 1 on the right.
pub data Sound { instrument: Instrument, pitch: Int, at: F64, pan: F64 = 0.0 }

pub port Speaker {
  // A browser allows sound only after a click or a key press, so call this from one.
  wake() within 5s -> ready | unavailable
  play(sound: Sound)
}

// The page's clock, in seconds.
pub fn now() -> F64 { F64(Clock.monotonic_micros()) / 1_000_000.0 }
