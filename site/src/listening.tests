// A speaker for tests to listen to.
import ./speaker { Sound, Speaker }
import ./strings { Instrument }

pub data FakeSpeaker { is_working: Bool = true }

pub FakeSpeaker is Speaker {
  fn wake(self) -> Speaker.wake {
    if @is_working { :ready } else { :unavailable }
  }

  fn play(self, _sound: Sound) {}
}

pub fn heard(instrument: Instrument) -> List<Sound> {
  Speaker.play.calls.map(call => call.args.sound).filter(sound => sound.instrument == instrument)
}

pub fn pitches(instrument: Instrument) -> List<Int> { heard(instrument).map(sound => sound.pitch) }
