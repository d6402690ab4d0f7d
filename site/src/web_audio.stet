// The real speaker, which plays the strings through Web Audio.
import browser
import random
import ./speaker { Sound, Speaker }
import ./strings { Instrument }

type Output { context: AudioContext, input: GainNode }

var output: Output? = none

// Each note is synthesized once, when it's first played.
var recordings = Map<(Instrument, Int), AudioBuffer>()

// This is how far the audio clock is ahead of the page's, in seconds.
var clock_offset = 0.0

const clock_tolerance = 0.05
const room_seconds = 2.2

pub data WebAudio {}

pub WebAudio is Speaker {
  fn wake(self) -> Speaker.wake {
    if await resume() { :ready } else { :unavailable }
  }

  fn play(self, sound: Sound) { schedule(sound) }
}

fn resume() -> Bool {
  if @output is none and window.supports("AudioContext") { @output = open_output() }
  context = @output?.context else return false
  await context.resume() catch _ { return false }
  true
}

// The strings are heard directly and through a room. A compressor evens out the chords, but six
// players in unison can still push it past full scale, so its output is turned down.
fn open_output() -> Output {
  context = AudioContext()
  input = GainNode(context, gain: 0.45)
  room = ConvolverNode(context, buffer: room_echo(context.sample_rate))
  room_level = GainNode(context, gain: 0.4)
  compressor = DynamicsCompressorNode(context, threshold: -12, knee: 10, ratio: 8)
  headroom = GainNode(context, gain: 0.8)
  input.connect(compressor)
  input.connect(room)
  room.connect(room_level)
  room_level.connect(compressor)
  compressor.connect(headroom)
  headroom.connect(context.destination)
  Output { context, input }
}

// A room's echo is much like muffled noise that dies away, and is different in each ear.
fn room_echo(sample_rate: F64) -> AudioBuffer {
  length = (room_seconds * sample_rate).to_int_clamped()
  echo = AudioBuffer(length: length, number_of_channels: 2, sample_rate: sample_rate)
  var noise = random.new(1)
  for channel in 0..2 {
    var samples = List<F32>(), muffled = 0.0
    for i in 0..length {
      muffled += 0.3 * (noise.float() - 0.5 - muffled)
      samples.push(F32(muffled * (-7.0 * F64(i) / F64(length)).exp()))
    }

    echo.copy_to_channel(samples, channel)
  }

  echo
}

fn schedule(sound: Sound) {
  to = @output else return

  // Notes that were sent to a stopped context would all sound at once when it resumed.
  if to.context.state is not :running { return }
  source = AudioBufferSourceNode(to.context, buffer: recording(sound.instrument, sound.pitch))
  panner = StereoPannerNode(to.context, pan: sound.pan)
  source.connect(panner)
  panner.connect(to.input)
  source.start(audio_time(to.context, sound.at))
}

fn recording(instrument: Instrument, pitch: Int) -> AudioBuffer {
  if @recordings.get((instrument, pitch)) is some(known) { return known }
  samples = instrument.pluck(pitch)
  buffer = AudioBuffer(length: samples.size, sample_rate: strings.sample_rate)
  buffer.copy_to_channel(samples, 0)
  @recordings[(instrument, pitch)] = buffer
  buffer
}

// The audio clock moves in jumps, and following each one would make the rhythm uneven. So the
// offset is kept until the two clocks have really parted.
fn audio_time(context: AudioContext, page_time: F64) -> F64 {
  offset = context.current_time - speaker.now()
  if (offset - @clock_offset).abs() > clock_tolerance { @clock_offset = offset }
  max(context.current_time, page_time + @clock_offset)
}
