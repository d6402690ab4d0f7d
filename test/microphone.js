// Listens to a real AudioContext, just before its sound leaves for the device.
{
  const destination = Object.getOwnPropertyDescriptor(BaseAudioContext.prototype, "destination");
  let analyser;
  Object.defineProperty(AudioContext.prototype, "destination", {
    get() {
      analyser ??= new AnalyserNode(this, { fftSize: 16384 });
      analyser.connect(destination.get.call(this));
      return analyser;
    },
  });

  // The last third of a second, if a note was ringing and dying away all through it.
  window.ringingNote = () => {
    if (!analyser) return null;
    const samples = new Float32Array(analyser.fftSize);
    analyser.getFloatTimeDomainData(samples);
    const peak = part => Math.max(...part.map(Math.abs));
    const start = peak(samples.subarray(0, 1024));
    if (start < 0.05 || peak(samples) > 1.5 * start) return null;
    return { samples: [...samples], rate: analyser.context.sampleRate };
  };
}
