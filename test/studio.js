// Records the page exactly, however busy the machine is. Its clock and timers move only when the
// test says, and the audio graph that it builds is rendered afterward, by Chromium's own Web Audio.
{
  const rate = 44100; // This isn't the strings' own rate, so mixing the two up would be heard.
  const block = 512;

  let pageMs = 100000;
  let audioMs = 0;
  let lastTimer = 0;
  const timers = new Map();
  let context;

  performance.now = () => pageMs;
  window.clearTimeout = id => timers.delete(id);
  window.setTimeout = (run, ms = 0) => {
    timers.set(++lastTimer, { run, at: pageMs + ms });
    return lastTimer;
  };

  // It has to be resumed, as in the strictest browsers, and its clock moves a block at a time.
  window.AudioContext = class extends OfflineAudioContext {
    state = "suspended";

    constructor() {
      super(2, studio.seconds * rate, rate);
      context = this;
    }

    get currentTime() {
      return (Math.floor((audioMs / 1000) * (rate / block)) * block) / rate;
    }

    async resume() {
      this.state = "running";
    }
  };

  const settle = () => scheduler.postTask(() => {}, { priority: "background" });

  const skip = ms => {
    pageMs += ms;
    if (context?.state === "running") audioMs += ms;
  };

  const encoded = samples =>
    new Promise(resolve => {
      const reader = new FileReader();
      reader.onload = () => resolve(reader.result.split(",")[1]);
      reader.readAsDataURL(new Blob([samples]));
    });

  window.studio = {
    // How much is recorded. Set it before the first sound.
    seconds: 12,

    async wait(ms) {
      await settle();
      for (let waited = 0; waited < ms; waited++) {
        skip(1);
        for (const [id, timer] of [...timers]) {
          if (timer.at > pageMs || !timers.delete(id)) continue;
          timer.run();
          await settle();
        }
      }
    },

    // Time passes, but the page is too busy to run its timers.
    stall: skip,

    // The device stops the sound for a while, as a phone does for a call.
    async interrupt(ms) {
      context.state = "suspended";
      await this.wait(ms);
      context.state = "running";
    },

    async recording() {
      const buffer = await context.startRendering();
      const [left, right] = await Promise.all([0, 1].map(i => encoded(buffer.getChannelData(i))));
      return { left, right, rate };
    },
  };
}
