// listen.py puts this in the built page, ahead of the page's own script. It plays to each ending, and
// gives back the sound and the times at which things happened. The clock is its own and the sound is
// rendered offline, so a slow machine hears just what a fast one does.
const sampleRate = 32000;
const longestSeconds = 125;
const frameMillis = 20;

let now = 0;
let frames = new Map();
let lastFrameId = 0;
window.requestAnimationFrame = callback => {
  frames.set(++lastFrameId, callback);
  return lastFrameId;
};
window.cancelAnimationFrame = id => frames.delete(id);
Object.defineProperty(Event.prototype, "timeStamp", { get: () => now });

const tape = new OfflineAudioContext(2, sampleRate * longestSeconds, sampleRate);
Object.defineProperty(tape, "currentTime", { get: () => now / 1000 });
Object.defineProperty(tape, "state", { value: "running" });
window.AudioContext = function () { return tape; };

// Nothing is rendered until the end, so a later stop would bring back a horn that had already stopped.
const stop = OscillatorNode.prototype.stop;
OscillatorNode.prototype.stop = function (time) {
  if (this.stopsAt <= tape.currentTime) return;
  this.stopsAt = time;
  stop.call(this, time);
};

const settle = () => new Promise(resolve => setTimeout(resolve));

async function wait(millis) {
  for (const end = now + millis; now < end; ) {
    now += frameMillis;
    const due = frames;
    frames = new Map();
    due.forEach(callback => callback(now));
    await settle();
  }
}

async function until(condition) {
  while (!condition()) {
    if (now > longestSeconds * 1000) throw new Error(`this never came true: ${condition}`);
    await wait(frameMillis);
  }
}

async function press(...labels) {
  for (const label of labels) {
    await until(() => canPress(label));
    button(label).click();
    await settle();
    await wait(frameMillis);
  }
}

function point(type, across, pitch) {
  const box = find("#stave").getBoundingClientRect();
  find("#stave").dispatchEvent(new PointerEvent(type, {
    bubbles: true,
    pointerId: 1,
    clientX: box.x + box.width * across,
    clientY: box.y + box.height * (260 - 10 * pitch) / 280,
  }));
}

// Draws a staircase, resting on each step so that its pitch can be measured.
async function drawSteps(pitches, stepMillis) {
  point("pointerdown", 0.1, pitches[0]);
  for (const [i, pitch] of pitches.entries()) {
    point("pointermove", 0.1 + 0.8 * i / pitches.length, pitch);
    point("pointermove", 0.1 + 0.8 * (i + 1) / pitches.length, pitch);
    await wait(stepMillis);
  }
  point("pointerup", 0.9, pitches.at(-1));
  await wait(frameMillis);
}

async function quarrel({ pitches, stepMillis, slowStepMillis }) {
  const times = {};
  const mark = name => { times[name] = now / 1000; };

  await press("The Dishes");
  await until(heHasFinished);
  mark("drawn");
  await drawSteps(pitches, stepMillis);
  await press("Plea");
  await until(() => find("#trombone-balloon.thrown"));
  mark("thrown_back");
  await press("Protest", "Protest", "Protest", "Protest");
  await until(() => find(".slam"));
  mark("slammed");
  await wait(2000);

  await press("Try it again", "Start over");
  await until(() => find("#trombone-balloon"));
  await wait(200);
  mark("left");
  await press("New quarrel");
  await wait(2000);

  await press("The Solo");
  await press("Joke", "Joke");
  await until(() => find(".curtain"));
  mark("sulk");
  await wait(6000);

  await press("Try it again", "Start over");
  await press("Imitation", "Plea", "Imitation", "Joke", "Plea", "Joke");
  await until(() => find(".curtain"));
  mark("duet");
  await wait(14000);
  await press("New quarrel");

  find("[role=switch]").click();
  await press("The Dishes");
  await until(heHasFinished);
  mark("unhurried");
  await drawSteps(pitches, slowStepMillis);
  await press("New quarrel", "Start a new one");
  await wait(2000);

  await press("Sound");
  mark("muted");
  await press("The Dishes");
  await until(heHasFinished);
  return times;
}

function toBase64(samples) {
  const reader = new FileReader();
  reader.readAsDataURL(new Blob([samples]));
  return new Promise(resolve => { reader.onload = () => resolve(reader.result.split(",")[1]); });
}

async function record(line) {
  const times = await quarrel(line);
  const sound = await tape.startRendering();
  const channels = await Promise.all([0, 1].map(side => toBase64(sound.getChannelData(side))));
  return { times, sampleRate, channels };
}
