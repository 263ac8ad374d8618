// listen.py puts this in the built page, ahead of the page's own script. It plays to each ending, and
// posts back the sound and the times at which things happened. The clock is its own and the sound is
// rendered offline, so a slow machine hears just what a fast one does.
const sampleRate = 32000;
const longestSeconds = 125;
const frameMillis = 20;

let now = 0;
let frames = new Map();
let lastFrameId = 0;
window.requestAnimationFrame = callback => {
  frames.set(++lastFrameId, callback);
  return lastFrameId;
};
window.cancelAnimationFrame = id => frames.delete(id);
Object.defineProperty(Event.prototype, "timeStamp", { get: () => now });

const tape = new OfflineAudioContext(2, sampleRate * longestSeconds, sampleRate);
Object.defineProperty(tape, "currentTime", { get: () => now / 1000 });
Object.defineProperty(tape, "state", { value: "running" });
window.AudioContext = function () { return tape; };

// Nothing is rendered until the end, so a later stop would bring back a horn that had already stopped.
const stop = OscillatorNode.prototype.stop;
OscillatorNode.prototype.stop = function (time) {
  if (this.stopsAt <= tape.currentTime) return;
  this.stopsAt = time;
  stop.call(this, time);
};

const settle = () => new Promise(resolve => setTimeout(resolve));
const find = selector => document.querySelector(selector);

async function wait(millis) {
  for (const end = now + millis; now < end; ) {
    now += frameMillis;
    const due = frames;
    frames = new Map();
    due.forEach(callback => callback(now));
    await settle();
  }
}

async function until(condition) {
  while (!condition()) {
    if (now > longestSeconds * 1000) throw new Error(`this never came true: ${condition}`);
    await wait(frameMillis);
  }
}

const untilHeFinishes = () => until(() => /Your turn|thrown back/.test(find(".prompt")?.textContent));

async function click(label) {
  const buttons = [...document.querySelectorAll("button")];
  buttons.find(button => (button.ariaLabel ?? button.textContent) === label).click();
  await settle();
  await wait(frameMillis);
}

function point(type, across, pitch) {
  const box = find("#stave").getBoundingClientRect();
  find("#stave").dispatchEvent(new PointerEvent(type, {
    bubbles: true,
    pointerId: 1,
    clientX: box.x + box.width * across,
    clientY: box.y + box.height * (260 - 10 * pitch) / 280,
  }));
}

// Draws a staircase, resting on each step so that its pitch can be measured.
async function drawSteps(pitches, stepMillis) {
  point("pointerdown", 0.1, pitches[0]);
  for (const [i, pitch] of pitches.entries()) {
    point("pointermove", 0.1 + 0.8 * i / pitches.length, pitch);
    point("pointermove", 0.1 + 0.8 * (i + 1) / pitches.length, pitch);
    await wait(stepMillis);
  }
  point("pointerup", 0.9, pitches.at(-1));
  await wait(frameMillis);
}

async function reply(labels) {
  for (const label of labels) {
    await untilHeFinishes();
    await click(label);
  }
}

async function quarrel({ pitches, stepMillis, slowStepMillis }) {
  const times = {};
  const mark = name => { times[name] = now / 1000; };

  while (!find(".topics")) await settle();
  await click("The Dishes");
  await untilHeFinishes();
  mark("drawn");
  await drawSteps(pitches, stepMillis);
  await reply(["Plea"]);
  await until(() => find("#trombone-balloon.thrown"));
  mark("thrown_back");
  await reply(["Protest", "Protest", "Protest", "Protest"]);
  await until(() => find(".slam"));
  mark("slammed");
  await wait(2000);

  await click("Try it again");
  await click("Start over");
  await until(() => find("#trombone-balloon"));
  await wait(200);
  mark("left");
  await click("New quarrel");
  await wait(2000);

  await click("The Solo");
  await reply(["Joke", "Joke"]);
  await until(() => find(".curtain"));
  mark("sulk");
  await wait(6000);

  await click("Try it again");
  await click("Start over");
  await reply(["Imitation", "Plea", "Imitation", "Joke", "Plea", "Joke"]);
  await until(() => find(".curtain"));
  mark("duet");
  await wait(14000);
  await click("New quarrel");

  find("[role=switch]").click();
  await click("The Dishes");
  await untilHeFinishes();
  mark("unhurried");
  await drawSteps(pitches, slowStepMillis);
  await click("New quarrel");
  await click("Start a new one");
  await wait(2000);

  await click("Sound");
  mark("muted");
  await click("The Dishes");
  await untilHeFinishes();
  return times;
}

async function record() {
  const times = await quarrel(JSON.parse(new URLSearchParams(location.search).get("line")));
  const sound = await tape.startRendering();
  await fetch("/left", { method: "POST", body: sound.getChannelData(0) });
  await fetch("/right", { method: "POST", body: sound.getChannelData(1) });
  return { times, sampleRate };
}

record()
  .catch(error => ({ error: error.stack }))
  .then(report => fetch("/report", { method: "POST", body: JSON.stringify(report) }));
