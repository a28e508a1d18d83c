#!/usr/bin/env node
// Listens to the built page in Chromium. A page test can't hear Web Audio, and has no real worker.
import assert from "node:assert/strict";
import { withPage } from "./support/chromium.mjs";

// This runs in the page before its own script. It taps all that's sent to the loudspeakers.
function installEar() {
  let context, channels = [];
  window.AudioContext = class extends AudioContext {
    constructor(options) {
      super(options);
      context = this;
      const tap = new GainNode(this);
      const splitter = tap.connect(new ChannelSplitterNode(this));
      channels = [0, 1].map((side) => splitter.connect(new AnalyserNode(this), side));
      tap.connect(this.destination);
      Object.defineProperty(this, "destination", { value: tap });
    }
  };

  function energy(channel) {
    const samples = new Float32Array(channel.fftSize);
    channel.getFloatTimeDomainData(samples);
    return samples.reduce((sum, sample) => sum + sample * sample, 0);
  }

  window.yearOfNextSound = async () => {
    await until("a sound", () => channels.some((it) => energy(it) > 0));
    return document.querySelector("#year").textContent;
  };

  // The energy on each side for half a second, once the sound that's on its way has passed. It
  // goes by the audio's own clock, so a slow machine hears the same.
  window.listen = async () => {
    const start = context.currentTime + 0.25;
    await until("the audio's clock", () => context.currentTime > start);
    const heard = { left: 0, right: 0 };
    await until("the audio's clock", () => {
      heard.left += energy(channels[0]);
      heard.right += energy(channels[1]);
      return context.currentTime > start + 0.5;
    });
    return heard;
  };

  // The left side's greatest strength (RMS), from now until the years have stopped playing, and for
  // long enough after that to hear a call that ran on.
  window.loudestToTheEnd = async () => {
    let most = 0, end;
    await until("the last year's end", () => {
      most = Math.max(most, energy(channels[0]) / channels[0].fftSize);
      if (document.querySelector("#bury").disabled) return false;
      end ??= context.currentTime + 2.5;
      return context.currentTime > end;
    });
    return Math.sqrt(most);
  };
}

// Runs in the page: buries the first eggs, and presses some buttons once they start to sing.
async function interruptSummer(labels) {
  await click("5 years in Orchard");
  await click("Bury 400 eggs");
  const year = await yearOfNextSound();
  for (const label of labels) await click(label);
  return { year, ...(await listen()) };
}

// Runs in the page: meets the first commission, and presses some buttons before its call is due.
async function hearFirstCall(labels) {
  await click("Bury 400 eggs");
  await yearOfNextSound();
  for (const label of labels) await click(label);
  if (labels.length > 0) await listen(); // This lets the sound that's on its way pass.
  return loudestToTheEnd();
}

// Runs in the page: plays all 221 years by habit, and has Chromium decode the saved chorus.
async function saveWholeChorus() {
  for (let generation = 0; generation < 13; generation++) {
    await click("Bury ");
    await click("Skip");
  }

  let file;
  const addressOf = URL.createObjectURL;
  URL.createObjectURL = (saved) => addressOf((file = saved));
  await click("Save the chorus");
  await until("the file", () => file);
  const decoder = new OfflineAudioContext(2, 1, 44_100);
  const chorus = await decoder.decodeAudioData(await file.arrayBuffer());

  // Sixteen silent years last over two and a half seconds.
  let summers = 0, silence = 0;
  for (const sample of chorus.getChannelData(0)) {
    if (sample !== 0 && silence > 2.5 * 44_100) summers++;
    silence = sample === 0 ? silence + 1 : 0;
  }
  return { channels: chorus.numberOfChannels, summers };
}

await withPage(process.env.SITE, installEar, async ({ inNewGame }) => {
  const { year, left, right } = await inNewGame(interruptSummer, []);
  assert.equal(year, "1808", "the first sound comes when the brood does");
  assert.ok(left > right && right > 0, `the orchard sings on, to the left: ${left}, ${right}`);

  for (const labels of [["Skip"], ["Sound"], ["New game", "Start again"]]) {
    const heard = await inNewGame(interruptSummer, labels);
    assert.deepEqual(heard, { year: "1808", left: 0, right: 0 }, `${labels[0]} silences a summer`);
  }

  // That summer's chorus stays under 0.09, and its call reaches 0.22.
  const call = await inNewGame(hearFirstCall, []);
  assert.ok(call > 0.16, `the call is heard over the chorus before it: ${call}`);
  assert.equal(await inNewGame(hearFirstCall, ["Skip"]), 0, "Skip silences the call");

  assert.deepEqual(await inNewGame(saveWholeChorus), { channels: 2, summers: 13 });
});
