#!/usr/bin/env node
// Listens to the built page in Chromium. A page test hears which notes are asked for, but not what
// Web Audio makes of them. Here the page's AudioContext is an offline one, so its buttons can be
// pressed at exact moments, and the samples that reach the loudspeakers can be measured.
import assert from "node:assert/strict";
import { after, test } from "node:test";
import { setTimeout as pause } from "node:timers/promises";
import { openSite } from "./support/chromium.mjs";
import { drop, press } from "./support/playing.mjs";

const rate = 48000;
const site = await openSite(process.env.SITE);
after(() => site.close());

// This runs in the page, before the page's own code.
function installRecorder(rate, seconds) {
  const render = OfflineAudioContext.prototype;
  let context = null;

  // Like a phone's, this context is silent until it has been resumed.
  window.AudioContext = class extends OfflineAudioContext {
    isAwake = false;
    constructor() {
      super(2, seconds * rate, rate);
      context = this;
    }
    get state() { return this.isAwake ? "running" : "suspended"; }
    async resume() { this.isAwake = true; }
  };

  // The dance stands still, so that Stop is there to press however slow the machine is.
  const nextFrame = window.requestAnimationFrame.bind(window);
  window.requestAnimationFrame = (draw) => nextFrame(() => draw(0));

  // The context's clock stands still, too, except during these calls.
  let rendering = null;
  function runClock() {
    if (!context?.isAwake) throw new Error("the page hasn't woken its AudioContext");
    if (rendering) render.resume.call(context);
    rendering ??= context.startRendering();
    return rendering;
  }

  window.renderUntil = (at) => Promise.race([context.suspend(at), runClock()]);
  window.renderRest = async () => {
    const sound = await runClock();
    return [0, 1].map((ear) => Array.from(sound.getChannelData(ear)));
  };
}

// `presses` has the buttons to press at each time, in seconds.
async function record(pair, seconds, presses) {
  const tab = await site.openTab();
  await tab.runFirst(installRecorder, rate, seconds);
  await tab.visit(`?pair=${pair}`);
  for (const at of Object.keys(presses).map(Number).sort((a, b) => a - b)) {
    if (at > 0) await tab.run((at) => renderUntil(at), at);
    await press(tab, ...presses[at]);
    await pause(20);
  }

  const [left, right] = await tab.run(() => renderRest());
  await tab.close();
  return { left, right };
}

const during = (ear, from, to) => ear.slice(Math.round(from * rate), Math.round(to * rate));

function peak({ left, right }, from, to) {
  const samples = [left, right].flatMap((ear) => during(ear, from, to));
  return samples.reduce((most, sample) => Math.max(most, Math.abs(sample)), 0);
}

// How strongly a pitch is present. It's in semitones above middle C.
function strength(samples, pitch) {
  const step = (2 * Math.PI * 261.63 * 2 ** (pitch / 12)) / rate;
  let real = 0, imaginary = 0;
  samples.forEach((sample, i) => {
    const tapered = sample * Math.sin((Math.PI * i) / samples.length) ** 2;
    real += tapered * Math.cos(step * i);
    imaginary += tapered * Math.sin(step * i);
  });
  return Math.hypot(real, imaginary) / samples.length;
}

// The strongest pitch within a semitone of `pitch` has to be that one, to a tenth of a semitone.
function assertSings(samples, pitch) {
  const candidates = Array.from({ length: 101 }, (_, i) => pitch + (i - 50) / 50);
  const strengths = candidates.map((it) => strength(samples, it));
  const strongest = Math.max(...strengths);
  const heard = candidates[strengths.indexOf(strongest)];
  assert.ok(Math.abs(heard - pitch) <= 0.1, `heard pitch ${heard}, and not ${pitch}`);
  assert.ok(strongest > 0.005, `pitch ${pitch} is too faint, at ${strongest}`);
}

function assertAudible(sound, from, to) {
  const level = peak(sound, from, to);
  assert.ok(0.1 < level && level < 0.9, `the peak from ${from} s to ${to} s is ${level}`);
}

function assertQuieterThan(limit, sound, from, to) {
  const level = peak(sound, from, to);
  assert.ok(level < limit, `the peak from ${from} s to ${to} s is ${level}`);
}

const silence = 0.0001;

// Kai and Nalu have eight beats of half a second, and Lani and Koa clash from the start. Bow is two
// semitones above a pair's key, and Moo is the key itself.
const kaiAndNalu = { number: 1, key: 1 };
const laniAndKoa = { number: 2, key: 2 };

test("every beat of a dance can be heard, and then its echo dies away", async () => {
  const sound = await record(kaiAndNalu.number, 7, { 0: ["Listen"] });
  assertQuieterThan(silence, sound, 0, 0.05);
  for (let beat = 0; beat < 8; beat++) assertAudible(sound, 0.2 + beat / 2, 0.5 + beat / 2);
  assert.ok(peak(sound, 4.3, 4.5) > 10 * silence, "there's no echo");
  assertQuieterThan(silence, sound, 6, 7);
});

test("a beat in unison is a true octave, with each bird on its own side", async () => {
  const sound = await record(kaiAndNalu.number, 1, { 0: ["Listen"] });
  const [left, right] = [sound.left, sound.right].map((ear) => during(ear, 0.1, 0.55));
  const bow = kaiAndNalu.key + 2;
  assertSings(left, bow);
  assertSings(right, bow - 12);
  assert.ok(strength(right, bow - 12) > 2 * strength(left, bow - 12));
});

test("in a clash, the upper bird is flat and the lower is sharp", async () => {
  const sound = await record(laniAndKoa.number, 1, { 0: ["Listen"] });
  assertSings(during(sound.left, 0.1, 0.55), laniAndKoa.key + 2 - 0.4);
  assertSings(during(sound.right, 0.3, 0.55), laniAndKoa.key - 12 + 0.4);
});

for (const button of ["Stop", "Sound"]) {
  test(`${button} quiets what's sounding, and all that was still to come`, async () => {
    const sound = await record(kaiAndNalu.number, 5, { 0: ["Listen"], 0.75: [button] });
    assertAudible(sound, 0.55, 0.75);
    assertQuieterThan(0.04, sound, 0.9, 2.6);
    assertQuieterThan(silence, sound, 2.6, 5);
  });
}

test("Sound brings back a dance that began without it", async () => {
  const presses = { 0: ["Choose Flap", "Sound", "Listen"], 2: ["Sound"] };
  const sound = await record(kaiAndNalu.number, 4, presses);
  assertQuieterThan(0.04, sound, 0.2, 2.05);
  for (let beat = 0; beat < 4; beat++) assertAudible(sound, 2.2 + beat / 2, 2.5 + beat / 2);
});

test("after Stop, Listen starts the dance afresh, and the old one stays quiet", async () => {
  const fresh = await record(kaiAndNalu.number, 5, { 0: ["Listen"] });
  const again = await record(kaiAndNalu.number, 7, { 0: ["Listen", "Stop"], 2: ["Listen"] });
  assertQuieterThan(0.04, again, 0.2, 2.05);
  assertAudible(again, 2.05, 2.25);

  // A new limiter takes a moment to open, so the first dance on a page begins a little quieter.
  for (let at = 0.25; at < 4; at += 0.25) {
    const difference = peak(again, 2 + at, 2.25 + at) - peak(fresh, at, at + 0.25);
    assert.ok(Math.abs(difference) < 0.001, `${at} s in, the peaks differ by ${difference}`);
  }
});

test("Listen cuts off a gesture that's still being sung", async () => {
  const alone = await record(kaiAndNalu.number, 1, { 0: ["Choose Flap"] });
  const cut = await record(kaiAndNalu.number, 1, { 0: ["Choose Flap", "Listen"] });
  const [whole, left] = [alone, cut]
    .map((sound) => strength(during(sound.left, 0.23, 0.46), kaiAndNalu.key + 7));
  assert.ok(left < whole / 10, `Flap is at ${left}, and would have been at ${whole}`);
});

test("a match is danced to its closing chord, without clipping", async () => {
  const sound = await record(kaiAndNalu.number, 6, { 0: drop("Sway") });
  assertAudible(sound, 0, 6);
  assertAudible(sound, 3.8, 4.3);
  assertSings(during(sound.left, 4.05, 4.6), kaiAndNalu.key + 24);
});
