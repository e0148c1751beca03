#!/usr/bin/env node
// A long song keeps exact time in real Chromium, however long its chart takes to draw. This listens
// for over two minutes, and needs the machine to itself:
//
//     stet build && SITE=site/tmp/site slow/steady_playback.mjs
import assert from "node:assert";
import { setTimeout as sleep } from "node:timers/promises";
import { withTab } from "../test/chromium.mjs";
import { repeatedBar } from "../test/songs.mjs";

// A bar is 32 notes of a quarter of a second.
const lines = Array(4).fill("(d:a r:b)".repeat(4));
const song = repeatedBar({ title: "A hundred bars", tempo: 120, barCount: 100, steps: 4, lines });
const [notesInBar, barsHeard] = [32, 17];

// Notes when each oscillator is to start, and how far off that was when it was told.
function listenIn() {
  window.notes = [];
  const { start } = OscillatorNode.prototype;
  OscillatorNode.prototype.start = function (time) {
    window.notes.push({ time, lead: time - this.context.currentTime });
    start.call(this, time);
  };
}

// Her keys come in bursts, and don't wait for the page to take them.
async function typeSyllables(tab) {
  await tab.run(() => document.querySelector("#syllable-1").focus());
  const keys = [];
  for (const text of "siyahamba") {
    keys.push(tab.send("Input.dispatchKeyEvent", { type: "keyDown", text }));
    await sleep(100);
  }
  await Promise.all(keys);
  await tab.run(() => document.activeElement.blur());
}

async function check(name, { width, slowness = 1, meanwhile }) {
  await withTab(async (tab) => {
    await tab.resize(width, 900);
    await tab.openSong(song);
    await tab.run(listenIn);
    await tab.send("Emulation.setCPUThrottlingRate", { rate: slowness });

    // The speakers only start for a click that counts as hers.
    const expression = `document.querySelector(".play").click()`;
    await tab.send("Runtime.evaluate", { expression, userGesture: true });
    while ((await tab.run(() => window.notes.length)) < notesInBar * barsHeard) {
      await meanwhile?.(tab);
      await sleep(700);
    }

    const notes = (await tab.run(() => window.notes)).slice(0, notesInBar * barsHeard);
    const starts = notes.filter((_, i) => i % notesInBar === 0).map((it) => it.time);
    const pauses = starts.slice(1).map((time, i) => time - starts[i] - 2);
    const uneven = pauses.filter((pause) => Math.abs(pause) > 1e-6);
    const spare = Math.min(...notes.slice(notesInBar).map((it) => it.lead));
    console.log(`${name}: ${uneven.length} pauses, and ${spare.toFixed(2)} s to spare`);
    if (uneven.length > 0 || notes.some((it) => it.lead < 0)) failed.push(name);
  });
}

const failed = [];
await check("untouched", { width: 1280 });
await check("while she types", { width: 1280, meanwhile: typeSyllables });
await check("on a slow phone", { width: 390, slowness: 4 });
assert.deepEqual(failed, []);
