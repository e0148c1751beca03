#!/usr/bin/env node
// The printout has every cue of a song near every limit, in type that can be read.
import assert from "node:assert";
import { withTab } from "./chromium.mjs";
import { repeatedBar } from "./songs.mjs";

function smallestType(selector) {
  const sizes = [...document.querySelectorAll(selector)].map((it) => getComputedStyle(it).fontSize);
  return Math.min(...sizes.map(parseFloat));
}

// Twelve beats of eight notes are all that a voice's bar can hold. The women enter together in
// eighths and the men in fifteenths. All four meet only on the beat, so each beat has 15 cues.
const women = `(${"d:la ".repeat(8)})`.repeat(12);
const men = `(d:la ${"d:la*2 ".repeat(7)})`.repeat(12);
const lines = [women, women, men, men];
const song = repeatedBar({ title: "Every limit", barCount: 100, steps: 12, lines });

await withTab(async (tab) => {
  await tab.emulate("print", "light");
  const syllables = await tab.run(smallestType, ".syllable");
  await tab.click("Cues");
  const cues = await tab.run(smallestType, ".cues :is(th, td), .cues :is(th, td) *");
  assert(syllables <= cues && cues < Infinity, `cues are ${cues} pixels, and syllables ${syllables}`);

  await tab.emulate("screen", "light");
  await tab.openSong(song);

  // The browser prints what's there as soon as its event has been heard, without waiting.
  const printed = await tab.run(() => {
    dispatchEvent(new Event("beforeprint"));
    const texts = (selector) => [...document.querySelectorAll(selector)].map((it) => it.textContent);
    return { bars: texts(".cue-bar"), counts: texts(".cue-count") };
  });
  assert.equal(printed.bars.length, 100 * 12 * 15);
  assert(printed.bars.every((number, row) => number === `${Math.floor(row / (12 * 15)) + 1}`));
  assert.equal(printed.counts.at(-1), "Step 12, 106 of 120");
});
