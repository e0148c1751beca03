#!/usr/bin/env node
// Paper gets the whole of the view that's showing, however the print is begun.
import assert from "node:assert";
import { withTab } from "./chromium.mjs";

// Each bar has four cues, since the Leader and the Alto sing `d:a r:b m:c f:d`.
function duet(barCount) {
  const beats = [..."drmf"].map((degree, i) => {
    return { body: { single: { note: { pitch: { degree, octave: 0 }, syllable: "abcd"[i] } } } };
  });
  const rest = { beats: [{ body: { single: "rest" } }] };
  const bar = { steps: 4, lines: [{ beats }, { beats }, rest, rest] };
  return { title: `${barCount} bars`, key: "c", tempo: 60, bars: Array(barCount).fill(bar) };
}

// These listeners are added after the page's own, so they see just what the printer is given.
function watchPrinter() {
  const texts = (selector) => [...document.querySelectorAll(selector)].map((it) => it.textContent);
  addEventListener("beforeprint", () => {
    const counts = texts(".cue-count");
    const cues = texts(".cue-bar").map((bar, row) => `${bar}: ${counts[row]}`);
    window.sheet = { cues };
  });
  addEventListener("afterprint", () => (window.printed = window.sheet));
}

async function printout(tab, begin) {
  await tab.run(() => (window.printed = null));
  await begin(tab);
  await tab.until(() => window.printed !== null);
  return tab.run(() => window.printed);
}

const byButton = (tab) => tab.click("Print");

async function check(tab) {
  await tab.resize(1280, 900);
  await tab.click("Cues");
  await tab.run(watchPrinter);
  for (const barCount of [25, 100]) {
    await tab.openSong(duet(barCount));
    for (const press of ["first", "second"]) {
      const { cues } = await printout(tab, byButton);
      assert.equal(cues.length, 4 * barCount, `the ${press} press printed ${cues.length} cues`);
      assert.equal(cues.at(-1), `${barCount}: 4 of 4`);
    }
  }
}

await withTab(check, { hasPrinter: true });
