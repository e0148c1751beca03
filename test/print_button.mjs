#!/usr/bin/env node
// Paper gets the whole of the view that's showing, however the print is begun.
import assert from "node:assert";
import { withTab } from "./chromium.mjs";
import { repeatedBar } from "./songs.mjs";

// Each bar has four cues, since the Leader and the Alto sing the same.
function duet(barCount) {
  const line = "d:a r:b m:c f:d";
  return repeatedBar({ title: `${barCount} bars`, barCount, steps: 4, lines: [line, line, ".", "."] });
}

// These listeners are added after the page's own, so they see just what the printer is given.
function watchPrinter() {
  const texts = (selector) => [...document.querySelectorAll(selector)].map((it) => it.textContent);
  const readSheet = () => {
    const counts = texts(".cue-count");
    const cues = texts(".cue-bar").map((bar, row) => `${bar}: ${counts[row]}`);
    const sheet = { cues, syllables: texts(".chart .syllable"), counts: texts(".lesson .on-count") };
    addEventListener("afterprint", () => (window.printed = sheet), { once: true });
  };
  window.printed = null;
  addEventListener("beforeprint", readSheet, { once: true });
}

async function printout(tab, begin) {
  await tab.run(watchPrinter);
  await begin(tab);
  await tab.until(() => window.printed !== null);
  return tab.run(() => window.printed);
}

// The browser's own menu and Ctrl+P begin a print from outside the page.
const ways = {
  "the button": (tab) => tab.click("Print"),
  "the button again": (tab) => tab.click("Print"),
  "the browser": (tab) => tab.send("Page.printToPDF"),
};

// What each view has to give the printer, worked out from the song.
function wholeViews(barCount) {
  const bars = Array.from({ length: barCount }, (_, i) => i + 1);
  const nothing = { cues: [], syllables: [], counts: [] };
  const sung = ["1 a", "2 b", "3 c", "4 d"];
  const together = [1, 2, 3, 4].map((count) => `${count} 2 voices`);
  return {
    "Rehearsal chart": { ...nothing, syllables: bars.flatMap(() => [..."abcdabcd"]) },
    "Teach this bar": { ...nothing, counts: [...sung, ...sung, ...together] },
    Cues: { ...nothing, cues: bars.flatMap((bar) => [1, 2, 3, 4].map((n) => `${bar}: ${n} of 4`)) },
  };
}

async function check(tab) {
  await tab.resize(1280, 900);
  const views = await tab.run(() =>
    [...document.querySelectorAll("#views [role=tab]")].map((it) => it.textContent),
  );
  for (const barCount of [1, 25, 100]) {
    await tab.openSong(duet(barCount));
    for (const view of views) {
      await tab.click(view);
      for (const [way, begin] of Object.entries(ways)) {
        const what = `${view} of ${barCount} bars isn't whole when it's printed by ${way}`;
        assert.deepEqual(await printout(tab, begin), wholeViews(barCount)[view], what);
      }
    }
  }

  // Afterwards the screen goes back to drawing only the cues that are in view.
  await tab.until(() => document.querySelectorAll(".cue-bar").length < 100);
}

await withTab(check, { hasPrinter: true });
