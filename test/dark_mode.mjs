#!/usr/bin/env node
// What's printed doesn't depend on dark mode, and the screen goes on following the device.
import assert from "node:assert";
import { withTab } from "./chromium.mjs";

const views = ["Rehearsal chart", "Cues", "Teach this bar"];

async function expectSamePrintout(tab, what) {
  await tab.emulate("print", "light");
  const light = await tab.picture();
  await tab.emulate("print", "dark");
  assert((await tab.picture()) === light, `${what} prints differently in dark mode`);

  await tab.emulate("screen", "dark");
  const desk = await tab.run(() => getComputedStyle(document.body).backgroundColor);
  assert.equal(desk, "rgb(23, 20, 18)", `the screen isn't dark after printing ${what}`);
}

await withTab(async (tab) => {
  await tab.click("Next bar");
  await tab.click("Next bar");
  for (const view of views) {
    await tab.click(view);
    await expectSamePrintout(tab, `the sample's ${view}`);
  }
});
