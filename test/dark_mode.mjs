#!/usr/bin/env node
// What's printed doesn't depend on dark mode, and the screen goes on following the device.
import assert from "node:assert";
import { withTab } from "./chromium.mjs";

async function expectSamePrintout(tab, what) {
  await tab.emulate("print", "light");
  const light = await tab.picture();
  await tab.emulate("print", "dark");
  assert((await tab.picture()) === light, `${what} prints differently in dark mode`);

  await tab.emulate("screen", "dark");
  const desk = await tab.run(() => getComputedStyle(document.body).backgroundColor);
  assert.equal(desk, "rgb(23, 20, 18)", `the screen isn't dark after printing ${what}`);
}

async function expectSameInEveryView(tab, song) {
  const views = await tab.run(() =>
    [...document.querySelectorAll("#views [role=tab]")].map((it) => it.textContent),
  );
  assert(views.length >= 3);
  for (const view of views) {
    await tab.click(view);
    await expectSamePrintout(tab, `${view} of ${song}`);
  }
}

await withTab(async (tab) => {
  await tab.click("Next bar");
  await tab.click("Next bar");
  await expectSameInEveryView(tab, "the sample at bar 3");

  for (const song of ["Harder cross-rhythms", "New song"]) {
    await tab.click("Songs");
    await tab.click(song);
    await expectSameInEveryView(tab, song);
  }

  // An open dialog is printed in place of the page.
  for (const dialog of ["Songs", "Help"]) {
    await tab.click(dialog);
    await expectSamePrintout(tab, dialog);
    await tab.click("Close");
  }
});
