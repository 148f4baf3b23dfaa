#!/usr/bin/env node
// On a phone with the browser's text enlarged, every button is whole and can be reached.
import assert from "node:assert/strict";
import { Browser } from "./lib/browser.mjs";

const browser = new Browser().start();
const tab = await browser.open();
await tab.resize(360, 700);
for (const button of ["Shelves", "GLUE BOTTLE", "X, weight"]) await tab.click(button);
for (const percent of [150, 200]) {
  await tab.setTextSize(percent);
  const cutOff = await tab.run(() => [...document.querySelectorAll("nav button, .release")]
    .filter(button => button.getBoundingClientRect().right > 360)
    .map(button => button.ariaLabel ?? button.textContent));
  assert.deepEqual(cutOff, [], `at ${percent}%: ${cutOff}`);
}

await browser.quit();
