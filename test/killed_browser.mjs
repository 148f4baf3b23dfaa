#!/usr/bin/env node
// What was done two seconds before the browser was killed is there when the page next opens.
import assert from "node:assert/strict";
import { setTimeout as sleep } from "node:timers/promises";
import { Browser } from "./lib/browser.mjs";

async function killAndOpen(browser, date) {
  await sleep(2000);
  await browser.kill();
  const tab = await browser.start(date).open();

  // What a kill took comes back a moment after the page opens.
  await sleep(2000);
  return tab;
}

async function keepsStreak() {
  const browser = new Browser().start("2027-03-01");
  let tab = await browser.open();
  await tab.click("Daily shelf");
  await tab.play("BUG MOTTO, BUGS ONTO, OURS ONTO");
  await browser.quit();
  tab = await browser.start("2027-03-02").open();
  await tab.play("JOT PACTS, JOTS ACTS, JOTS JETS");
  tab = await killAndOpen(browser, "2027-03-03");
  assert.deepEqual(await tab.lookUpDay("2027-03-02"), ["3 stars, won on the day", "2 and 2"]);
  await browser.quit();
}

async function keepsClearing() {
  const browser = new Browser().start();
  let tab = await browser.open();
  await tab.play("TIP POT");
  await tab.click("Next shelf");
  await tab.play("JAMS BOON, JAMS BODY");
  await browser.quit();
  tab = await browser.start().open();
  for (const button of ["Shelves", "Knock them all crooked", "Clear them"]) await tab.click(button);
  await tab.play("TO SPOT");
  tab = await killAndOpen(browser);
  assert.deepEqual(await tab.texts(".ticket .words"), ["TEA POT", "TO SPOT"]);
  assert.deepEqual(await tab.texts(".allowance b"), ["2 moves left"]);
  assert.equal(await tab.lookUpTally(), "0 of 24 shelves straight, 0 of 72 stars");
  await browser.quit();
}

await keepsStreak();
await keepsClearing();
