#!/usr/bin/env node
// The page goes by the right date when the clock jumps and no timer fires, as it does when a device
// sleeps. A page test can't do that, since its timers always keep up with its clock.
import assert from "node:assert/strict";
import { Browser } from "./lib/browser.mjs";

const browser = new Browser().start("2027-03-01");
const offeredDays = tab => tab.texts(".day:enabled b");

// A win after an unnoticed midnight is late.
await browser.inPrivate("/?day=2027-03-01", async tab => {
  await tab.play("BUG MOTTO, BUGS ONTO");
  await tab.moveClock(24);
  await tab.play("OURS ONTO");
  assert.deepEqual(await tab.texts(".ending .streaks dd"), ["0", "0"]);
  assert.deepEqual(await tab.lookUpDay("2027-03-01"), ["3 stars", "0 and 0"]);
});

// Daily shelf opens the new day's.
await browser.inPrivate("/", async tab => {
  await tab.moveClock(24);
  await tab.click("Daily shelf");
  assert.deepEqual(await tab.texts(".ticket h2, .ticket .words"), ["Daily, Mar 2, 2027", "NOT PACKS"]);
});

// Calendar opens at the new day.
await browser.inPrivate("/", async tab => {
  await tab.moveClock(24);
  await tab.click("Calendar");
  assert.deepEqual(await offeredDays(tab), ["1", "2"]);
  assert.deepEqual(await tab.texts(".day:focus b"), ["2"]);
});

// A calendar that was left open catches up when the window gets the focus back.
await browser.inPrivate("/", async tab => {
  await tab.click("Calendar");
  assert.deepEqual(await offeredDays(tab), ["1"]);
  await tab.moveClock(24);
  await tab.run(() => window.dispatchEvent(new Event("focus")));
  await tab.drawn();
  assert.deepEqual(await offeredDays(tab), ["1", "2"]);
  assert.deepEqual(await tab.texts(".day[aria-current] b"), ["2"]);
});

await browser.quit();

// A day that the calendar still offers can't be opened once the clock has gone back.
await browser.start("2027-03-02").inPrivate("/", async tab => {
  await tab.click("Calendar");
  await tab.moveClock(-24);
  await tab.click("Tuesday, March 2, 2027");
  assert.deepEqual(await offeredDays(tab), ["1"]);
  assert.deepEqual(await tab.texts(".ticket .words"), ["TEA POT"]);
});

await browser.quit();
