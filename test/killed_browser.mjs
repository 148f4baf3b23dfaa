#!/usr/bin/env node
// What was done two seconds before the browser was killed is there when the page next opens.
import assert from "node:assert/strict";
import { setTimeout as sleep } from "node:timers/promises";
import { Browser } from "./lib/browser.mjs";

async function killAndOpen(browser, date) {
  await sleep(2000);
  await browser.kill();
  const tab = await browser.start(date).open();

  // What a kill took comes back a moment after the page opens.
  await sleep(2000);
  return tab;
}

async function keepsStreak() {
  const browser = new Browser().start("2027-03-01");
  let tab = await browser.open();
  await tab.click("Daily shelf");
  await tab.play("BUG MOTTO, BUGS ONTO, OURS ONTO");
  await browser.quit();
  tab = await browser.start("2027-03-02").open();
  await tab.play("JOT PACTS, JOTS ACTS, JOTS JETS");
  tab = await killAndOpen(browser, "2027-03-03");
  assert.deepEqual(await tab.lookUpDay("2027-03-02"), ["3 stars, won on the day", "2 and 2"]);
  await browser.quit();
}

async function keepsClearing() {
  const browser = new Browser().start();
  let tab = await browser.open();
  await tab.play("TIP POT");
  await tab.click("Next shelf");
  await tab.play("JAMS BOON, JAMS BODY");
  await browser.quit();
  tab = await browser.start().open();
  for (const button of ["Shelves", "Knock them all crooked", "Clear them"]) await tab.click(button);
  await tab.play("TO SPOT");
  tab = await killAndOpen(browser);
  assert.deepEqual(await tab.texts(".ticket .words"), ["TEA POT", "TO SPOT"]);
  assert.deepEqual(await tab.texts(".allowance b"), ["2 moves left"]);
  assert.equal(await tab.lookUpTally(), "0 of 24 shelves straight, 0 of 72 stars");
  await browser.quit();
}

// Each kind of thing that's saved has a turn at being the last before a kill.
const deeds = {
  "a move": tab => tab.play("TO SPOT, JOT POT"),
  "Undo": tab => tab.click("Undo"),
  "Restart": tab => tab.click("Restart"),
  "a hint": tab => tab.click("Hint"),
  "a win with that hint": async tab => {
    await tab.play("TIP POT");
    assert.equal((await tab.texts(".award .earned")).length, 2);
  },
  "opening a shelf": tab => tab.click("Daily shelf"),
  "a daily win": tab => tab.play("BUG MOTTO, BUGS ONTO, OURS ONTO"),
  "a clearing": async tab => {
    for (const button of ["Shelves", "Knock them all crooked", "Clear them"]) await tab.click(button);
  },
};

async function look(tab) {
  return [await tab.texts(".ticket"), await tab.lookUpTally(), await tab.lookUpDay("2027-03-01")];
}

async function keepsEveryDeed() {
  const browser = new Browser().start();
  let tab = await browser.open();
  for (const [name, deed] of Object.entries(deeds)) {
    await deed(tab);
    const before = await look(tab);
    tab = await killAndOpen(browser);
    assert.deepEqual(await look(tab), before, `a kill lost ${name}`);
  }
  await browser.quit();
}

// Holds back the reading of any file until `window.finishReading` is called.
function slowDisk() {
  const finished = new Promise(resolve => { window.finishReading = resolve; });
  for (const name of ["text", "arrayBuffer"]) {
    const read = Blob.prototype[name];
    Blob.prototype[name] = function () { return finished.then(() => read.call(this)); };
  }
}

// Three tabs open at once on a storage that has lost a move. Two are slow to find that out, and one
// of those is used meanwhile.
async function restoresEveryTab() {
  const browser = new Browser().start();
  const first = await browser.open();
  await first.play("TO SPOT");
  await sleep(2000);
  await first.run(() => localStorage.clear());
  await sleep(500);
  const [hasty, slow] = await Promise.all([0, 1].map(() => browser.open("/", { setUp: slowDisk })));
  await hasty.click("Daily shelf");
  const hasTwoLevels = () => document.querySelectorAll(".ticket .words").length === 2;
  const quick = await browser.open();
  await quick.waitFor(hasTwoLevels);
  await quick.play("JOT POT");
  await sleep(500);
  for (const tab of [hasty, slow]) {
    await tab.run(() => window.finishReading());
    await tab.waitFor(() => document.querySelector(".ticket").textContent.includes("JOT POT"));
    assert.equal(await tab.isWarning(), tab === hasty);
  }
  await browser.quit();
}

async function warnsWithoutBackup() {
  const browser = new Browser().start();
  const setUp = () => { indexedDB.open = () => { throw new DOMException("", "SecurityError"); }; };
  const tab = await browser.open("/", { setUp });
  await sleep(500);
  assert(!await tab.isWarning());
  await tab.play("TIP POT");
  await tab.waitFor(() => !!document.querySelector(".toast"));
  assert(await tab.isWarning());
  await tab.visit("/");
  assert.equal(await tab.lookUpTally(), "1 of 24 shelves straight, 3 of 72 stars");
  await browser.quit();
}

await keepsEveryDeed();
await keepsStreak();
await keepsClearing();
await restoresEveryTab();
await warnsWithoutBackup();
