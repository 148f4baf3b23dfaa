#!/usr/bin/env node
// What was done two seconds before the browser was killed is there when the page next opens.
import assert from "node:assert/strict";
import { setTimeout as sleep } from "node:timers/promises";
import { Browser } from "./lib/browser.mjs";

async function killAndOpen(browser, date) {
  await sleep(2000);
  await browser.kill();
  const tab = await browser.start(date).open();

  // What a kill took comes back a moment after the page opens.
  await sleep(2000);
  return tab;
}

async function keepsStreak() {
  const browser = new Browser().start("2027-03-01");
  let tab = await browser.open();
  await tab.click("Daily shelf");
  await tab.play("BUG MOTTO, BUGS ONTO, OURS ONTO");
  await browser.quit();
  tab = await browser.start("2027-03-02").open();
  await tab.play("JOT PACTS, JOTS ACTS, JOTS JETS");
  tab = await killAndOpen(browser, "2027-03-03");
  assert.deepEqual(await tab.lookUpDay("2027-03-02"), ["3 stars, won on the day", "2 and 2"]);
  await browser.quit();
}

async function keepsClearing() {
  const browser = new Browser().start();
  let tab = await browser.open();
  await tab.play("TIP POT");
  await tab.click("Next shelf");
  await tab.play("JAMS BOON, JAMS BODY");
  await browser.quit();
  tab = await browser.start().open();
  for (const button of ["Shelves", "Knock them all crooked", "Clear them"]) await tab.click(button);
  await tab.play("TO SPOT");
  tab = await killAndOpen(browser);
  assert.deepEqual(await tab.texts(".ticket .words"), ["TEA POT", "TO SPOT"]);
  assert.deepEqual(await tab.texts(".allowance b"), ["2 moves left"]);
  assert.equal(await tab.lookUpTally(), "0 of 24 shelves straight, 0 of 72 stars");
  await browser.quit();
}

// Each kind of thing that's saved has a turn at being the last before a kill.
const deeds = {
  "a move": tab => tab.play("TO SPOT, JOT POT"),
  "Undo": tab => tab.click("Undo"),
  "Restart": tab => tab.click("Restart"),
  "a hint": tab => tab.click("Hint"),
  "a win with that hint": async tab => {
    await tab.play("TIP POT");
    assert.equal((await tab.texts(".award .earned")).length, 2);
  },
  "opening a shelf": tab => tab.click("Daily shelf"),
  "a daily win": tab => tab.play("BUG MOTTO, BUGS ONTO, OURS ONTO"),
  "a clearing": async tab => {
    for (const button of ["Shelves", "Knock them all crooked", "Clear them"]) await tab.click(button);
  },
};

async function look(tab) {
  return [await tab.texts(".ticket"), await tab.lookUpTally(), await tab.lookUpDay("2027-03-01")];
}

async function keepsEveryDeed() {
  const browser = new Browser().start();
  let tab = await browser.open();
  for (const [name, deed] of Object.entries(deeds)) {
    await deed(tab);
    const before = await look(tab);
    tab = await killAndOpen(browser);
    assert.deepEqual(await look(tab), before, `a kill lost ${name}`);
  }
  await browser.quit();
}

await keepsEveryDeed();
await keepsStreak();
await keepsClearing();
