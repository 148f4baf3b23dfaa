#!/usr/bin/env node
// Nearly full storage lets some of a save through and not the rest.
import assert from "node:assert/strict";
import { Browser } from "./lib/browser.mjs";

const browser = new Browser().start("2027-03-01");

// Restart shortens what's saved, so there's room for the stars and not for the marks.
const tab = await browser.open("/?day=2027-02-28");
await tab.play("FADES FRY, FADE AWRY");
await tab.leaveRoom(0);
await tab.play("FADE ALLY");
await tab.click("Restart");
await tab.visit("/");
const [day, streaks] = await tab.lookUpDay("2027-02-28");
assert.doesNotMatch(day, /won on the day/);
assert.equal(streaks, "0 and 0");

await browser.quit();
