#!/usr/bin/env node
// Nearly full storage lets some of a save through and not the rest. However much room there is, a
// day has to end up marked just if it was won on its own date. Pass 1 to try every amount of room.
import assert from "node:assert/strict";
import { Browser } from "./lib/browser.mjs";

const step = Number(process.argv[2] ?? 20);
const browser = new Browser().start("2027-03-01");

// Restart shortens what's saved, and so makes room that the win didn't have.
async function winAndReload(tab, moves, winningMove, room, nextButton) {
  await tab.play(moves);
  await tab.leaveRoom(room);
  await tab.play(winningMove);
  if (nextButton) await tab.click(nextButton);
  const wasWarned = await tab.isWarning();
  await tab.visit("/");
  return wasWarned;
}

const winLate = (room, nextButton) => browser.inPrivate("/?day=2027-02-28", async tab => {
  const wasWarned = await winAndReload(tab, "FADES FRY, FADE AWRY", "FADE ALLY", room, nextButton);
  const [day, streaks] = await tab.lookUpDay("2027-02-28");
  const context = `a late win, with room for ${room}: ${day}`;
  assert(day === "3 stars" || (wasWarned && day === "under way"), context);
  assert.equal(streaks, "0 and 0", context);
});

const winOnTheDay = (room, nextButton) => browser.inPrivate("/?day=2027-03-01", async tab => {
  const wasWarned = await winAndReload(tab, "BUG MOTTO, BUGS ONTO", "OURS ONTO", room, nextButton);
  const [day] = await tab.lookUpDay("2027-03-01");
  const context = `a win on the day, with room for ${room}: ${day}`;
  assert(day === "3 stars, won on the day" || (wasWarned && day.startsWith("under way")), context);
});

// A win from before the calendar has only its stars to show for its mark. Clearing it makes room
// for the mark, unless a hint keeps its record there.
const clearOldWin = (room, hasHint) => browser.inPrivate("/", async tab => {
  const record = { stars: 3, route: "FADES ARM", is_helped: hasHint, has_fresh_hint: hasHint };
  const saved = JSON.stringify({ records: { "FADES ARM": record }, bookmark: "TEA POT" });
  await tab.run(text => { localStorage.progress = text; }, saved);
  await tab.visit("/");
  await tab.leaveRoom(room);
  for (const button of ["Shelves", "Knock them all crooked", "Clear them"]) await tab.click(button);
  const wasWarned = await tab.isWarning();
  await tab.visit("/");
  const [day] = await tab.lookUpDay("2027-02-28");
  const context = `a clearing, with room for ${room}: ${day}`;
  const mayFail = hasHint && wasWarned;
  assert(day === "won on the day" || (mayFail && day === "3 stars, won on the day"), context);
});

// This is too little for the marks, and the clearing makes just enough for a slot's own notes.
await clearOldWin(32, false);

for (let room = 0; room <= 200; room += step) {
  await Promise.all([
    ...[null, "Restart"].flatMap(button => [winLate(room, button), winOnTheDay(room, button)]),
    ...[false, true].map(hasHint => clearOldWin(room, hasHint)),
  ]);
}

await browser.quit();
