#!/usr/bin/env node
// On a phone with the browser's text enlarged, every button is whole and can be reached.
import assert from "node:assert/strict";
import { Browser } from "./lib/browser.mjs";

// Runs in the page, and says what's wrong with the top dialog, or else with the page itself.
function findFaults() {
  const page = document.documentElement, dialog = [...document.querySelectorAll("dialog")].at(-1);
  const faults = [page, dialog, document.querySelector(".toasts")]
    .filter(it => it && it.scrollWidth > it.clientWidth)
    .map(it => `${it.className || "the page"} scrolls sideways`);

  for (const button of (dialog ?? page).querySelectorAll("button, [role=button]")) {
    const name = button.ariaLabel ?? button.textContent;
    button.scrollIntoView({ block: "center", inline: "nearest" });
    const box = button.getBoundingClientRect();
    if (box.left < 0 || box.right > page.clientWidth) faults.push(`${name} is off the screen`);
    if (box.width < 20 || box.height < 16) faults.push(`${name} is too small`);

    // The tiles lean, so only their middles are tried.
    const isTile = button instanceof SVGElement;
    const xs = isTile ? [box.left + box.width / 2] : [box.left + 2, box.right - 2];
    if (!xs.every(x => button.contains(document.elementFromPoint(x, box.top + box.height / 2)))) {
      faults.push(`${name} is covered or cut off`);
    }

    if (!isTile && (button.scrollWidth > button.clientWidth + 1 ||
        button.scrollHeight > button.clientHeight + 2)) {
      faults.push(`${name} spills out of its button`);
    }
  }

  return faults;
}

const click = (...buttons) => async tab => { for (const it of buttons) await tab.click(it); };

// Each screen is reached from the one before.
const screens = {
  "the welcome": async () => {},
  "How to play": click("How to play"),
  "a hint": click("Close", "Hint"),
  "a win": tab => tab.play("TIP POT"),
  "the longest shelf": click("Shelves", "GLUE BOTTLE", "X, weight"),
  "its widest letters": async tab => {
    for (const key of ["Home", "w", "w"]) await tab.press(key);
  },
  "no moves left": async tab => {
    await click("Shelves", "TEA POT", "Play again")(tab);
    await tab.play("TO SPOT, MY SPOT, MY SHOT");
    await tab.waitFor(() => document.body.textContent.includes("Out of moves"));
  },
  "a day under way": async tab => {
    await tab.visit("/?day=2027-02-28");
    await tab.play("FADES FRY");
  },
  "a daily win": async tab => {
    await tab.click("Daily shelf");
    await tab.play("BUG MOTTO, BUGS ONTO, OURS ONTO");
  },
  "a result to copy by hand": async tab => {
    await tab.run(() => { navigator.clipboard.writeText = () => Promise.reject(new Error()); });
    await tab.click("Copy result");
    await tab.waitFor(() => !!document.querySelector("#result"));
  },
  "Calendar": click("Close", "Calendar"),
  "the month before": click("Previous month"),
  "Shelves": click("Close", "Shelves"),
  "the question": click("Knock them all crooked"),
  "the warning": async tab => {
    await click("Keep them", "Close")(tab);
    await tab.leaveRoom(0);
    await click("Shelves", "OX TAIL", "Hint")(tab);
    assert(await tab.isWarning());
  },
};

const browser = new Browser().start("2027-03-01");
const faults = [];

// A touch screen has bigger buttons, and a narrow window loses some width to its scroll bar.
const tour = (percent, isTouch) => browser.inPrivate("/", async tab => {
  await tab.resize(360, 700, { isTouch });
  await tab.setTextSize(percent);
  for (const [name, reach] of Object.entries(screens)) {
    await reach(tab);
    await tab.drawn();
    const where = `${percent}%${isTouch ? " by touch" : ""}, ${name}`;
    for (const fault of await tab.run(findFaults)) faults.push(`${where}: ${fault}`);
  }
});

for (const percent of [100, 125, 150, 175, 200]) {
  for (const isTouch of [true, false]) await tour(percent, isTouch);
}

await browser.quit();
assert(faults.length === 0, `${faults.length} faults:\n${faults.join("\n")}`);
