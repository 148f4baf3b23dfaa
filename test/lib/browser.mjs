// Drives the built page in a real Chromium, for what a page test can't do to a browser.
import { spawn } from "node:child_process";
import { once } from "node:events";
import { existsSync, mkdtempSync, readFileSync, rmSync } from "node:fs";
import { createServer } from "node:http";
import { tmpdir } from "node:os";
import { delimiter, extname, join } from "node:path";
import { setTimeout as sleep } from "node:timers/promises";

const { SITE, PORT, CHROME, CHROME_PATH, PATH } = process.env;
const types = { ".html": "text/html", ".js": "text/javascript", ".css": "text/css", ".svg": "image/svg+xml" };

const chromium = CHROME || CHROME_PATH ||
  ["chromium", "chromium-browser", "google-chrome", "chrome-headless-shell"]
    .flatMap(name => PATH.split(delimiter).map(folder => join(folder, name)))
    .find(existsSync);
if (!chromium) throw new Error("Chromium isn't on PATH. Name it in CHROME_PATH.");

const server = createServer((request, response) => {
  const path = new URL(request.url, "http://127.0.0.1").pathname;
  const file = join(SITE, path === "/" ? "index.html" : path);
  if (!existsSync(file)) return response.writeHead(404).end();
  response.writeHead(200, { "content-type": types[extname(file)] ?? "text/plain" });
  response.end(readFileSync(file));
});
await once(server.listen(Number(PORT ?? 0), "127.0.0.1").unref(), "listening");

// Whatever way the script ends, it leaves no browser and no profile behind.
const running = new Set(), profiles = [];
process.on("exit", () => {
  for (const child of running) process.kill(-child.pid, "SIGKILL");
  for (const profile of profiles) rmSync(profile, { recursive: true, force: true, maxRetries: 9 });
});
for (const signal of ["SIGINT", "SIGTERM"]) process.on(signal, () => process.exit(1));

// A browser with nothing saved, which keeps what it saves from one start to the next.
export class Browser {
  #profile = mkdtempSync(join(tmpdir(), "bubble-"));
  #replies = new Map();
  #lastId = 0;
  #child;

  constructor() { profiles.push(this.#profile); }

  // The pages' clocks start at 09:00 UTC on this date.
  start(date = "2027-03-01") {
    this.clockShift = Date.parse(`${date}T09:00Z`) - Date.now();
    const flags = ["--headless", "--no-sandbox", "--no-first-run", "--remote-debugging-pipe"];
    const child = this.#child = spawn(chromium, [...flags, `--user-data-dir=${this.#profile}`], {
      detached: true,
      env: { ...process.env, TZ: "UTC" },
      stdio: ["ignore", "ignore", "ignore", "pipe", "pipe"],
    });
    running.add(child);
    child.on("exit", () => running.delete(child));
    let unread = "";
    child.stdio[4].setEncoding("utf8").on("error", () => {}).on("data", text => {
      const messages = (unread + text).split("\0");
      unread = messages.pop();
      for (const message of messages.map(JSON.parse)) this.#replies.get(message.id)?.(message);
    });
    return this;
  }

  async send(method, params = {}, sessionId) {
    const id = ++this.#lastId;
    this.#child.stdio[3].write(JSON.stringify({ id, method, params, sessionId }) + "\0");
    const reply = await new Promise(resolve => this.#replies.set(id, resolve));
    if (reply.error) throw new Error(`${method}: ${reply.error.message}`);
    return reply.result;
  }

  async quit() {
    this.send("Browser.close");
    await once(this.#child, "exit");
  }

  async kill() {
    process.kill(-this.#child.pid, "SIGKILL");
    await once(this.#child, "exit");
  }

  // Takes some steps in a tab that has an empty storage of its own.
  async inPrivate(address, steps) {
    const context = await this.send("Target.createBrowserContext");
    await steps(await this.open(address, { context }));
    await this.send("Target.disposeBrowserContext", context);
  }

  // `setUp` is a function to run in the tab, ahead of the page's own script.
  async open(address = "/", { context = {}, setUp = () => {} } = {}) {
    const { targetId } = await this.send("Target.createTarget", { url: "about:blank", ...context });
    const { sessionId } = await this.send("Target.attachToTarget", { targetId, flatten: true });
    const tab = new Tab((method, params) => this.send(method, params, sessionId));
    const clock = `{ const now = Date.now; Date.now = () => now() + ${this.clockShift}; }`;
    await tab.send("Page.enable");
    await tab.send("Page.addScriptToEvaluateOnNewDocument", { source: `${clock} (${setUp})()` });
    await tab.send("Emulation.setFocusEmulationEnabled", { enabled: true });
    await tab.send("Emulation.setEmulatedMedia", {
      features: [{ name: "prefers-reduced-motion", value: "reduce" }],
    });
    await tab.resize(1280, 800);
    await tab.visit(address);
    return tab;
  }
}

class Tab {
  constructor(send) { this.send = send; }

  // Calls a function in the page, with arguments and a result that JSON can carry.
  async run(code, ...args) {
    const { result, exceptionDetails } = await this.send("Runtime.evaluate", {
      expression: `(${code})(...${JSON.stringify(args)})`,
      awaitPromise: true,
      returnByValue: true,
    });
    if (exceptionDetails) throw new Error(exceptionDetails.exception.description);
    return result.value;
  }

  async waitFor(code, ...args) {
    for (let tries = 0; tries < 1000; tries++) {
      const found = await this.run(code, ...args);
      if (found) return found;
      await sleep(20);
    }
    throw new Error(`The page never satisfied ${code} with ${args}`);
  }

  async visit(address) {
    await this.run(() => { window.isLeft = true; });
    await this.send("Page.navigate", { url: `http://127.0.0.1:${server.address().port}${address}` });
    await this.waitFor(() => !window.isLeft && !!document.querySelector("#tile-0"));
  }

  async resize(width, height, { isTouch = false } = {}) {
    const size = { width, height, deviceScaleFactor: 1, mobile: isTouch };
    await this.send("Emulation.setDeviceMetricsOverride", size);
    await this.send("Emulation.setTouchEmulationEnabled", { enabled: isTouch });
  }

  // This is the browser's own setting, so rems in media queries follow it too.
  setTextSize(percent) {
    return this.send("Page.setFontSizes", { fontSizes: { standard: 16 * percent / 100 } });
  }

  // The page hears nothing of this, and its timers don't move.
  moveClock(hours) {
    return this.run(ms => { const now = Date.now; Date.now = () => now() + ms; }, hours * 3_600_000);
  }

  drawn() { return this.run(() => new Promise(done => requestAnimationFrame(() => done()))); }

  // Presses the button whose label starts like this.
  async click(label) {
    await this.waitFor(label => {
      const button = [...document.querySelectorAll("button:enabled")]
        .findLast(it => (it.ariaLabel ?? it.textContent).trim().startsWith(label));
      button?.click();
      return !!button;
    }, label);
    await this.drawn();
  }

  async press(key) {
    for (const type of ["keyDown", "keyUp"]) await this.send("Input.dispatchKeyEvent", { type, key });
  }

  // Plays through levels that are written as on the ticket, with commas between them.
  async play(levels) {
    for (const level of levels.split(",")) {
      await this.run(() => document.querySelector("#tile-0").focus());
      for (const key of ["Home", ...level.replaceAll(" ", "").toLowerCase(), "Enter"]) await this.press(key);
      await this.drawn();
    }
  }

  texts(selector) {
    return this.run(it => [...document.querySelectorAll(it)].map(e => e.textContent), selector);
  }

  async isWarning() {
    return (await this.texts("body"))[0].includes("Your changes couldn't be saved on this device.");
  }

  // Fills the storage but for this many characters.
  leaveRoom(room) {
    return this.run(room => {
      localStorage.filler = "";
      const used = Object.entries(localStorage).flat().join("").length;
      localStorage.filler = "x".repeat(5 * 1024 * 1024 - used - room);
    }, room);
  }

  async lookUpTally() {
    await this.click("Shelves");
    const [tally] = await this.texts(".tally");
    await this.click("Close");
    return tally;
  }

  // What the calendar says of a day in this month or the last, and then both streaks.
  async lookUpDay(day) {
    await this.click("Calendar");
    if ((await this.texts(`#day-${day}`)).length === 0) await this.click("Previous month");
    const label = await this.run(id => document.getElementById(id).ariaLabel, `day-${day}`);
    const streaks = await this.texts("dialog .streaks dd");
    await this.click("Close");
    return [label.split(/\d{4},? ?/)[1], streaks.join(" and ")];
  }
}
