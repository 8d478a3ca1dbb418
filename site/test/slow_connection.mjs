#!/usr/bin/env node
// Repeated clicks on a first visit to the built site, while the next screen is still to be
// downloaded. A page test can't turn on the browser's data saver, so this drives Chromium itself.
import assert from "node:assert/strict";
import { spawn } from "node:child_process";
import { once } from "node:events";
import { existsSync, mkdtempSync, readFileSync, rmSync, writeFileSync } from "node:fs";
import { createServer } from "node:http";
import { tmpdir } from "node:os";
import { join } from "node:path";
import { setTimeout as sleep } from "node:timers/promises";

const { SITE, SKIP_FILE, PATH, CHROME_PATH } = process.env;
const [sampleCases, sampleParcels] = [7, 37];

const chromiumPath = CHROME_PATH
  ?? PATH.split(":").map((folder) => join(folder, "chromium")).find(existsSync);
if (!chromiumPath) {
  writeFileSync(SKIP_FILE, "Chromium isn't on PATH.");
  process.exit(0);
}

// It serves the site as a host would, taking 560 ms over each request.
let isConnected = true;
const server = createServer(async (request, response) => {
  const isScript = request.url.endsWith(".js");
  if (!isConnected) return request.socket.destroy();
  await sleep(560);
  response.setHeader("content-type", isScript ? "text/javascript" : "text/html");
  response.end(readFileSync(join(SITE, isScript ? request.url : "index.html")));
});
await once(server.listen(0, "127.0.0.1"), "listening");

// Chromium takes DevTools commands on one pipe and answers on another. It ends when they close.
const profile = mkdtempSync(join(tmpdir(), "register-"));
const asRoot = process.getuid?.() === 0 ? ["--no-sandbox"] : []; // Root can't have its sandbox.
const chromium = spawn(
  chromiumPath,
  ["--headless", "--remote-debugging-pipe", `--user-data-dir=${profile}`, ...asRoot],
  { stdio: ["ignore", "ignore", "ignore", "pipe", "pipe"] },
);
const waiting = [];
let unread = "";
chromium.stdio[4].setEncoding("utf8").on("data", (text) => {
  const messages = (unread + text).split("\0");
  unread = messages.pop();
  for (const message of messages.map((it) => JSON.parse(it))) waiting[message.id]?.(message);
});

async function send(method, params = {}, sessionId) {
  const { result, error } = await new Promise((resolve) => {
    const id = waiting.push(resolve) - 1;
    chromium.stdio[3].write(`${JSON.stringify({ id, method, params, sessionId })}\0`);
  });
  assert(!error, `${method}: ${error?.message}`);
  return result;
}

// Opens the address in a browser that has nothing stored or cached.
async function firstVisit(address) {
  const { browserContextId } = await send("Target.createBrowserContext");
  const { targetId } = await send("Target.createTarget", { url: "about:blank", browserContextId });
  const { sessionId } = await send("Target.attachToTarget", { targetId, flatten: true });
  const tell = (method, params) => send(method, params, sessionId);
  const ask = async (expression) =>
    (await tell("Runtime.evaluate", { expression, returnByValue: true })).result.value;

  async function until(expression) {
    for (let tries = 0; tries < 600; tries++) {
      const answer = await ask(expression);
      if (answer) return answer;
      await sleep(100);
    }
    assert.fail(`After a minute, this is still false: ${expression}`);
  }

  // Clicks the first control whose name begins so, wherever it is when the first click comes.
  async function click(name, times = 1) {
    const spot = await until(`{
      const control = [...document.querySelectorAll("button, label, input, [role=option]")]
        .find((it) => (it.ariaLabel ?? it.textContent).trim().startsWith(${JSON.stringify(name)}));
      control?.scrollIntoView({ block: "center" });
      const box = control?.getBoundingClientRect();
      box && { x: box.x + box.width / 2, y: box.y + box.height / 2 };
    }`);
    for (let clickCount = 1; clickCount <= times; clickCount++) {
      for (const type of ["mousePressed", "mouseReleased"]) {
        await tell("Input.dispatchMouseEvent", { type, button: "left", clickCount, ...spot });
      }
      await sleep(150);
    }
  }

  async function type(label, text) {
    await click(label);
    await ask("document.activeElement.select()");
    await tell("Input.insertText", { text });
  }

  // How many of the register's cases or parcels are saved.
  const saved = (records) => ask(`{
    const key = Object.keys(localStorage).find((it) => it.endsWith("/register"));
    Object.keys(JSON.parse(localStorage[key]).${records}).length;
  }`);

  const screen = { width: 1280, height: 900, deviceScaleFactor: 1, mobile: false };
  await tell("Emulation.setDeviceMetricsOverride", screen);
  await tell("Emulation.setDataSaverOverride", { dataSaverEnabled: true });
  await tell("Page.navigate", { url: `http://127.0.0.1:${server.address().port}${address}` });
  await until("navigator.connection.saveData && !!document.querySelector('h1')");
  return { until, click, type, saved };
}

async function filledApplication() {
  const tab = await firstVisit("/apply");
  await tab.type("Property", "13 Elm");
  await tab.click("13 Elm Street");
  await tab.click("Add Repaint");
  return tab;
}

async function doubleClickFilesOneCase() {
  const tab = await filledApplication();
  await tab.click("File application", 2);
  await tab.until("document.querySelector('h1')?.textContent == '13 Elm Street'");
  assert.equal(await tab.saved("cases"), sampleCases + 1);
}

async function doubleClickAddsOneParcel() {
  const tab = await firstVisit("/parcels/new");
  await tab.type("Address", "1 Elm Island");
  await tab.type("Owner", "Quill");
  await tab.click("Arthur Quill");
  for (const [index, [east, south]] of [[130, 170], [220, 170], [220, 210]].entries()) {
    await tab.click("Add a corner");
    await tab.type(`Corner ${index + 1} east`, `${east}`);
    await tab.type(`Corner ${index + 1} south`, `${south}`);
  }
  await tab.click("Save parcel", 2);
  await tab.until("document.querySelector('h1')?.textContent == 'Parcels'");
  assert.equal(await tab.saved("parcels"), sampleParcels + 1);
}

async function threeClicksOfflineFileOneCase() {
  const tab = await filledApplication();
  isConnected = false;
  for (let clicks = 0; clicks < 3; clicks++) {
    await tab.click("File application");
    await sleep(1000);
  }
  assert.equal(await tab.saved("cases"), sampleCases + 1);
}

try {
  await doubleClickFilesOneCase();
  await doubleClickAddsOneParcel();
  await threeClicksOfflineFileOneCase();
} finally {
  await send("Browser.close");
  await once(chromium, "exit");
  server.close();
  rmSync(profile, { recursive: true, maxRetries: 5 });
}
