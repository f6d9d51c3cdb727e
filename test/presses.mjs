#!/usr/bin/env node
// The presses that a page test can't make: one that's heard late, and a fingertip of a given width.
// This sends them to the built site through Chromium's debugging protocol.
import assert from "node:assert/strict";
import { spawn } from "node:child_process";
import { once } from "node:events";
import { mkdtempSync, readFile, rmSync } from "node:fs";
import { createServer } from "node:http";
import { tmpdir } from "node:os";
import { extname, join } from "node:path";
import { setTimeout as sleep } from "node:timers/promises";

const turning = "The month was turning, so nothing was released.";
const types = { ".html": "text/html", ".js": "text/javascript", ".css": "text/css" };

const server = createServer((request, response) => {
  const path = request.url === "/" ? "/index.html" : request.url;
  readFile(join(process.env.SITE, path), (error, body) => {
    response.writeHead(error ? 404 : 200, { "content-type": types[extname(path)] ?? "text/plain" });
    response.end(body);
  });
}).listen(0, "127.0.0.1");

const profile = mkdtempSync(join(tmpdir(), "rabbits-"));
const chromium = spawn(
  process.env.CHROME ?? process.env.CHROME_PATH ?? "chromium",
  ["--headless", "--no-sandbox", "--remote-debugging-pipe", `--user-data-dir=${profile}`],
  { stdio: ["ignore", "ignore", "ignore", "pipe", "pipe"], timeout: 120_000 },
);

const waiting = new Map();
let sessionId;
let unread = "";
chromium.stdio[4].on("data", (data) => {
  const messages = (unread + data).split("\0");
  unread = messages.pop();
  for (const reply of messages.map((text) => JSON.parse(text))) waiting.get(reply.id)?.(reply);
});

const closed = once(chromium, "close").finally(() => server.close());

async function send(method, params = {}) {
  const id = waiting.size;
  chromium.stdio[3].write(JSON.stringify({ id, method, params, sessionId }) + "\0");
  const reply = await new Promise((resolve) => waiting.set(id, resolve));
  assert.equal(reply.error, undefined);
  return reply.result;
}

async function evaluate(expression) {
  return (await send("Runtime.evaluate", { expression, returnByValue: true })).result.value;
}

function textOf(selector) {
  return evaluate(`[...document.querySelectorAll("${selector}")].map(e => e.textContent).join(" | ")`);
}

async function expectSoon(selector, expected) {
  for (let tries = 0; tries < 500 && (await textOf(selector)) !== expected; tries++) await sleep(20);
  assert.equal(await textOf(selector), expected);
}

// Times are in seconds. An event that's given an earlier one has been heard late.
const now = () => Date.now() / 1000;

async function key(key, timestamp = now()) {
  const text = { Enter: "\r", ArrowRight: undefined, " ": " " }[key];
  await send("Input.dispatchKeyEvent", { type: "keyDown", key, text, timestamp });
  await send("Input.dispatchKeyEvent", { type: "keyUp", key, timestamp });
}

async function click(point, timestamp = now()) {
  for (const type of ["mousePressed", "mouseReleased"]) {
    await send("Input.dispatchMouseEvent", { type, ...point, button: "left", clickCount: 1, timestamp });
  }
}

function touch(type, touchPoints, timestamp = now()) {
  return send("Input.dispatchTouchEvent", { type, touchPoints, timestamp });
}

// The middle of an element's bottom edge, moved down by so many pixels.
function foot(selector, down) {
  const box = `document.querySelector("${selector}").getBoundingClientRect()`;
  return evaluate(`(box => ({ x: box.x + box.width / 2, y: box.bottom + ${down} }))(${box})`);
}

// Each check pauses the game, so that a slow machine can't change its month.
async function startPaused() {
  await key("r");
  await expectSoon(".big", "Start the calendar");
  await key(" ");
  await key("p");
  await expectSoon("[aria-current] .name", "Mar");
}

async function checkPressHeardLate() {
  await startPaused();
  await sleep(1000);
  const inMarch = now();
  await key("p");
  await expectSoon(".today strong", "April");
  await key("p");
  await sleep(500);

  const [button, leaf] = [await foot(".big", -15), await foot(".month", -15)];
  const tap = (point) => touch("touchStart", [point], inMarch).then(() => touch("touchEnd", []));
  for (const press of [
    () => key(" ", inMarch),
    () => key("Enter", inMarch),
    () => click(button, inMarch),
    () => click(leaf, inMarch),
    () => tap(button),
    () => tap(leaf),
  ]) {
    await press();
    await expectSoon(".toast span", turning);
    assert.equal(await textOf("#presses"), "0", String(press));
    await evaluate(`document.querySelector(".toast button").click()`);
    await expectSoon(".toast", "");
  }
}

async function checkSkipHeardLate() {
  const nextMonth = await foot(".controls .row:last-child button:last-child", -15);
  for (const skip of [(at) => key("ArrowRight", at), (at) => click(nextMonth, at)]) {
    await startPaused();
    await sleep(1000);
    await skip(now() - 0.3);
    await key(" ", now() - 0.25);
    await expectSoon(".today strong, #promised, .toast", "April | 13");
  }
}

async function checkWideFingertip() {
  await startPaused();
  await key("ArrowRight");
  await sleep(500);
  await touch("touchStart", [{ ...(await foot(".big", 3)), radiusX: 12, radiusY: 12 }]);
  await key("ArrowRight");
  await touch("touchEnd", []);
  await sleep(500);
  assert.equal(await textOf("#promised, #presses, .advice"), "13 | 1 | You need 5 more.");
}

try {
  const { targetId } = await send("Target.createTarget", { url: "about:blank" });
  ({ sessionId } = await send("Target.attachToTarget", { targetId, flatten: true }));
  await send("Emulation.setDeviceMetricsOverride", { width: 390, height: 844, deviceScaleFactor: 1, mobile: true });
  await send("Emulation.setTouchEmulationEnabled", { enabled: true });
  await send("Page.navigate", { url: `http://127.0.0.1:${server.address().port}/` });
  await expectSoon(".big", "Start the calendar");
  await checkWideFingertip();
  await checkSkipHeardLate();
  await checkPressHeardLate();
} finally {
  sessionId = undefined;
  await send("Browser.close");
  await closed;
  rmSync(profile, { recursive: true, maxRetries: 5 });
}
