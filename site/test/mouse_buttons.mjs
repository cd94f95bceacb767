#!/usr/bin/env node
// Drags the needle of the built page with each mouse button. Only the main one may flick it,
// and only while it's held. A page test can drag with that button alone, and can't lose its
// release, so this drives Chromium itself.
import assert from "node:assert/strict";
import { spawn } from "node:child_process";
import { once } from "node:events";
import { mkdtemp, readFile, rm } from "node:fs/promises";
import { createServer } from "node:http";
import { tmpdir } from "node:os";
import { extname, join } from "node:path";
import { setTimeout as sleep } from "node:timers/promises";

const types = { ".html": "text/html", ".js": "text/javascript", ".css": "text/css" };

const server = createServer(async (request, response) => {
  const { pathname } = new URL(request.url, "http://127.0.0.1");
  const file = join(process.env.SITE, pathname === "/" ? "index.html" : pathname);
  const body = await readFile(file).catch(() => null);
  response.writeHead(body ? 200 : 404, { "content-type": types[extname(file)] ?? "text/plain" });
  response.end(body);
}).listen(0, "127.0.0.1");
await once(server, "listening");

// It loads nothing but this page, and its sandbox doesn't start in most containers.
const profile = await mkdtemp(join(tmpdir(), "needle-"));
const chromium = spawn(
  process.env.CHROME_PATH ?? process.env.CHROME ?? "chromium",
  ["--headless", "--no-sandbox", "--remote-debugging-pipe", `--user-data-dir=${profile}`],
  { stdio: ["ignore", "ignore", "ignore", "pipe", "pipe"], timeout: 120_000 },
);
const closed = once(chromium, "exit");

// The DevTools protocol, in which a zero byte ends each message.
const waiting = new Map();
let lastId = 0, unread = "", sessionId;
chromium.stdio[4].setEncoding("utf8").on("data", text => {
  const messages = (unread + text).split("\0");
  unread = messages.pop();
  for (const message of messages.map(each => JSON.parse(each))) waiting.get(message.id)?.(message);
});

async function send(method, params) {
  const id = ++lastId;
  chromium.stdio[3].write(JSON.stringify({ id, method, params, sessionId }) + "\0");
  const reply = await Promise.race([new Promise(resolve => waiting.set(id, resolve)), closed]);
  assert(reply.result, `${method} failed: ${JSON.stringify(reply)}`);
  return reply.result;
}

async function evaluate(expression) {
  return (await send("Runtime.evaluate", { expression, returnByValue: true })).result.value;
}

const textOf = id => evaluate(`document.getElementById("${id}")?.textContent`);

async function waitForText(id, text) {
  for (let tries = 0; tries < 300 && (await textOf(id)) !== text; tries++) await sleep(100);
  assert.equal(await textOf(id), text);
}

// The mouse is this many cells right of the middle of the paper, and `buttons` are those now held.
async function mouse(type, cells, button, buttons) {
  const box = await evaluate(`document.getElementById("paper").getBoundingClientRect().toJSON()`);
  const [x, y] = [box.x + (box.width * (250 + cells)) / 500, box.y + box.height / 2];
  await send("Input.dispatchMouseEvent", { type, x, y, button, buttons, clickCount: 1 });
}

// Presses on the middle of the needle, pulls this many cells to the right, and lets go.
async function drag(button, cells) {
  const held = { left: 1, right: 2, middle: 4 }[button];
  await mouse("mousePressed", 0, button, held);
  await mouse("mouseMoved", cells, button, held);
  await mouse("mouseReleased", cells, button, 0);
}

try {
  const { targetId } = await send("Target.createTarget", { url: "about:blank" });
  ({ sessionId } = await send("Target.attachToTarget", { targetId, flatten: true }));
  await send("Page.navigate", { url: `http://127.0.0.1:${server.address().port}/` });
  await waitForText("area", "0");

  for (const button of ["right", "middle"]) {
    await drag(button, 55);
    await sleep(300);
    assert.equal(await textOf("flicks"), "cells, in 0 flicks", `the ${button} button flicked it`);
  }

  // The browser's menu takes the release. A right click opens it in the middle of a pull, and on a
  // Mac, so does a press with Control, before the mouse has moved.
  for (const hasMoved of [true, false]) {
    await mouse("mousePressed", 0, "left", 1);
    if (hasMoved) {
      await mouse("mouseMoved", -85, "left", 1);
      await waitForText("next-area", "+313");
      await mouse("mousePressed", -85, "right", 3);
    }

    await mouse("mouseMoved", 200, "none", 0);
    await mouse("mousePressed", 200, "left", 1);
    await mouse("mouseReleased", 200, "left", 0);
    await sleep(300);
    assert.equal(await textOf("flicks"), "cells, in 0 flicks", "a click after the menu flicked it");
  }

  // The same gesture works with the main button, and the others have left no ink or grip behind.
  await drag("left", -85);
  await waitForText("area", "313");
  assert.equal(await textOf("flicks"), "cells, in 1 flick");
} finally {
  server.close();
  chromium.kill();
  await closed;
  await rm(profile, { recursive: true, force: true, maxRetries: 10 });
}
