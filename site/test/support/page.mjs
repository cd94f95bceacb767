// Serves the built page, and drives it in Chromium.
import assert from "node:assert/strict";
import { spawn } from "node:child_process";
import { once } from "node:events";
import { mkdtemp, readFile, rm } from "node:fs/promises";
import { createServer } from "node:http";
import { tmpdir } from "node:os";
import { extname, join } from "node:path";
import { setTimeout as sleep } from "node:timers/promises";

const types = { ".html": "text/html", ".js": "text/javascript", ".css": "text/css" };

const server = createServer(async (request, response) => {
  const { pathname } = new URL(request.url, "http://127.0.0.1");
  const file = join(process.env.SITE, pathname === "/" ? "index.html" : pathname);
  const body = await readFile(file).catch(() => null);
  response.writeHead(body ? 200 : 404, { "content-type": types[extname(file)] ?? "text/plain" });
  response.end(body);
}).listen(0, "127.0.0.1");
await once(server, "listening");

// It loads nothing but this page, and its sandbox doesn't start in most containers.
const profile = await mkdtemp(join(tmpdir(), "needle-"));
const chromium = spawn(
  process.env.CHROME_PATH ?? process.env.CHROME ?? "chromium",
  ["--headless", "--no-sandbox", "--remote-debugging-pipe", `--user-data-dir=${profile}`],
  { stdio: ["ignore", "ignore", "ignore", "pipe", "pipe"], timeout: 120_000 },
);
const closed = once(chromium, "exit");

// The DevTools protocol, in which a zero byte ends each message.
const waiting = new Map();
let lastId = 0, unread = "", sessionId;
chromium.stdio[4].setEncoding("utf8").on("data", text => {
  const messages = (unread + text).split("\0");
  unread = messages.pop();
  for (const message of messages.map(each => JSON.parse(each))) waiting.get(message.id)?.(message);
});

export async function send(method, params) {
  const id = ++lastId;
  chromium.stdio[3].write(JSON.stringify({ id, method, params, sessionId }) + "\0");
  const reply = await Promise.race([new Promise(resolve => waiting.set(id, resolve)), closed]);
  assert(reply.result, `${method} failed: ${JSON.stringify(reply)}`);
  return reply.result;
}

export async function evaluate(expression) {
  const options = { expression, returnByValue: true, awaitPromise: true };
  const { result, exceptionDetails } = await send("Runtime.evaluate", options);
  assert(!exceptionDetails, result.description);
  return result.value;
}

export const textOf = id => evaluate(`document.getElementById("${id}")?.textContent`);

export async function waitForText(id, text) {
  for (let tries = 0; tries < 300 && (await textOf(id)) !== text; tries++) await sleep(100);
  assert.equal(await textOf(id), text);
}

// Opens the page, runs the steps, and closes everything.
export async function withPage(steps) {
  try {
    const { targetId } = await send("Target.createTarget", { url: "about:blank" });
    ({ sessionId } = await send("Target.attachToTarget", { targetId, flatten: true }));
    await send("Page.navigate", { url: `http://127.0.0.1:${server.address().port}/` });
    await waitForText("area", "0");
    await steps();
  } finally {
    server.close();
    chromium.kill();
    await closed;
    await rm(profile, { recursive: true, force: true, maxRetries: 10 });
  }
}
