#!/usr/bin/env node
// Crashes Chromium's graphics process under the built page, which a page test can't do, and checks
// that the same picture comes back with no press.
import assert from "node:assert/strict";
import { spawn } from "node:child_process";
import { createHash } from "node:crypto";
import { once } from "node:events";
import { mkdtempSync, readFileSync, rmSync } from "node:fs";
import { createServer } from "node:http";
import { tmpdir } from "node:os";
import { extname, join } from "node:path";
import { setTimeout as sleep } from "node:timers/promises";

const scenes = [
  {
    name: "tending a log",
    moves: [],
    prepare: () => press("Knock at top 2"),
    shows: "4 left this month",
  },
];

const types = { ".html": "text/html", ".js": "text/javascript", ".css": "text/css" };

const server = createServer((request, reply) => {
  const path = new URL(request.url, "http://localhost").pathname.replace(/^\/$/, "/index.html");
  try {
    const body = readFileSync(join(process.env.SITE, path));
    reply.writeHead(200, { "content-type": types[extname(path)] ?? "" }).end(body);
  } catch {
    reply.writeHead(404).end();
  }
});

// These put the canvases on a GPU that's drawn in software, however often it crashes.
const gpuFlags = [
  "--enable-gpu", "--use-gl=angle", "--use-angle=swiftshader", "--enable-unsafe-swiftshader",
  "--ignore-gpu-blocklist", "--enable-gpu-rasterization", "--disable-gpu-process-crash-limit",
];

const profile = mkdtempSync(join(tmpdir(), "graphics-reset-"));
const chromium = spawn(
  process.env.CHROME_PATH ?? process.env.CHROME ?? "chromium",
  ["--headless", "--no-sandbox", "--remote-debugging-pipe", `--user-data-dir=${profile}`, ...gpuFlags],
  { stdio: ["ignore", "ignore", "ignore", "pipe", "pipe"], timeout: 300_000 },
);

const waiting = new Map();
let lastId = 0, unread = "", session;

chromium.stdio[4].setEncoding("utf8").on("data", (text) => {
  const messages = (unread + text).split("\0");
  unread = messages.pop();
  for (const message of messages.map((line) => JSON.parse(line))) waiting.get(message.id)?.(message);
});

async function send(method, params = {}) {
  const id = ++lastId;
  const sessionId = /^(Browser|Target)\./.test(method) ? undefined : session;
  chromium.stdio[3].write(JSON.stringify({ id, method, params, sessionId }) + "\0");
  const { result, error } = await new Promise((resolve) => waiting.set(id, resolve));
  assert.equal(error, undefined, `${method}: ${error?.message}`);
  return result;
}

async function inPage(code, ...values) {
  const expression = `(${code})(...${JSON.stringify(values)})`;
  const { result, exceptionDetails } = await send("Runtime.evaluate", { expression, returnByValue: true });
  assert.equal(exceptionDetails, undefined, result.description);
  return result.value;
}

async function until(what, condition) {
  const deadline = Date.now() + 30_000;
  while (!(await condition())) {
    assert.ok(Date.now() < deadline, `gave up waiting until ${what}`);
    await sleep(100);
  }
}

function press(label) {
  return until(`there's a button "${label}"`, () => inPage((label) => {
    const buttons = [...document.querySelectorAll("button")];
    const button = buttons.find((it) => (it.ariaLabel ?? it.textContent.trim()) === label);
    button?.click();
    return button !== undefined;
  }, label));
}

// The weather's canvas is left out, since it never holds still.
async function picture() {
  const images = await inPage(() => ["yard", "bench"].map((id) => document.getElementById(id).toDataURL()));
  return createHash("sha256").update(images.join()).digest("hex");
}

async function pictureAtRest() {
  let last;
  await until("the picture is at rest", async () => {
    const earlier = last;
    await sleep(400);
    last = await picture();
    return last === earlier;
  });

  return last;
}

const wordsAndSave = () => inPage(() => [document.body.innerText, localStorage.game]);

async function open(moves) {
  await inPage((save) => {
    localStorage.game = JSON.stringify(save);
    window.isStale = true;
  }, { seed: 9, rules: 3, moves });

  await send("Page.reload");
  await until("the page opens", () => inPage(() => !window.isStale && !!document.querySelector("#bench")));
}

async function resetGraphics() {
  await inPage(() => {
    window.wasRestored = false;
    document.querySelector("#bench").oncontextrestored = () => (window.wasRestored = true);
  });

  await send("Browser.crashGpuProcess");
  await until("the browser gives the canvas back", () => inPage(() => window.wasRestored));
}

async function check({ name, moves, prepare, shows }, motion) {
  await send("Emulation.setEmulatedMedia", { features: [{ name: "prefers-reduced-motion", value: motion }] });
  await open(moves);
  await prepare();
  const [before, state] = [await pictureAtRest(), await wordsAndSave()];
  assert.ok(state[0].includes(shows), `${name}: the page doesn't say "${shows}"`);

  await resetGraphics();
  await until(`the picture is back, while ${name} (${motion})`, async () => (await picture()) === before);
  assert.deepEqual(await wordsAndSave(), state);
}

try {
  await once(server.listen(process.env.PORT, "127.0.0.1"), "listening");
  const { targetId } = await send("Target.createTarget", { url: `http://127.0.0.1:${process.env.PORT}/` });
  session = (await send("Target.attachToTarget", { targetId, flatten: true })).sessionId;
  await until("the page opens", () => inPage(() => !!document.querySelector("#bench")));
  for (const motion of ["no-preference", "reduce"]) {
    for (const scene of scenes) await check(scene, motion);
  }
} finally {
  server.close().closeAllConnections();
  send("Browser.close");
  await once(chromium, "close");
  rmSync(profile, { recursive: true, force: true, maxRetries: 5 });
}
