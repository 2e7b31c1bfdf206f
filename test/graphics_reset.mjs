#!/usr/bin/env node
// Crashes Chromium's graphics process under the built page, which a page test can't do, and checks
// that the same picture comes back with no press. slow/graphics_reset.sh runs it with --all.
import assert from "node:assert/strict";
import { spawn } from "node:child_process";
import { once } from "node:events";
import { mkdtempSync, readFileSync, rmSync } from "node:fs";
import { createServer } from "node:http";
import { tmpdir } from "node:os";
import { extname, join } from "node:path";
import { setTimeout as sleep } from "node:timers/promises";

// Each goes on from the one before, so the page has to recover again and again.
const tending = { name: "tending a log", presses: ["Knock at top 2"], shows: "4 left this month" };
const plugging = { name: "adding plugs", presses: ["More plugs", "Hole at top 4"], shows: "7 plugs left" };
const fruiting = { name: "a crop is standing", presses: ["Cancel", "Thump"], shows: "Pick " };
const inside = { name: "looking inside", presses: ["Split", "Split it"], moment: 3, shows: "before you came" };
const drilling = { name: "drilling", presses: ["Back to the stack", "Birch"], shows: "A new log" };

const types = { ".html": "text/html", ".js": "text/javascript", ".css": "text/css" };

const server = createServer((request, reply) => {
  const path = new URL(request.url, "http://localhost").pathname.replace(/^\/$/, "/index.html");
  try {
    const body = readFileSync(join(process.env.SITE, path));
    reply.writeHead(200, { "content-type": types[extname(path)] ?? "" }).end(body);
  } catch {
    reply.writeHead(404).end();
  }
});

// These put the canvases on a GPU that's drawn in software, however often it crashes.
const gpuFlags = [
  "--enable-gpu", "--use-gl=angle", "--use-angle=swiftshader", "--enable-unsafe-swiftshader",
  "--ignore-gpu-blocklist", "--enable-gpu-rasterization", "--disable-gpu-process-crash-limit",
];

const profile = mkdtempSync(join(tmpdir(), "graphics-reset-"));
const chromium = spawn(
  process.env.CHROME_PATH ?? process.env.CHROME ?? "chromium",
  ["--headless", "--no-sandbox", "--remote-debugging-pipe", `--user-data-dir=${profile}`, ...gpuFlags],
  { stdio: ["ignore", "ignore", "pipe", "pipe", "pipe"], timeout: 500_000 },
);

let complaints = "";
chromium.stderr.on("data", (text) => (complaints += text));
const ending = once(chromium, "exit").then(() => ({ error: { message: `Chromium ended.\n${complaints}` } }));

const waiting = new Map();
let lastId = 0, unread = "", session;

chromium.stdio[4].setEncoding("utf8").on("data", (text) => {
  const messages = (unread + text).split("\0");
  unread = messages.pop();
  for (const message of messages.map((line) => JSON.parse(line))) waiting.get(message.id)?.(message);
});

async function send(method, params = {}) {
  const id = ++lastId;
  const sessionId = /^(Browser|Target)\./.test(method) ? undefined : session;
  chromium.stdio[3].write(JSON.stringify({ id, method, params, sessionId }) + "\0");
  const { result, error } = await Promise.race([new Promise((resolve) => waiting.set(id, resolve)), ending]);
  assert.equal(error, undefined, `${method}: ${error?.message}`);
  return result;
}

async function inPage(code, ...values) {
  const expression = `(${code})(...${JSON.stringify(values)})`;
  const { result, exceptionDetails } = await send("Runtime.evaluate", {
    expression, returnByValue: true, awaitPromise: true,
  });

  assert.equal(exceptionDetails, undefined, result.description);
  return result.value;
}

async function until(what, condition) {
  const deadline = Date.now() + 30_000;
  while (!(await condition())) {
    assert.ok(Date.now() < deadline, `gave up waiting until ${what}`);
    await sleep(100);
  }
}

function press(label) {
  return until(`there's a button "${label}"`, () => inPage((label) => {
    const buttons = [...document.querySelectorAll("button")];
    const button = buttons.find((it) => (it.ariaLabel ?? it.textContent.trim()) === label);
    button?.click();
    return button !== undefined;
  }, label));
}

function scrubTo(moment) {
  return until("there's a slider", () => inPage((moment) => {
    const slider = document.querySelector("[type=range]");
    if (slider === null) return false;
    slider.value = moment;
    return slider.dispatchEvent(new Event("input", { bubbles: true }));
  }, moment));
}

// A small copy of the picture's pixels, without the weather, which never holds still.
async function picture() {
  return Buffer.from(await inPage(async () => {
    for (let frame = 0; frame < 2; frame++) await new Promise(requestAnimationFrame);
    const pen = new OffscreenCanvas(480, 600).getContext("2d", { willReadFrequently: true });
    pen.fillRect(0, 0, 480, 600);
    pen.drawImage(document.querySelector("#yard"), 0, 0, 480, 300);
    pen.drawImage(document.querySelector("#bench"), 0, 300, 480, 300);
    return btoa(Array.from(pen.getImageData(0, 0, 480, 600).data, (n) => String.fromCharCode(n)).join(""));
  }), "base64");
}

// The GPU can round the same stroke's edge differently, by 2 in 255.
const lookAlike = (a, b) => a.every((level, index) => Math.abs(level - b[index]) <= 4);

async function pictureAtRest() {
  let last = await picture();
  await until("the picture is at rest", async () => {
    const earlier = last;
    await sleep(300);
    last = await picture();
    return lookAlike(last, earlier);
  });

  return last;
}

const wordsAndSave = () => inPage(() => [document.body.innerText, localStorage.game]);

async function reload() {
  await inPage(() => (window.isStale = true));
  await send("Page.reload");
  await until("the page opens", () => inPage(() => !window.isStale && !!document.querySelector("#bench")));
}

async function startGame(motion) {
  console.log(`prefers-reduced-motion: ${motion}`);
  await send("Emulation.setEmulatedMedia", { features: [{ name: "prefers-reduced-motion", value: motion }] });
  await inPage(() => (localStorage.game = `{"seed":9,"rules":3,"moves":[]}`));
  await reload();
}

async function resetGraphics() {
  await inPage(() => {
    window.wasRestored = false;
    document.querySelector("#bench").oncontextrestored = () => (window.wasRestored = true);
  });

  await send("Browser.crashGpuProcess");
  await until("the browser gives the canvas back", () => inPage(() => window.wasRestored));
}

async function check({ name, presses, moment, shows }) {
  for (const label of presses) await press(label);
  if (moment !== undefined) await scrubTo(moment);
  await until(`the page says "${shows}"`, async () => (await wordsAndSave())[0].includes(shows));
  const [before, state] = [await pictureAtRest(), await wordsAndSave()];

  await resetGraphics();
  await until(`the picture is back while ${name}`, async () => lookAlike(await picture(), before));
  assert.deepEqual(await wordsAndSave(), state);
}

// The new log's bark is first painted while there's nothing to paint it on.
async function checkMoveInTheDark() {
  await inPage(() => {
    document.querySelector("#bench").oncontextlost = () => document.querySelector("aside .primary").click();
  });

  await resetGraphics();
  assert.ok((await wordsAndSave())[0].includes("Plugged and waxed"));
  const recovered = await pictureAtRest();
  await reload();
  assert.ok(lookAlike(recovered, await pictureAtRest()), "a log that was drilled during a reset looks wrong");
}

try {
  await once(server.listen(0, "127.0.0.1"), "listening");
  const { targetId } = await send("Target.createTarget", { url: `http://127.0.0.1:${server.address().port}/` });
  session = (await send("Target.attachToTarget", { targetId, flatten: true })).sessionId;
  await until("the page opens", () => inPage(() => !!document.querySelector("#bench")));
  if (process.argv.includes("--all")) {
    for (const motion of ["no-preference", "reduce"]) {
      await startGame(motion);
      for (const scene of [tending, plugging, fruiting, inside, drilling]) await check(scene);
      await checkMoveInTheDark();
    }
  } else {
    await startGame("reduce");
    for (const scene of [tending, inside]) await check(scene);
  }
} finally {
  server.close().closeAllConnections();
  chromium.kill();
  await ending;
  rmSync(profile, { recursive: true, force: true, maxRetries: 5 });
}
