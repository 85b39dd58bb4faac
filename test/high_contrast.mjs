#!/usr/bin/env node
// Checks the built page with forced colors on. A page test can't turn those on, so this drives
// Chromium itself, and reads the colors from pictures of the page.
import assert from "node:assert/strict";
import { spawn } from "node:child_process";
import { once } from "node:events";
import { mkdtemp, readFile, rm } from "node:fs/promises";
import { createServer } from "node:http";
import { tmpdir } from "node:os";
import { join } from "node:path";

const server = createServer(async (request, response) => {
  const path = request.url === "/" ? "index.html" : request.url;
  const body = await readFile(join(process.env.SITE, path)).catch(() => null);
  const type = path.endsWith(".js") ? "text/javascript" : "text/html";
  response.writeHead(body ? 200 : 404, { "content-type": type }).end(body);
}).listen(0, "127.0.0.1");

const profile = await mkdtemp(join(tmpdir(), "terrier-"));
const chromium = spawn(
  process.env.CHROME_PATH ?? process.env.CHROME ?? "chromium",
  ["--headless", "--no-sandbox", "--remote-debugging-pipe", `--user-data-dir=${profile}`],
  { stdio: ["ignore", "ignore", "ignore", "pipe", "pipe"], timeout: 300_000 },
);
const exited = once(chromium, "exit");

// Each message of Chromium's debugging protocol is JSON, and ends in a zero byte.
const waiting = [];
let unread = "";
let sessionId;
chromium.stdio[4].setEncoding("utf8").on("data", (chunk) => {
  const messages = (unread + chunk).split("\0");
  unread = messages.pop();
  for (const message of messages.map((text) => JSON.parse(text))) waiting[message.id]?.(message);
});

async function send(method, params = {}) {
  const reply = new Promise((resolve) => {
    const id = waiting.push(resolve) - 1;
    chromium.stdio[3].write(JSON.stringify({ id, sessionId, method, params }) + "\0");
  });
  const { result, error } = await Promise.race([reply, exited.then(() => ({ error: "it quit" }))]);
  assert.equal(error, undefined, `Chromium failed at ${method}: ${JSON.stringify(error)}`);
  return result;
}

async function inPage(code, ...values) {
  const { result, exceptionDetails } = await send("Runtime.evaluate", {
    expression: `(${code})(...${JSON.stringify(values)})`,
    awaitPromise: true,
    returnByValue: true,
  });
  assert.equal(exceptionDetails, undefined, result.description);
  return result.value;
}

async function waitFor(selector) {
  await inPage(async (selector) => {
    const frame = () => new Promise(requestAnimationFrame);
    while (!document.querySelector(selector)) await frame();
    await frame();
    await Promise.allSettled(document.getAnimations().map((animation) => animation.finished));
  }, selector);
}

// Measures each piece of text in an element. `behind` is the commonest luminance under it, and
// `contrast` is the WCAG ratio of that to the one that differs most.
async function textsIn(selector) {
  await waitFor(selector);
  const { data } = await send("Page.captureScreenshot");
  return inPage(async (selector, png) => {
    const bytes = Uint8Array.from(atob(png), (char) => char.charCodeAt(0));
    const picture = await createImageBitmap(new Blob([bytes]));
    const pen = new OffscreenCanvas(picture.width, picture.height).getContext("2d");
    pen.drawImage(picture, 0, 0);
    const linear = (c) => (c <= 10 ? c / 3294.6 : ((c / 255 + 0.055) / 1.055) ** 2.4);
    const texts = [];
    const nodes = document.createTreeWalker(document.querySelector(selector), NodeFilter.SHOW_TEXT);
    for (let node; (node = nodes.nextNode()); ) {
      const parent = node.parentElement;
      if (!node.data.trim() || !parent.checkVisibility() || parent.closest(":disabled")) continue;
      const range = new Range();
      range.selectNode(node);
      const { x, y, width, height } = range.getClientRects()[0];
      const { data } = pen.getImageData(...[x, y, width, height].map((n) => n * devicePixelRatio));
      const counts = new Map();
      for (let i = 0; i < data.length; i += 4) {
        const [red, green, blue] = [data[i], data[i + 1], data[i + 2]].map(linear);
        const luminance = 0.2126 * red + 0.7152 * green + 0.0722 * blue;
        counts.set(luminance, (counts.get(luminance) ?? 0) + 1);
      }

      const [behind] = [...counts].reduce((most, next) => (next[1] > most[1] ? next : most));
      const ratios = [...counts.keys()].map((other) => (other + 0.05) / (behind + 0.05));
      const contrast = Math.max(...ratios, 1 / Math.min(...ratios));
      texts.push({ text: node.data, behind, contrast });
    }

    return texts;
  }, selector, data);
}

async function openPage(theme) {
  const { browserContextId } = await send("Target.createBrowserContext");
  const { targetId } = await send("Target.createTarget", { url: "about:blank", browserContextId });
  ({ sessionId } = await send("Target.attachToTarget", { targetId, flatten: true }));
  const screen = { width: 1280, height: 1100, deviceScaleFactor: 2, mobile: false };
  await send("Emulation.setDeviceMetricsOverride", screen);
  const features = [
    { name: "forced-colors", value: "active" },
    { name: "prefers-color-scheme", value: theme },
    { name: "prefers-reduced-motion", value: "reduce" },
  ];
  await send("Emulation.setEmulatedMedia", { features });
  await send("Page.navigate", { url: `http://127.0.0.1:${server.address().port}/` });
}

async function closePage() {
  await send("Page.close");
  sessionId = undefined;
}

function expect(holds, otherwise) {
  if (holds) return;
  console.error(otherwise);
  process.exitCode = 1;
}

async function checkPickedTool(theme) {
  const [pot, , ...others] = await textsIn(".barrow");
  assert.deepEqual([pot, ...others].map(({ text }) => text), ["Pot", "Apple tree", "Rake", "Move"]);
  for (const other of others) {
    const figures = `${pot.contrast.toFixed(1)}, and ${other.text} has ${other.contrast.toFixed(1)}`;
    expect(pot.contrast >= Math.max(4.5, other.contrast), `${theme}: Pot's contrast is ${figures}`);
    const ratio = (pot.behind + 0.05) / (other.behind + 0.05);
    expect(Math.max(ratio, 1 / ratio) >= 3, `${theme}: Pot's button looks like ${other.text}'s`);
  }
}

async function checkAllText(theme, selector) {
  const texts = await textsIn(selector);
  assert(texts.length > 10, `${selector} shows hardly any text`);
  for (const { text, contrast } of texts) {
    expect(contrast >= 4.5, `${theme}: "${text}" has a contrast of ${contrast.toFixed(1)}`);
  }
}

// Leaves the mouse on what it clicks, so that's measured as it looks under the pointer.
async function click(label) {
  const { x, y } = await inPage((label) => {
    const buttons = [...document.querySelectorAll("button")];
    const box = buttons.find((it) => it.textContent.startsWith(label)).getBoundingClientRect();
    return { x: box.x + box.width / 2, y: box.y + box.height / 2 };
  }, label);
  for (const type of ["mouseMoved", "mousePressed", "mouseReleased"]) {
    await send("Input.dispatchMouseEvent", { type, x, y, button: "left", clickCount: 1 });
  }
}

// Each step is a button to press, and an element that then shows.
const tour = [
  ["Rake", "main"],
  ["Help", "dialog.help"],
  ["Close", "main:not(:has(dialog))"],
  ["Gardens", "dialog.gallery"],
  ["Your Own Garden", "main.own-garden"],
  ["Set me a challenge", "main:has(.hints)"],
];

try {
  for (const theme of ["light", "dark"]) {
    await openPage(theme);
    await checkPickedTool(theme);
    await checkAllText(theme, "main");
    for (const [label, selector] of tour) {
      await click(label);
      await checkAllText(theme, selector);
    }

    await closePage();
  }
} finally {
  chromium.kill();
  await exited;
  server.close();
  await rm(profile, { recursive: true, force: true, maxRetries: 5 });
}
