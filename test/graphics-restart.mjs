#!/usr/bin/env node
// Crashes a real Chromium's GPU process, which a page test can't do, and checks that the picture
// comes back by itself. It tries just the first scene, unless it's given --all.
import assert from "node:assert/strict";
import { spawn } from "node:child_process";
import { once } from "node:events";
import fs from "node:fs";
import { createServer } from "node:http";
import { tmpdir } from "node:os";
import path from "node:path";
import { setTimeout as sleep } from "node:timers/promises";

const flags = `--headless --no-sandbox --remote-debugging-pipe --enable-gpu --use-angle=swiftshader
  --enable-unsafe-swiftshader --ignore-gpu-blocklist --enable-gpu-rasterization`.split(/\s+/);

const types = { ".html": "text/html", ".css": "text/css", ".js": "text/javascript" };
const server = createServer((request, response) => {
  const file = path.join(process.env.SITE, request.url === "/" ? "index.html" : request.url);
  fs.readFile(file, (error, body) => {
    response.writeHead(error ? 404 : 200, { "content-type": types[path.extname(file)] ?? "" });
    response.end(body);
  });
});

// This runs in the page. It gets a frame only when the script gives it one, so that the scene can
// stand still, and two pictures of it can be compared.
function instrument() {
  const [request, waiting] = [window.requestAnimationFrame, []];
  let clock = 0;
  window.requestAnimationFrame = callback => waiting.push(callback);
  window.frame = async milliseconds => {
    await new Promise(request);
    clock += milliseconds;
    for (const callback of waiting.splice(0)) callback(clock);
  };

  window.restarts = 0;
  addEventListener("contextrestored", () => window.restarts++, true);
  window.pixelsOf = async png => {
    const image = await createImageBitmap(new Blob([Uint8Array.from(atob(png), c => c.charCodeAt())]));
    const pen = new OffscreenCanvas(1440, 940).getContext("2d", { willReadFrequently: true });
    pen.drawImage(image, 0, 0, 1440, 940);
    return pen.getImageData(0, 0, 1440, 940).data;
  };
}

async function withPage(steps) {
  const profile = fs.mkdtempSync(path.join(tmpdir(), "salt-lake-"));
  const program = process.env.CHROME_PATH ?? process.env.CHROME ?? "chromium";
  const stdio = ["ignore", "ignore", "ignore", "pipe", "pipe"];
  const chromium = spawn(program, [...flags, `--user-data-dir=${profile}`], { stdio, timeout: 300e3 });
  const exited = once(chromium, "exit");
  const replies = [];
  let unread = "";
  chromium.stdio[4].on("data", data => {
    const messages = (unread + data).split("\0");
    unread = messages.pop();
    for (const reply of messages.map(text => JSON.parse(text))) replies[reply.id]?.(reply);
  });

  async function send(method, params, sessionId) {
    const reply = new Promise(resolve => replies.push(resolve));
    const id = replies.length - 1;
    chromium.stdio[3].write(JSON.stringify({ id, method, params, sessionId }) + "\0");
    const { result, error } = await Promise.race([reply, exited.then(() => ({ error: "it ended" }))]);
    assert.equal(error ?? result.exceptionDetails, undefined, `${method} failed`);
    return result;
  }

  try {
    const { targetId } = await send("Target.createTarget", { url: "about:blank" });
    const { sessionId } = await send("Target.attachToTarget", { targetId, flatten: true });
    const page = new Page((method, params) => send(method, params, sessionId), send);
    await page.open();
    await steps(page);
  } finally {
    await send("Browser.close").catch(() => {});
    await exited;
    fs.rmSync(profile, { recursive: true, force: true, maxRetries: 10 });
  }
}

class Page {
  constructor(send, sendToBrowser) {
    Object.assign(this, { send, sendToBrowser });
  }

  async run(code, ...args) {
    const expression = `(${code})(...${JSON.stringify(args)})`;
    const options = { expression, awaitPromise: true, returnByValue: true };
    return (await this.send("Runtime.evaluate", options)).result.value;
  }

  async until(what, condition) {
    const deadline = Date.now() + 60e3;
    for (;;) {
      await this.run(() => window.frame?.(0));
      if (await condition()) return;
      assert(Date.now() < deadline, `gave up waiting until ${what}`);
      await sleep(450);
    }
  }

  async open() {
    const screen = { width: 1440, height: 940, deviceScaleFactor: 1, mobile: false };
    await this.send("Emulation.setDeviceMetricsOverride", screen);
    await this.send("Page.enable");
    await this.send("Page.addScriptToEvaluateOnNewDocument", { source: `(${instrument})()` });
    await this.send("Page.navigate", { url: `http://127.0.0.1:${server.address().port}/` });
    await this.until("it loads", () => this.run(() => document.querySelector("#scene")?.width > 300));
  }

  click(label) {
    return this.until(`${label} can be clicked`, () => this.run(label => {
      const control = [...document.querySelectorAll("button:enabled, label")]
        .find(it => (it.ariaLabel ?? it.textContent) === label);
      control?.click();
      return control !== undefined;
    }, label));
  }

  async draw([x, y], [toX, toY]) {
    const mouse = (type, x, y) => this.send("Input.dispatchMouseEvent", { type, x, y, button: "left" });
    await mouse("mousePressed", x, y);
    await mouse("mouseMoved", toX, toY);
    await mouse("mouseReleased", toX, toY);
  }

  async play(seconds) {
    for (let done = 0; done < seconds * 4; done++) await this.run(() => frame(250));
  }

  counts() {
    return this.run(() => [...document.querySelectorAll(".ledger dd")].map(it => it.textContent));
  }

  // Waits until the window has stopped changing.
  async picture() {
    let [earlier, latest] = [];
    await this.until("the picture settles", async () => {
      [earlier, latest] = [latest, (await this.send("Page.captureScreenshot")).data];
      return latest === earlier;
    });

    return latest;
  }

  colorAt(png, x, y) {
    return this.run(async (png, at) => [...(await pixelsOf(png)).slice(at, at + 3)], png, (y * 1440 + x) * 4);
  }

  // A restarted GPU may shade an edge a little differently.
  pixelsChanged(before, after) {
    return this.run(async (...pngs) => {
      const [a, b] = await Promise.all(pngs.map(pixelsOf));
      return a.filter((value, at) => at % 4 === 0 && Math.abs(value - b[at]) > 64).length;
    }, before, after);
  }

  async restartGraphics() {
    const [before, counts] = [await this.picture(), await this.counts()];
    await this.run(() => (restarts = 0));
    await this.sendToBrowser("Browser.crashGpuProcess");
    await this.until("the graphics restart", () => this.run(() => restarts > 0));
    await this.until("the picture is back", async () => {
      return (await this.pixelsChanged(before, await this.picture())) === 0;
    });

    assert.deepEqual(await this.counts(), counts);
  }
}

async function soakGown(page, seconds) {
  await page.click("Hurry the salt");
  await page.click("Lower it in");
  await page.play(seconds);
}

const scenes = {
  async "a soaked gown comes back, takes a new thread under the pointer, and can be undone"(page) {
    await soakGown(page, 5);
    await page.click("Lift it out");
    await page.play(4);
    await page.restartGraphics();

    await page.draw([834, 107], [962, 107]);
    const [red, green] = await page.colorAt(await page.picture(), 922, 107);
    assert(red > 190 && red - green > 50, "the new thread isn't under the pointer");
    await page.click("Undo");
    assert.notEqual((await page.counts())[1], "0");
    await page.click("Undo");
    assert.deepEqual(await page.counts(), ["10,000", "0", "0", "10,000"]);
  },

  async "in mid-soak the old crystals come back, and new ones show"(page) {
    await soakGown(page, 1);
    await page.restartGraphics();
    const earlier = await page.counts();
    await page.play(1);
    assert.notDeepEqual(await page.counts(), earlier);

    // This restart paints everything afresh, so it would change the picture if any were missing.
    await page.restartGraphics();
  },

  async "a piece that's falling comes back"(page) {
    await page.click("Snip");
    await page.draw([700, 727], [740, 727]);
    await page.restartGraphics();
  },

  async "the pictures in an open wardrobe come back"(page) {
    for (const label of ["Keep", "Keep it", "Dismiss", "Wardrobe"]) await page.click(label);
    await page.until("the card is painted", () => page.run(() => document.querySelector("canvas.likeness")?.width > 0));
    await page.restartGraphics();
  },
};

await once(server.listen(0, "127.0.0.1"), "listening");
const count = process.argv.includes("--all") ? Infinity : 1;
for (const [name, steps] of Object.entries(scenes).slice(0, count)) {
  try {
    await withPage(steps);
    console.log(`ok: ${name}`);
  } catch (error) {
    console.log(`failed: ${name}: ${error.message}`);
    process.exitCode = 1;
  }
}

server.close();
