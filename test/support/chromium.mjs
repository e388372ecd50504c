// Drives the built page in a real Chromium, in real time, for what a page test can't bring about.
import { spawn, spawnSync } from "node:child_process";
import { mkdtempSync, readFileSync, rmSync, writeFileSync } from "node:fs";
import { createServer } from "node:http";
import { tmpdir } from "node:os";
import { extname, join } from "node:path";

export const sleep = (ms) => new Promise((resolve) => setTimeout(resolve, ms));

const types = { ".html": "text/html", ".css": "text/css", ".js": "text/javascript", ".wasm": "application/wasm" };

function serve(site) {
  const server = createServer((request, response) => {
    const file = join(site, request.url === "/" ? "index.html" : request.url);
    try {
      const body = readFileSync(file);
      response.writeHead(200, { "content-type": types[extname(file)] ?? "text/plain" }).end(body);
    } catch {
      response.writeHead(404, { "content-type": "text/html" }).end("Not found");
    }
  });
  return new Promise((resolve) => server.listen(0, "127.0.0.1", () => resolve(server)));
}

// Runs the steps with a browser that has saved nothing, and gives up after five minutes.
export async function withBrowser(steps) {
  const program = [process.env.CHROME_PATH, process.env.CHROME, "chromium", "chromium-browser", "google-chrome"]
    .find((name) => name && spawnSync(name, ["--version"]).status === 0);
  if (!program) return writeFileSync(process.env.SKIP_FILE, "Chromium wasn't found.");

  const server = await serve(process.env.SITE);
  const profile = mkdtempSync(join(tmpdir(), "balcony-"));
  const flags = ["--headless", "--no-sandbox", "--remote-debugging-pipe", `--user-data-dir=${profile}`];
  const child = spawn(program, flags, { stdio: ["ignore", "ignore", "ignore", "pipe", "pipe"], timeout: 300_000 });
  const exited = new Promise((resolve) => child.on("exit", resolve));

  const replies = new Map();
  let unread = "", lastId = 0;
  child.stdio[4].setEncoding("utf8").on("data", (text) => {
    const messages = (unread + text).split("\0");
    unread = messages.pop();
    for (const message of messages.map((it) => JSON.parse(it))) replies.get(message.id)?.(message);
  });

  async function send(method, params = {}, sessionId) {
    const reply = new Promise((resolve) => replies.set(++lastId, resolve));
    child.stdio[3].write(JSON.stringify({ id: lastId, method, params, sessionId }) + "\0");
    const { result, error } = await Promise.race([reply, exited.then(() => ({ error: "Chromium has gone" }))]);
    if (error) throw new Error(`${method}: ${JSON.stringify(error)}`);
    return result;
  }

  async function open(path = "/") {
    const { targetId } = await send("Target.createTarget", { url: "about:blank" });
    const { sessionId } = await send("Target.attachToTarget", { targetId, flatten: true });
    const tab = new Tab((method, params) => send(method, params, sessionId));
    await tab.resize(1280, 800);
    await tab.send("Page.navigate", { url: `http://127.0.0.1:${server.address().port}${path}` });
    await tab.until(path === "/" ? `document.querySelector("canvas")` : `document.body?.innerText`);
    return tab;
  }

  try {
    await steps({ send, open });
  } finally {
    await send("Browser.close").catch(() => {});
    await exited;
    server.close().closeAllConnections();
    rmSync(profile, { recursive: true, force: true, maxRetries: 10 });
  }
}

class Tab {
  constructor(send) { this.send = send; }

  async read(expression) {
    const { result, exceptionDetails } =
      await this.send("Runtime.evaluate", { expression, returnByValue: true, awaitPromise: true });
    if (exceptionDetails) throw new Error(`${expression}: ${exceptionDetails.exception?.description}`);
    return result.value;
  }

  // Waits until the expression is true.
  async until(expression) {
    for (const start = Date.now(); !(await this.read(`Boolean(${expression})`)); await sleep(50)) {
      if (Date.now() - start > 60_000) throw new Error(`This never came true: ${expression}`);
    }
  }

  resize(width, height) {
    return this.send("Emulation.setDeviceMetricsOverride", { width, height, deviceScaleFactor: 1, mobile: false });
  }

  show() { return this.send("Page.bringToFront"); }
  close() { return this.send("Page.close"); }

  async reload() {
    await this.read(`window.isOld = true, location.reload()`);
    await this.until(`!window.isOld && document.querySelector("canvas")`);
  }

  texts(selector) { return this.read(`[...document.querySelectorAll("${selector}")].map((it) => it.innerText)`); }
  click(label) { return this.read(clickOn(label)); }
  space(type) { return this.send("Input.dispatchKeyEvent", { type, key: " ", code: "Space" }); }

  async pointAt(number) {
    await this.send("Input.dispatchMouseEvent", { type: "mouseMoved", ...railOf(number) });
    await this.until(`document.querySelector(".nameplate small")?.innerText === "${number}"`);
  }

  async hold(ms) {
    await this.space("keyDown");
    await sleep(ms);
    await this.space("keyUp");
  }
}

// Where a balcony such as "3C" is, in a window of 1280 by 800.
export function railOf([floor, bay]) {
  return { x: 452 + 109 * "ABCDEFG".indexOf(bay), y: 687 - 81 * floor };
}

// An expression that clicks one of the page's buttons.
export function clickOn(label) {
  return `[...document.querySelectorAll("button")].find((it) => it.innerText.trim() === "${label}").click()`;
}
