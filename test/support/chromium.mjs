// Opens the built site in Chromium. Stet's page tests can't read the screen's pixels, and this can.
import { spawn } from "node:child_process";
import { once } from "node:events";
import { mkdtemp, readFile, rm } from "node:fs/promises";
import { createServer } from "node:http";
import { tmpdir } from "node:os";
import { extname, join } from "node:path";

const types = { ".html": "text/html", ".js": "text/javascript", ".css": "text/css" };

async function serveSite() {
  const server = createServer(async (request, response) => {
    const path = new URL(request.url, "http://127.0.0.1").pathname.replace(/\/$/, "/index.html");
    const body = await readFile(join(process.env.SITE, path)).catch(() => null);
    response.writeHead(body ? 200 : 404, { "content-type": types[extname(path)] ?? "text/plain" });
    response.end(body);
  });

  await once(server.listen(0, "127.0.0.1"), "listening");
  return server;
}

// Returns a function that sends a command of the DevTools protocol, and waits for its result.
function connect(browser) {
  const waiting = new Map();
  let unread = "", lastId = 0;
  browser.stdio[4].setEncoding("utf8").on("data", (chunk) => {
    const messages = (unread + chunk).split("\0");
    unread = messages.pop();
    for (const reply of messages.map((text) => JSON.parse(text))) waiting.get(reply.id)?.(reply);
  });

  return async (method, params, sessionId) => {
    browser.stdio[3].write(JSON.stringify({ id: ++lastId, method, params, sessionId }) + "\0");
    const { result, error } = await new Promise((resolve) => waiting.set(lastId, resolve));
    if (error) throw new Error(`${method}: ${error.message}`);
    return result;
  };
}

function tabOf(send, address) {
  let visits = 0;

  // Calls a function in the page, where it can't see this script's variables.
  async function run(code, ...values) {
    const expression = `(${code})(...${JSON.stringify(values)})`;
    const reply = await send("Runtime.evaluate", { expression, awaitPromise: true, returnByValue: true });
    if (reply.exceptionDetails) throw new Error(reply.exceptionDetails.exception.description);
    return reply.result.value;
  }

  async function waitFor(selector) {
    while (!await run((it) => document.querySelector(it) !== null, selector)) {
      await new Promise((resolve) => setTimeout(resolve, 20));
    }
  }

  return {
    run,
    waitFor,
    async open(width, height, motion = "reduce", scheme = "light") {
      await send("Emulation.setDeviceMetricsOverride", { width, height, deviceScaleFactor: 1, mobile: false });
      const features = [{ name: "prefers-reduced-motion", value: motion }, { name: "prefers-color-scheme", value: scheme }];
      await send("Emulation.setEmulatedMedia", { features });
      // At an address that it has seen, the page would scroll back to where it was, a moment later.
      await send("Page.navigate", { url: `${address}?visit=${++visits}` });
      await waitFor("main");
    },
    async hover(selector) {
      const box = await run((it) => document.querySelector(it).getBoundingClientRect().toJSON(), selector);
      const point = { x: box.x + box.width / 2, y: box.y + box.height / 2 };
      await send("Input.dispatchMouseEvent", { type: "mouseMoved", ...point });
    },
    // The type is "mousePressed" or "mouseReleased".
    mouse: (type, point) => send("Input.dispatchMouseEvent", { type, button: "left", clickCount: 1, ...point }),
    // Returns a PNG of the window, in base 64.
    screenshot: async () => (await send("Page.captureScreenshot", { optimizeForSpeed: true })).data,
  };
}

export async function withTab(steps) {
  const server = await serveSite();
  const profile = await mkdtemp(join(tmpdir(), "smiles-"));
  const flags = ["--headless", "--remote-debugging-pipe", `--user-data-dir=${profile}`];

  // Where only part of a tile is drawn again, a curve can come out a shade different.
  flags.push("--disable-partial-raster");
  if (process.env.STET_NO_BROWSER_SANDBOX) flags.push("--no-sandbox");
  const browser = spawn(process.env.CHROME ?? process.env.CHROME_PATH ?? "chromium", flags, {
    stdio: ["ignore", "ignore", "ignore", "pipe", "pipe"],
  });

  // Chromium ends when this script does, since its pipe closes.
  setTimeout(() => { throw new Error("The page took over five minutes."); }, 300_000).unref();
  const send = connect(browser);
  try {
    const { targetId } = await send("Target.createTarget", { url: "about:blank" });
    const { sessionId } = await send("Target.attachToTarget", { targetId, flatten: true });
    const address = `http://127.0.0.1:${server.address().port}/`;
    await steps(tabOf((method, params) => send(method, params, sessionId), address));
  } finally {
    send("Browser.close");
    await once(browser, "exit");
    server.close();
    await rm(profile, { recursive: true, maxRetries: 5 });
  }
}
