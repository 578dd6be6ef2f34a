// Serves a built site on the loopback address, and opens it in headless Chromium on the real clock.
import { spawn } from "node:child_process";
import { once } from "node:events";
import { mkdtemp, readFile, rm } from "node:fs/promises";
import { createServer } from "node:http";
import { tmpdir } from "node:os";
import { extname, join } from "node:path";
import { helpers } from "./helpers.mjs";

const types = { ".html": "text/html", ".js": "text/javascript", ".css": "text/css" };

async function serve(site) {
  const server = createServer(async (request, response) => {
    const path = new URL(request.url, "http://127.0.0.1").pathname.replace(/\/$/, "/index.html");
    const body = await readFile(join(site, path)).catch(() => null);
    response.writeHead(body ? 200 : 404, { "content-type": types[extname(path)] ?? "text/plain" });
    response.end(body);
  });
  await once(server.listen(0, "127.0.0.1"), "listening");
  return server;
}

// Returns a function that sends one command of the DevTools protocol, and gives its result.
function connect(chromium) {
  const waiting = new Map();
  let unread = "", lastId = 0;
  chromium.stdio[4].setEncoding("utf8").on("data", (text) => {
    const messages = (unread + text).split("\0");
    unread = messages.pop();
    for (const message of messages.map((json) => JSON.parse(json))) waiting.get(message.id)?.(message);
  });

  return (method, params = {}, sessionId) => new Promise((resolve, reject) => {
    waiting.set(++lastId, ({ result, error }) => error ? reject(new Error(error.message)) : resolve(result));
    chromium.stdio[3].write(JSON.stringify({ id: lastId, method, params, sessionId }) + "\0");
  });
}

// Runs an async function inside the site's page, gives it the helpers, and returns its result. The
// window may be given a `size`, as a width and a height, and a `pinch`, which is how far it's zoomed in.
export async function runInPage(site, play, limitMs, { size, pinch } = {}) {
  const server = await serve(site);
  const profile = await mkdtemp(join(tmpdir(), "neon-"));
  const flags = ["--headless", "--remote-debugging-pipe", `--user-data-dir=${profile}`];
  if (process.env.STET_NO_BROWSER_SANDBOX) flags.push("--no-sandbox");
  const chromium = spawn(process.env.CHROME ?? process.env.CHROME_PATH ?? "chromium", flags, {
    stdio: ["ignore", "ignore", "ignore", "pipe", "pipe"],
    timeout: limitMs,
  });
  const exited = once(chromium, "exit");
  const send = connect(chromium);

  async function visit() {
    const { targetId } = await send("Target.createTarget", { url: "about:blank" });
    const { sessionId } = await send("Target.attachToTarget", { targetId, flatten: true });
    if (size) {
      const [width, height] = size;
      await send("Emulation.setDeviceMetricsOverride", { width, height, deviceScaleFactor: 1, mobile: false }, sessionId);
    }

    await send("Page.navigate", { url: `http://127.0.0.1:${server.address().port}/` }, sessionId);
    if (pinch) await send("Emulation.setPageScaleFactor", { pageScaleFactor: pinch }, sessionId);
    const script = { expression: `(${play})((${helpers})())`, awaitPromise: true, returnByValue: true };
    const { result, exceptionDetails } = await send("Runtime.evaluate", script, sessionId);
    if (exceptionDetails) throw new Error(result.description);
    return result.value;
  }

  const stopped = exited.then(() => { throw new Error("Chromium quit, or ran out of time."); });
  try {
    return await Promise.race([visit(), stopped]);
  } finally {
    server.close();
    send("Browser.close");
    await exited;
    await rm(profile, { recursive: true, force: true, maxRetries: 5 });
  }
}
