// Opens the built site in Chromium, for tests that need what a test's own tab can't do.
import { spawn } from "node:child_process";
import { once } from "node:events";
import { mkdtemp, readFile, rm } from "node:fs/promises";
import { createServer } from "node:http";
import { tmpdir } from "node:os";
import { extname, join } from "node:path";

const types = { ".html": "text/html", ".js": "text/javascript", ".svg": "image/svg+xml" };

async function serve(site) {
  const server = createServer(async (request, response) => {
    const path = new URL(request.url, "http://localhost").pathname;
    const file = join(site, path === "/" ? "index.html" : path);
    const body = await readFile(file).catch(() => null);
    response.writeHead(body ? 200 : 404, { "content-type": types[extname(file)] ?? "text/plain" });
    response.end(body);
  });
  await once(server.listen(0, "127.0.0.1"), "listening");
  return server;
}

// Returns a function that sends a command of the DevTools protocol, and waits for its answer.
function connect(chromium) {
  const waiting = new Map();
  let lastId = 0, unread = "";
  chromium.stdio[4].setEncoding("utf8").on("data", text => {
    const messages = (unread + text).split("\0");
    unread = messages.pop();
    for (const message of messages.map(JSON.parse)) waiting.get(message.id)?.(message);
  });
  chromium.on("close", () => waiting.forEach(answer => answer({ error: "Chromium has closed" })));

  return (method, params, sessionId) => new Promise((resolve, reject) => {
    waiting.set(++lastId, ({ result, error }) => error ? reject(error) : resolve(result));
    chromium.stdio[3].write(JSON.stringify({ id: lastId, method, params, sessionId }) + "\0");
  });
}

// This runs in the page. Frames come only when they're asked for, so a key falls on its very tick.
function holdFrames() {
  const waiting = new Map();
  let lastId = 0, now = 0;
  window.requestAnimationFrame = callback => (waiting.set(++lastId, callback), lastId);
  window.cancelAnimationFrame = id => waiting.delete(id);
  window.nextFrame = async () => {
    now += 10;
    for (const [id, callback] of [...waiting]) if (waiting.delete(id)) callback(now);
    await scheduler.postTask(() => {});
  };
}

// Gives `steps` a tab in a new browser, and closes both afterward.
export async function withTab(site, steps) {
  const server = await serve(site);
  const profile = await mkdtemp(join(tmpdir(), "chromium-"));
  const flags = ["--headless", "--remote-debugging-pipe", `--user-data-dir=${profile}`];
  if (process.getuid() === 0) flags.push("--no-sandbox");
  const chromium = spawn(process.env.CHROME_PATH ?? process.env.CHROME ?? "chromium", flags, {
    stdio: ["ignore", "ignore", "ignore", "pipe", "pipe"],
    timeout: 120_000,
  });
  const closed = once(chromium, "close");

  try {
    const sendToBrowser = connect(chromium);
    const { targetId } = await sendToBrowser("Target.createTarget", { url: "about:blank" });
    const { sessionId } = await sendToBrowser("Target.attachToTarget", { targetId, flatten: true });
    const send = (method, params) => sendToBrowser(method, params, sessionId);

    // Calls a function in the page.
    async function call(code, ...args) {
      const expression = `(${code})(...${JSON.stringify(args)})`;
      const { result, exceptionDetails } =
        await send("Runtime.evaluate", { expression, awaitPromise: true, returnByValue: true });
      if (exceptionDetails) throw new Error(result.description);
      return result.value;
    }

    async function visit(address) {
      await send("Page.navigate", { url: `http://127.0.0.1:${server.address().port}${address}` });
      await call(async () => {
        while (!document.querySelector("main")) await new Promise(go => setTimeout(go, 10));
      });
    }

    await send("Page.enable");
    await send("Page.addScriptToEvaluateOnNewDocument", { source: `(${holdFrames})()` });
    await steps({ send, call, visit });
  } finally {
    chromium.kill();
    await closed;
    server.close();
    await rm(profile, { recursive: true, force: true, maxRetries: 10 });
  }
}
