// Serves a built site on the loopback address, and opens it in a headless Chromium.
import { spawn } from "node:child_process";
import { once } from "node:events";
import { mkdtemp, readFile, rm } from "node:fs/promises";
import { createServer } from "node:http";
import { tmpdir } from "node:os";
import { extname, join } from "node:path";

const types = {
  ".html": "text/html",
  ".js": "text/javascript",
  ".css": "text/css",
  ".svg": "image/svg+xml",
};

async function serve(folder) {
  const server = createServer(async (request, response) => {
    const path = new URL(request.url, "http://site").pathname.replace(/\/$/, "/index.html");
    const body = await readFile(join(folder, path)).catch(() => null);
    response.writeHead(body ? 200 : 404, { "content-type": types[extname(path)] ?? "text/plain" });
    response.end(body);
  });
  await once(server.listen(0, "127.0.0.1"), "listening");
  return server;
}

// Chromium ends when its pipe closes, so it can't outlive this process. It gets a process group of
// its own, so that `crash` can end all of it at once.
function launch(profile) {
  const flags = ["--headless", "--remote-debugging-pipe", `--user-data-dir=${profile}`];

  // It won't start as root with its own sandbox on.
  if (process.getuid?.() === 0) flags.push("--no-sandbox");
  const program = process.env.CHROME_PATH || process.env.CHROME || "chromium";
  const stdio = ["ignore", "ignore", "ignore", "pipe", "pipe"];
  return spawn(program, flags, { stdio, detached: true });
}

// The DevTools protocol: JSON messages, each ended by a zero byte. `next` waits for the reply with
// some id, or the event with some name.
function connect(browser) {
  const waiting = new Map();
  let unread = "", lastId = 0;
  browser.stdio[4].setEncoding("utf8").on("data", (chunk) => {
    const parts = chunk.split("\0");
    parts[0] = unread + parts[0];
    unread = parts.pop();
    for (const message of parts.map((it) => JSON.parse(it))) {
      waiting.get(message.id ?? message.method)?.(message);
    }
  });

  const next = (key, isWanted = () => true) =>
    new Promise((resolve) => waiting.set(key, (it) => isWanted(it) && resolve(it)));
  async function send(method, params, sessionId) {
    browser.stdio[3].write(`${JSON.stringify({ id: ++lastId, method, params, sessionId })}\0`);
    const reply = await next(lastId);
    if (reply.error) throw new Error(`${method}: ${reply.error.message}`);
    return reply.result;
  }
  return { next, send };
}

const callOf = (code, args) => `(${code})(...${JSON.stringify(args)})`;

export async function openSite(folder) {
  setTimeout(() => {
    console.error("Chromium didn't finish within five minutes");
    process.exit(1);
  }, 300_000).unref();

  const server = await serve(folder);
  const profile = await mkdtemp(join(tmpdir(), "albatross-"));
  let browser = launch(profile);
  let { next, send } = connect(browser);

  // Opens a blank tab. It has empty storage unless it's `lasting`, and then uses the profile on disk.
  async function openTab({ lasting = false } = {}) {
    const { browserContextId } = lasting ? {} : await send("Target.createBrowserContext");
    const tab = await send("Target.createTarget", { url: "about:blank", browserContextId });
    const { sessionId } = await send("Target.attachToTarget", { ...tab, flatten: true });
    const sendToTab = (method, params) => send(method, params, sessionId);

    await sendToTab("Page.enable");
    return {
      // Goes to an address as the address bar does.
      async visit(address) {
        const url = `http://127.0.0.1:${server.address().port}/${address}`;
        await Promise.all([next("Page.loadEventFired"), sendToTab("Page.navigate", { url })]);
      },

      reload: () => Promise.all([next("Page.loadEventFired"), sendToTab("Page.reload")]),

      // Back is -1, and Forward is 1.
      async go(steps) {
        const { currentIndex, entries } = await sendToTab("Page.getNavigationHistory");
        const { id: entryId, url } = entries[currentIndex + steps];
        const arrived = Promise.race([
          next("Page.frameNavigated", (it) => it.params.frame.url === url),
          next("Page.navigatedWithinDocument", (it) => it.params.url === url),
        ]);
        await sendToTab("Page.navigateToHistoryEntry", { entryId });
        await arrived;
      },

      // Calls a function in the page. It's sent as text, so it can use nothing but its arguments.
      async run(code, ...args) {
        const request = { expression: callOf(code, args), awaitPromise: true, returnByValue: true };
        const { result, exceptionDetails } = await sendToTab("Runtime.evaluate", request);
        if (exceptionDetails) throw new Error(result.description);
        return result.value;
      },

      // The same, but in each page that the tab goes on to load, before that page's own code.
      runFirst: (code, ...args) =>
        sendToTab("Page.addScriptToEvaluateOnNewDocument", { source: callOf(code, args) }),

      close: () =>
        lasting
          ? send("Target.closeTarget", tab)
          : send("Target.disposeBrowserContext", { browserContextId }),
    };
  }

  return {
    openTab,

    // Kills the browser without warning, and starts it again on the same profile.
    async crash() {
      process.kill(-browser.pid, "SIGKILL");
      await once(browser, "exit");
      browser = launch(profile);
      ({ next, send } = connect(browser));
    },

    async close() {
      send("Browser.close");
      await once(browser, "exit");
      server.close();
      await rm(profile, { recursive: true, force: true, maxRetries: 10 });
    },
  };
}
