// Serves a built site on the loopback address, and drives it in Chromium over the DevTools pipe.
import { spawn } from "node:child_process";
import { EventEmitter, once } from "node:events";
import { mkdtemp, readFile, rm } from "node:fs/promises";
import { createServer } from "node:http";
import { tmpdir } from "node:os";
import { extname, join } from "node:path";

const timeLimitMs = 300_000;
const contentTypes = { ".html": "text/html", ".js": "text/javascript", ".css": "text/css" };

async function serve(site) {
  const server = createServer(async (request, response) => {
    const path = join(site, request.url === "/" ? "index.html" : join("/", request.url));
    const body = await readFile(path).catch(() => null);
    const type = contentTypes[extname(path)] ?? "text/plain";
    response.writeHead(body ? 200 : 404, { "content-type": type }).end(body);
  });
  await once(server.listen(0, "127.0.0.1"), "listening");
  return server.unref();
}

// This finds Chromium, and decides on its sandbox, by the same variables as `stet test` does.
function launch(profile) {
  const { CHROME, CHROME_PATH, STET_NO_BROWSER_SANDBOX } = process.env;
  const flags = [
    "--headless",
    "--mute-audio",
    "--disable-background-networking",
    "--remote-debugging-pipe",
    `--user-data-dir=${profile}`,
  ];
  if (STET_NO_BROWSER_SANDBOX === "1") flags.push("--no-sandbox");
  return spawn(CHROME || CHROME_PATH || "chromium", flags, {
    stdio: ["ignore", "ignore", "ignore", "pipe", "pipe"],
    timeout: timeLimitMs,
  });
}

// `send` waits for a command's result, and `next` for an event. Both fail if Chromium ends first.
function connect(chromium) {
  const messages = new EventEmitter();
  let unread = "", lastId = 0;
  chromium.stdio[4].setEncoding("utf8").on("data", (text) => {
    const parts = (unread + text).split("\0");
    unread = parts.pop();
    for (const part of parts) {
      const message = JSON.parse(part);
      messages.emit(String(message.id ?? message.method), message);
    }
  });

  const ended = once(chromium, "exit").then(() => [{ error: { message: "Chromium has ended." } }]);
  async function next(name) {
    const [{ result, error }] = await Promise.race([once(messages, name), ended]);
    if (error) throw new Error(error.message);
    return result;
  }

  function send(method, params, sessionId) {
    chromium.stdio[3].write(JSON.stringify({ id: ++lastId, method, params, sessionId }) + "\0");
    return next(String(lastId));
  }

  return { send, next, ended };
}

// This runs in every page, for a test's steps to use.
function installHelpers() {
  window.until = async (what, find) => {
    for (const deadline = Date.now() + 60_000; Date.now() < deadline; ) {
      const found = find();
      if (found) return found;
      await new Promise((resolve) => setTimeout(resolve, 10));
    }
    throw new Error(`Waited in vain for ${what}.`);
  };

  window.click = async (label) => {
    const matches = (it) => (it.ariaLabel ?? it.textContent).startsWith(label) && !it.disabled;
    const controls = () => [...document.querySelectorAll("button, input")];
    (await until(label, () => controls().find(matches))).click();
    await new Promise((resolve) => requestAnimationFrame(resolve));
  };
}

// Gives `use` three functions. `inPage` runs some steps in the page, `inNewGame` first loads it with
// nothing saved, and `tell` sends it a DevTools command. The steps and `prepare`, which runs before
// the page's own script, are sent as text, so can't be closures.
export async function withPage(site, prepare, use) {
  const server = await serve(site);
  const origin = `http://127.0.0.1:${server.address().port}`;
  const profile = await mkdtemp(join(tmpdir(), "cicadas-"));
  const chromium = launch(profile);
  const { send, next, ended } = connect(chromium);
  try {
    await send("Browser.setDownloadBehavior", { behavior: "deny" });
    const { targetId } = await send("Target.createTarget", { url: "about:blank" });
    const { sessionId } = await send("Target.attachToTarget", { targetId, flatten: true });
    const tell = (method, params) => send(method, params, sessionId);
    await tell("Page.enable");
    const source = `(${installHelpers})(); (${prepare})()`;
    await tell("Page.addScriptToEvaluateOnNewDocument", { source });

    async function inPage(steps, argument) {
      const { result, exceptionDetails } = await tell("Runtime.evaluate", {
        expression: `(${steps})(${JSON.stringify(argument)})`,
        awaitPromise: true,
        returnByValue: true,
        userGesture: true,
      });
      if (exceptionDetails) throw new Error(exceptionDetails.exception.description);
      return result.value;
    }

    async function inNewGame(steps, argument) {
      await tell("Storage.clearDataForOrigin", { origin, storageTypes: "all" });
      await Promise.all([next("Page.loadEventFired"), tell("Page.navigate", { url: origin })]);
      return inPage(steps, argument);
    }

    await use({ inNewGame, inPage, tell });
  } finally {
    chromium.kill();
    await ended;
    server.close();
    await rm(profile, { recursive: true, force: true, maxRetries: 10 });
  }
}
