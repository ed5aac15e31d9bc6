// Serves the built site and drives it in Chromium, for what a page test can't see.
import { spawn, spawnSync } from "node:child_process";
import { once } from "node:events";
import { mkdtempSync, readFileSync, rmSync, writeFileSync } from "node:fs";
import { createServer } from "node:http";
import { tmpdir } from "node:os";
import { extname, join } from "node:path";

const { CHROME, CHROME_PATH, SITE, SKIP_FILE, STET_NO_BROWSER_SANDBOX } = process.env;
const types = { ".html": "text/html", ".js": "text/javascript", ".css": "text/css" };

function serve(request, response) {
  const { pathname } = new URL(request.url, "http://127.0.0.1");
  const file = join(SITE, pathname === "/" ? "index.html" : pathname);
  try {
    const body = readFileSync(file);
    response.writeHead(200, { "content-type": types[extname(file)] ?? "text/plain" }).end(body);
  } catch {
    response.writeHead(404).end();
  }
}

// Returns a function that sends a command of the DevTools protocol, and waits for its result.
function connect(browser) {
  const waiting = new Map();
  let unread = "";
  let last_id = 0;
  browser.stdio[4].setEncoding("utf8").on("data", (text) => {
    const messages = (unread + text).split("\0");
    unread = messages.pop();
    for (const reply of messages.map((it) => JSON.parse(it))) waiting.get(reply.id)?.(reply);
  });

  return (method, params = {}, sessionId = undefined) => new Promise((resolve, reject) => {
    waiting.set(++last_id, ({ result, error }) => error ? reject(Error(error.message)) : resolve(result));
    browser.stdio[3].write(JSON.stringify({ id: last_id, method, params, sessionId }) + "\0");
  });
}

async function open_tab(send_to_browser, url) {
  const { targetId } = await send_to_browser("Target.createTarget", { url: "about:blank" });
  const { sessionId } = await send_to_browser("Target.attachToTarget", { targetId, flatten: true });
  const send = (method, params) => send_to_browser(method, params, sessionId);

  // Calls a function in the page.
  async function run(code, ...args) {
    const expression = `(${code})(...${JSON.stringify(args)})`;
    const reply = await send("Runtime.evaluate", { expression, awaitPromise: true, returnByValue: true });
    if (reply.exceptionDetails) throw Error(reply.exceptionDetails.exception.description);
    return reply.result.value;
  }

  const wait_for = (selector) => run(async (selector) => {
    while (!document.querySelector(selector)) await new Promise((go_on) => setTimeout(go_on, 5));
  }, selector);

  async function click(label) {
    await run((label) => {
      const controls = [...document.querySelectorAll("button, label")];
      controls.find((control) => control.innerText.includes(label)).click();
    }, label);
    await run(() => new Promise(requestAnimationFrame));
  }

  async function type(label, text) {
    await run((label) => {
      const { control } = [...document.querySelectorAll("label")].find((it) => it.innerText.includes(label));
      control.focus();
      control.select();
    }, label);
    await send("Input.insertText", { text });
  }

  await send("Page.navigate", { url });
  await wait_for("h1");
  return { send, run, wait_for, click, type };
}

export async function with_tab(steps) {
  const program = [CHROME, CHROME_PATH, "chromium", "chromium-browser", "google-chrome"]
    .find((name) => name && spawnSync(name, ["--version"]).status === 0);
  if (!program) return writeFileSync(SKIP_FILE, "Chromium wasn't found.");

  const server = createServer(serve).listen(0, "127.0.0.1");
  await once(server, "listening");
  const url = `http://127.0.0.1:${server.address().port}/`;
  const profile = mkdtempSync(join(tmpdir(), "profile-"));
  const flags = ["--headless", "--remote-debugging-pipe", `--user-data-dir=${profile}`];
  if (STET_NO_BROWSER_SANDBOX || process.getuid() === 0) flags.push("--no-sandbox");
  const browser = spawn(program, flags, { stdio: ["ignore", "ignore", "ignore", "pipe", "pipe"] });
  const send = connect(browser);
  const out_of_time = once(AbortSignal.timeout(240_000), "abort").then(() => {
    throw Error("The page took too long.");
  });

  try {
    await Promise.race([open_tab(send, url).then(steps), out_of_time]);
  } finally {
    send("Browser.close");
    await once(browser, "exit");
    server.close();
    rmSync(profile, { recursive: true, force: true, maxRetries: 5 });
  }
}
