// Opens the built site in Chromium, for the scripts beside this file. A page test's clock stands
// still while the page works, so only these see how long anything takes.
import { spawn } from "node:child_process";
import { once } from "node:events";
import { mkdtempSync, rmSync } from "node:fs";
import { readFile } from "node:fs/promises";
import { createServer } from "node:http";
import { tmpdir } from "node:os";
import { extname, join } from "node:path";

const types = { ".html": "text/html", ".js": "text/javascript", ".css": "text/css" };

function serveSite() {
  return createServer(async (request, response) => {
    const { pathname } = new URL(request.url, "http://localhost");
    const file = join(process.env.SITE, pathname === "/" ? "index.html" : pathname);
    const body = await readFile(file).catch(() => null);
    response.writeHead(body ? 200 : 404, { "content-type": types[extname(file)] ?? "text/plain" });
    response.end(body);
  }).listen(0, "127.0.0.1");
}

// Returns a function that sends a DevTools command, and gives its result.
function connect(chromium) {
  const waiting = new Map();
  let unread = "", lastId = 0;
  chromium.stdio[4].setEncoding("utf8").on("data", (text) => {
    const messages = (unread + text).split("\0");
    unread = messages.pop();
    for (const message of messages.map((it) => JSON.parse(it))) waiting.get(message.id)?.(message);
  });

  return async (method, params = {}, sessionId) => {
    const id = ++lastId;
    chromium.stdio[3].write(JSON.stringify({ id, method, params, sessionId }) + "\0");
    const { result, error } = await new Promise((resolve) => waiting.set(id, resolve));
    if (error) throw new Error(`${method}: ${error.message}`);
    return result;
  };
}

function pageFor(send) {
  // Calls a function in the page.
  async function run(code, ...args) {
    const expression = `(${code})(...${JSON.stringify(args)})`;
    const answer = await send("Runtime.evaluate", { expression, awaitPromise: true, returnByValue: true });
    if (answer.exceptionDetails) throw new Error(answer.exceptionDetails.exception.description);
    return answer.result.value;
  }

  const drawn = () => run(() => new Promise((done) => requestAnimationFrame(() => setTimeout(done))));
  const texts = (css) => run((css) => [...document.querySelectorAll(css)].map((it) => it.textContent), css);

  async function until(what, condition) {
    const deadline = Date.now() + 180_000;
    while (!(await condition())) {
      if (Date.now() > deadline) throw new Error(`still waiting for ${what}`);
      await new Promise((done) => setTimeout(done, 100));
    }
  }

  function searchEnded() {
    return until("the search to end", async () => {
      const [remark] = await texts(".verdict p");
      return !remark.includes("Trying every centimeter");
    });
  }

  async function click(label) {
    await run((label) => {
      [...document.querySelectorAll("button")].find((it) => it.textContent === label).click();
    }, label);
    await drawn();
  }

  function middleOf(css) {
    return run((css) => {
      const box = document.querySelector(css).getBoundingClientRect();
      return { x: box.x + box.width / 2, y: box.y + box.height / 2 };
    }, css);
  }

  async function mouse(type, point) {
    const buttons = type === "mouseReleased" ? 0 : 1;
    await send("Input.dispatchMouseEvent", { type, ...point, button: "left", buttons, clickCount: 1 });
    await drawn();
  }

  // Unlike `click`, this is a real press, which takes the focus from a field.
  async function pressOn(css) {
    const point = await middleOf(css);
    await mouse("mousePressed", point);
    await mouse("mouseReleased", point);
  }

  async function type(label, text) {
    await run((label) => document.querySelector(`[aria-label="${label}"]`).focus(), label);
    await run(() => document.activeElement.select());
    await send("Input.insertText", { text: `${text}` });
  }

  async function enter(label, number) {
    await type(label, number);
    await run(() => document.activeElement.blur());
    await drawn();
  }

  return { send, run, drawn, texts, until, searchEnded, click, middleOf, mouse, pressOn, type, enter };
}

// Takes some steps on the first visit, in a window that's 1440 wide.
export async function withPage(steps) {
  const server = serveSite();
  await once(server, "listening");
  const profile = mkdtempSync(join(tmpdir(), "every-face-"));
  const flags = ["--headless", "--remote-debugging-pipe", "--window-size=1440,1100", `--user-data-dir=${profile}`];

  // Chromium won't start as root with its sandbox.
  if (process.getuid?.() === 0) flags.push("--no-sandbox");
  const chromium = spawn(process.env.CHROME_PATH ?? "chromium", flags, {
    stdio: ["ignore", "ignore", "ignore", "pipe", "pipe"],
  });

  const closed = once(chromium, "close");
  const send = connect(chromium);
  try {
    const { targetId } = await send("Target.createTarget", { url: "about:blank" });
    const { sessionId } = await send("Target.attachToTarget", { targetId, flatten: true });
    const page = pageFor((method, params) => send(method, params, sessionId));
    await page.send("Page.navigate", { url: `http://127.0.0.1:${server.address().port}/` });
    await page.until("the page", async () => (await page.texts(".verdict")).length > 0);
    await steps(page);
  } finally {
    send("Browser.close");
    await closed;
    server.close();
    rmSync(profile, { recursive: true, force: true, maxRetries: 5 });
  }
}
