// Opens the built site in Chromium, for what a page test can't do: the browser's own Edit menu, and
// the time that a key takes.
import { spawn } from "node:child_process";
import { once } from "node:events";
import { existsSync, mkdtempSync, readFileSync, rmSync } from "node:fs";
import { createServer } from "node:http";
import { tmpdir } from "node:os";
import { extname, join } from "node:path";

const types = { ".html": "text/html", ".js": "text/javascript", ".css": "text/css" };

// Runs `steps` on a new browser, whose My sheets has this job.
export async function withPage(job, steps) {
  const server = createServer((request, response) => {
    const path = join(process.env.SITE, request.url === "/" ? "index.html" : request.url);
    if (!existsSync(path)) return response.writeHead(404).end();
    response.writeHead(200, { "content-type": types[extname(path)] ?? "text/plain" });
    response.end(readFileSync(path));
  });
  await once(server.listen(0, "127.0.0.1"), "listening");

  const profile = mkdtempSync(join(tmpdir(), "proofreader-"));
  const browser = spawn(
    process.env.CHROME_PATH || "chromium",
    ["--headless", "--no-sandbox", "--remote-debugging-pipe", `--user-data-dir=${profile}`, "--window-size=1280,900"],
    { stdio: ["ignore", "ignore", "ignore", "pipe", "pipe"], timeout: 600_000 },
  );
  const closed = once(browser, "close");
  const send = connect(browser);
  try {
    const { targetId } = await send("Target.createTarget", { url: "about:blank" });
    const { sessionId } = await send("Target.attachToTarget", { targetId, flatten: true });
    const page = new Page((method, params) => send(method, params, sessionId));
    const saved = JSON.stringify({ folder: "own", jobs: [["own", job]] });
    await page.send("Page.enable");
    await page.send("Page.addScriptToEvaluateOnNewDocument", {
      source: `localStorage.setItem("desk", ${JSON.stringify(saved)})`,
    });
    await page.send("Page.navigate", { url: `http://127.0.0.1:${server.address().port}/` });
    while (!(await page.run(`!!document.querySelector("textarea")`)));
    return await steps(page);
  } finally {
    send("Browser.close").catch(() => {});
    await closed;
    server.close();
    rmSync(profile, { recursive: true, force: true, maxRetries: 5 });
  }
}

// Chromium's DevTools protocol, in which a zero byte ends each message.
function connect(browser) {
  const waiting = new Map();
  let lastId = 0, unread = "";
  browser.stdio[4].setEncoding("utf8").on("data", (text) => {
    const messages = (unread + text).split("\0");
    unread = messages.pop();
    for (const { id, result, error } of messages.map((message) => JSON.parse(message))) {
      if (error) waiting.get(id)?.reject(new Error(error.message));
      else waiting.get(id)?.resolve(result);
      waiting.delete(id);
    }
  });
  browser.on("close", () => waiting.forEach(({ reject }) => reject(new Error("Chromium has gone"))));
  return (method, params = {}, sessionId) =>
    new Promise((resolve, reject) => {
      waiting.set(++lastId, { resolve, reject });
      browser.stdio[3].write(JSON.stringify({ id: lastId, method, params, sessionId }) + "\0");
    });
}

class Page {
  constructor(send) {
    this.send = send;
  }

  async run(expression) {
    const reply = await this.send("Runtime.evaluate", { expression, awaitPromise: true, returnByValue: true });
    if (reply.exceptionDetails) throw new Error(reply.exceptionDetails.exception.description);
    return reply.result.value;
  }

  drawn() {
    return this.run("new Promise((done) => requestAnimationFrame(() => setTimeout(done)))");
  }

  // Takes the protocol's fields for a key, such as `text`, or the Edit menu's `commands`.
  async press(key) {
    await this.send("Input.dispatchKeyEvent", { type: "keyDown", ...key });
    await this.send("Input.dispatchKeyEvent", { type: "keyUp", key: key.key });
    await this.drawn();
  }

  async click(label) {
    await this.run(`[...document.querySelectorAll("button")]
      .find((button) => button.textContent.trim() === ${JSON.stringify(label)}).click()`);
    await this.drawn();
  }
}
