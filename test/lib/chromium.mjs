// Drives a real Chromium, for what a page test can't do: kill the browser, or force its colors.
import { spawn } from "node:child_process";
import { once } from "node:events";
import { mkdtempSync, readFileSync, rmSync } from "node:fs";
import { createServer } from "node:http";
import { tmpdir } from "node:os";
import { extname, join } from "node:path";
import { setTimeout as sleep } from "node:timers/promises";

const types = { ".html": "text/html", ".js": "text/javascript", ".css": "text/css" };

// Serves the built site, and an empty page from which to set up its storage.
const server = createServer((request, response) => {
  const path = new URL(request.url, "http://site").pathname.replace(/^\/$/, "/index.html");
  try {
    const body = path === "/empty.html" ? "" : readFileSync(join(process.env.SITE, path));
    response.writeHead(200, { "content-type": types[extname(path)] ?? "image/svg+xml" }).end(body);
  } catch {
    response.writeHead(404).end();
  }
});
await once(server.listen(0, "127.0.0.1").unref(), "listening");
const site = `http://127.0.0.1:${server.address().port}`;

// Gives the steps a browser with an empty profile, and clears up after them.
export async function withBrowser(steps) {
  const browser = new Browser();
  try {
    await browser.start();
    await steps(browser);
  } finally {
    await browser.kill();
    rmSync(browser.profile, { recursive: true, maxRetries: 10 });
  }
}

class Browser {
  profile = mkdtempSync(join(tmpdir(), "suitcase-"));
  #process;
  #session;
  #replies = [];

  async start() {
    const flags = ["--headless", "--remote-debugging-pipe", `--user-data-dir=${this.profile}`];
    if (process.env.STET_NO_BROWSER_SANDBOX) flags.push("--no-sandbox");
    this.#process = spawn(process.env.CHROME_PATH ?? "chromium", flags, {
      detached: true,
      stdio: ["ignore", "ignore", "ignore", "pipe", "pipe"],
    });

    let unread = "";
    this.#process.stdio[4].setEncoding("utf8").on("error", () => {}).on("data", (text) => {
      const messages = (unread + text).split("\0");
      unread = messages.pop();
      for (const message of messages.map(JSON.parse)) this.#replies[message.id]?.(message);
    });

    this.#session = undefined;
    const { targetId } = await this.send("Target.createTarget", { url: "about:blank" });
    this.#session = (await this.send("Target.attachToTarget", { targetId, flatten: true })).sessionId;
  }

  async quit() {
    this.#session = undefined;
    this.send("Browser.close");
    await once(this.#process, "exit");
  }

  // Ends all of this browser's processes at once, so that none has time to write anything.
  async kill() {
    process.kill(-this.#process.pid, "SIGKILL");
    await once(this.#process, "exit");
  }

  async send(method, params = {}) {
    const { result, error } = await new Promise((resolve) => {
      const id = this.#replies.push(resolve) - 1;
      this.#process.stdio[3].write(JSON.stringify({ id, method, params, sessionId: this.#session }) + "\0");
    });
    if (error) throw new Error(`${method}: ${error.message}`);
    return result;
  }

  // Calls a function in the page.
  async run(code, ...values) {
    const { result, exceptionDetails } = await this.send("Runtime.evaluate", {
      expression: `(${code})(...${JSON.stringify(values)})`,
      awaitPromise: true,
      returnByValue: true,
    });
    if (exceptionDetails) throw new Error(result.description);
    return result.value;
  }

  // Calls it until it gives something true.
  async until(code, ...values) {
    for (const end = Date.now() + 20_000; Date.now() < end; await sleep(20)) {
      const value = await this.run(code, ...values);
      if (value) return value;
    }
    const text = await this.run(() => document.body.innerText);
    throw new Error(`gave up on ${code} with ${JSON.stringify(values)}. The page says:\n${text}`);
  }

  async visit(path = "/") {
    await this.send("Page.navigate", { url: site + path });
    await this.until((path) => location.pathname === path && document.readyState === "complete", path);
  }

  shows(text) {
    return this.until((text) => document.body.textContent.includes(text), text);
  }

  // Presses the button that has this label, or that matches this selector.
  click(label, selector = "button") {
    return this.until((label, selector) => {
      const button = [...document.querySelectorAll(selector)].find((it) => {
        return !it.disabled && (label === "" || (it.ariaLabel ?? it.textContent.trim()) === label);
      });
      button?.click();
      return button !== undefined;
    }, label, selector);
  }

  async request(town, year) {
    await this.click("Map", "[role=tab]");
    await this.until((town, year) => {
      const [list, field] = ["select", "input"].map((it) => document.querySelector(`form ${it}`));
      if (!list) return false;
      list.value = [...list.options].find((it) => it.text === town).value;
      field.value = year;
      for (const it of [list, field]) {
        for (const name of ["input", "change"]) it.dispatchEvent(new Event(name, { bubbles: true }));
      }
      return true;
    }, town, year);
    await this.click("Request this page");
  }
}
