// Drives a headless Chromium through its debugging pipe.
import assert from "node:assert/strict";
import { spawn } from "node:child_process";
import { EventEmitter, once } from "node:events";
import { existsSync, mkdtempSync, rmSync } from "node:fs";
import { tmpdir } from "node:os";
import { delimiter, join } from "node:path";

// Gives a test a Chromium with a new profile, and a folder for its files. Both go when it ends.
export async function withChromium(test) {
  const program = findChromium() ?? assert.fail("this test needs Chromium");
  const folder = mkdtempSync(join(tmpdir(), "inkling-"));
  const chromium = new Chromium(program, join(folder, "profile"));
  try {
    await test(chromium, folder);
  } finally {
    await chromium.close();
    rmSync(folder, { recursive: true, maxRetries: 10 });
  }
}

function findChromium() {
  const names = ["chromium", "chromium-browser", "google-chrome", "chrome-headless-shell"];
  const onPath = process.env.PATH.split(delimiter).flatMap((dir) => names.map((name) => join(dir, name)));
  return process.env.CHROME_PATH || onPath.find(existsSync);
}

class Chromium extends EventEmitter {
  #program;
  #profile;
  #process;
  #calls = 0;

  constructor(program, profile) {
    super();
    this.#program = program;
    this.#profile = profile;

    // Any number of calls may be waiting for their replies.
    this.setMaxListeners(0);
    this.#start();
  }

  #start() {
    const flags = ["--headless", "--remote-debugging-pipe", "--disable-background-networking"];
    flags.push("--force-color-profile=srgb", `--user-data-dir=${this.#profile}`);

    // Root can't have Chromium's sandbox. Only this project's own files are opened.
    if (process.getuid?.() === 0) flags.push("--no-sandbox");

    // It has a process group of its own, for a crash. It still ends with this script, when the pipe closes.
    this.#process = spawn(this.#program, flags, { detached: true, stdio: ["ignore", "ignore", "ignore", "pipe", "pipe"] });

    let unread = "";
    this.#process.stdio[4].setEncoding("utf8").on("data", (text) => {
      const messages = (unread + text).split("\0");
      unread = messages.pop();
      for (const message of messages.map((each) => JSON.parse(each))) {
        this.emit(message.method ?? `reply ${message.id}`, message);
      }
    });
  }

  async call(method, params = {}, sessionId = undefined) {
    const id = ++this.#calls;
    this.#process.stdio[3].write(JSON.stringify({ id, method, params, sessionId }) + "\0");
    const [{ result, error }] = await once(this, `reply ${id}`);
    if (error) throw new Error(`${method}: ${error.message}`);
    return result;
  }

  async openWindow(width, height) {
    const { targetId } = await this.call("Target.createTarget", { url: "about:blank", newWindow: true });
    const { sessionId } = await this.call("Target.attachToTarget", { targetId, flatten: true });
    const call = (method, params) => this.call(method, params, sessionId);
    await call("Page.enable");
    await call("Emulation.setDeviceMetricsOverride", { width, height, deviceScaleFactor: 1, mobile: false });
    return {
      call,
      visit: (url) => Promise.all([once(this, "Page.loadEventFired"), call("Page.navigate", { url })]),

      // The picture is a PNG, in base64.
      screenshot: async () => (await call("Page.captureScreenshot", { optimizeForSpeed: true })).data,

      // Runs a function in the page. It can use only its arguments.
      async run(action, ...values) {
        const expression = `(${action})(...${JSON.stringify(values)})`;
        const reply = await call("Runtime.evaluate", { expression, awaitPromise: true, returnByValue: true, userGesture: true });
        if (reply.exceptionDetails) throw new Error(reply.result.description);
        return reply.result.value;
      },
    };
  }

  async close() {
    const exited = once(this.#process, "exit");
    this.call("Browser.close");
    await exited;
  }

  // Ends all of this browser's processes at once, as a crash or a flat battery would, and starts it
  // again on the same profile.
  async crashAndRestart() {
    const exited = once(this.#process, "exit");
    process.kill(-this.#process.pid, "SIGKILL");
    await exited;
    this.#start();
  }
}
