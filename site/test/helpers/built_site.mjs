// Serves the built site on the loopback address, and waits for things to happen in it.
import assert from "node:assert/strict";
import { once } from "node:events";
import { existsSync, readFileSync } from "node:fs";
import { createServer } from "node:http";
import { extname, join } from "node:path";
import { setTimeout as sleep } from "node:timers/promises";

const server = createServer(serve).listen(0, "127.0.0.1").unref();
await once(server, "listening");

export const site = `http://127.0.0.1:${server.address().port}`;

// It has the judge too. Any other address gives a blank page.
function serve({ url }, response) {
  const types = { ".js": "text/javascript", ".mjs": "text/javascript", ".css": "text/css" };
  const built = join(process.env.SITE, url === "/" ? "index.html" : url);
  const file = url === "/judge.mjs" ? new URL("judge.mjs", import.meta.url) : built;
  response.setHeader("content-type", types[extname(url)] ?? "text/html");
  response.end(existsSync(file) ? readFileSync(file) : "");
}

export async function until(what, question) {
  for (const deadline = Date.now() + 60_000; Date.now() < deadline; await sleep(10)) {
    const answer = await question();
    if (answer) return answer;
  }
  assert.fail(`gave up waiting for ${what}`);
}
