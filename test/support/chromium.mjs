// Serves the built site, and drives a Chromium that has it open. Scripts use this for what page
// tests can't see: real time, such as speed and taps on a busy page, real downloads, and paper.
import { spawn } from "node:child_process";
import { once } from "node:events";
import fs from "node:fs";
import http from "node:http";
import os from "node:os";
import path from "node:path";
import { setTimeout as sleep } from "node:timers/promises";

const { SITE, CHROME, CHROME_PATH } = process.env;
const types = {
  ".html": "text/html",
  ".js": "text/javascript",
  ".svg": "image/svg+xml",
  ".wasm": "application/wasm",
};

function serve(request, response) {
  const file = path.join(SITE, new URL(request.url, "http://localhost").pathname);
  fs.readFile(file, (error, body) => {
    response.writeHead(error ? 404 : 200, { "content-type": types[path.extname(file)] ?? "" });
    response.end(body);
  });
}

export async function withChromium(steps) {
  const server = http.createServer(serve).listen(0, "127.0.0.1");
  await once(server, "listening");
  const profile = fs.mkdtempSync(path.join(os.tmpdir(), "chromium-"));
  const flags = ["--headless", "--remote-debugging-pipe", `--user-data-dir=${profile}`];
  if (process.getuid?.() === 0) flags.push("--no-sandbox"); // It won't start as root otherwise.
  const chromium = spawn(CHROME ?? CHROME_PATH ?? "chromium", flags, {
    stdio: ["ignore", "ignore", "pipe", "pipe", "pipe"],
    timeout: 120_000,
  });

  // Each message is JSON that ends with a zero byte.
  const listeners = [];
  let unread = "", sessionId;
  chromium.stdio[4].setEncoding("utf8").on("data", (text) => {
    const messages = (unread + text).split("\0");
    unread = messages.pop();
    for (const message of messages.map((it) => JSON.parse(it))) listeners[message.id]?.(message);
  });

  // Its helper processes share its stderr, so that closes once none can write to the profile.
  chromium.stderr.resume();
  const ended = once(chromium, "close").then(() => ({ error: "Chromium ended" }));
  async function send(method, params = {}) {
    const id = listeners.length;
    const answered = new Promise((resolve) => listeners.push(resolve));
    chromium.stdio[3].write(JSON.stringify({ id, method, params, sessionId }) + "\0");
    const { result, error } = await Promise.race([answered, ended]);
    if (error) throw Error(`${method}: ${JSON.stringify(error)}`);
    return result;
  }

  // Calls a function in the page, waits for it, and returns its result.
  async function run(inPage, ...values) {
    const expression = `(${inPage})(...${JSON.stringify(values)})`;
    const options = { expression, returnByValue: true, awaitPromise: true };
    const answer = await send("Runtime.evaluate", options);
    if (answer.exceptionDetails) throw Error(answer.result.description);
    return answer.result.value;
  }

  async function visit(address) {
    await send("Page.navigate", { url: `http://127.0.0.1:${server.address().port}/${address}` });
    while (!(await run(() => document.querySelector(".wire") !== null))) await sleep(50);
  }

  try {
    const { targetId } = await send("Target.createTarget", { url: "about:blank" });
    ({ sessionId } = await send("Target.attachToTarget", { targetId, flatten: true }));
    await steps({ send, run, visit });
  } finally {
    chromium.kill();
    await ended;
    server.close();
    fs.rmSync(profile, { recursive: true });
  }
}
