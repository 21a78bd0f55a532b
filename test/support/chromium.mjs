// Opens the built site in Chromium. A page test can turn on the print styles, but it can't print.
import { spawn } from "node:child_process";
import { once } from "node:events";
import fs from "node:fs";
import http from "node:http";
import os from "node:os";
import path from "node:path";

const types = { ".html": "text/html", ".js": "text/javascript", ".svg": "image/svg+xml" };

function serve(request, response) {
  const { pathname } = new URL(request.url, "http://127.0.0.1");
  const file = path.join(process.env.SITE, pathname === "/" ? "index.html" : pathname);
  if (!fs.existsSync(file)) return response.writeHead(404).end();
  response.writeHead(200, { "content-type": types[path.extname(file)] }).end(fs.readFileSync(file));
}

// Returns a function that sends one command of the DevTools protocol, and waits for its answer.
function connect(browser) {
  const waiting = [];
  let unread = "";
  browser.stdio[4].setEncoding("utf8").on("data", (text) => {
    const messages = (unread + text).split("\0");
    unread = messages.pop();
    for (const message of messages.map((it) => JSON.parse(it))) waiting[message.id]?.(message);
  });

  return (method, params, sessionId) => new Promise((resolve, reject) => {
    const id = waiting.length;
    waiting.push(({ result, error }) => error ? reject(new Error(error.message)) : resolve(result));
    browser.stdio[3].write(JSON.stringify({ id, method, params, sessionId }) + "\0");
  });
}

async function open(send, url, scheme) {
  const { targetId } = await send("Target.createTarget", { url: "about:blank" });
  const { sessionId } = await send("Target.attachToTarget", { targetId, flatten: true });
  const evaluate = async (code) => {
    const params = { expression: `(${code})()`, returnByValue: true };
    const { result, exceptionDetails } = await send("Runtime.evaluate", params, sessionId);
    if (exceptionDetails) throw new Error(result.description);
    return result.value;
  };

  const features = [{ name: "prefers-color-scheme", value: scheme }];
  await send("Emulation.setEmulatedMedia", { features }, sessionId);
  await send("Page.navigate", { url }, sessionId);
  while (!await evaluate(() => document.querySelector("#details table") !== null)) {
    await new Promise((resolve) => setTimeout(resolve, 50));
  }

  const print = async (options) => {
    const { data } = await send("Page.printToPDF", options, sessionId);
    return Buffer.from(data, "base64");
  };

  return { evaluate, print };
}

// Gives `work` a function that opens an address of the site, in light or dark mode.
export async function withChromium(work) {
  const server = http.createServer(serve).listen(0, "127.0.0.1");
  await once(server, "listening");
  const site = `http://127.0.0.1:${server.address().port}`;
  const profile = fs.mkdtempSync(path.join(os.tmpdir(), "print-"));
  const flags = ["--headless", "--remote-debugging-pipe", `--user-data-dir=${profile}`];

  // This is Stet's own setting, for a machine where Chromium's sandbox can't start.
  if (process.env.STET_NO_BROWSER_SANDBOX === "1") flags.push("--no-sandbox");
  const browser = spawn(process.env.CHROME_PATH ?? process.env.CHROME ?? "chromium", flags, {
    stdio: ["ignore", "ignore", "pipe", "pipe", "pipe"],
    timeout: 300_000,
  });

  // Chromium's helper processes outlive it for a moment, and still write to the profile. They share
  // its standard error, so that closes only when the last of them has ended.
  browser.stderr.resume();
  const closed = once(browser, "close");

  const send = connect(browser);
  const exited = once(browser, "exit");
  const crashed = exited.then(() => Promise.reject(new Error("Chromium ended early")));
  try {
    await Promise.race([work((address, scheme = "light") => open(send, site + address, scheme)), crashed]);
  } finally {
    server.close();
    browser.kill();
    await closed;
    fs.rmSync(profile, { recursive: true, force: true, maxRetries: 10 });
  }
}
