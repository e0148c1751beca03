// Opens the built site in Chromium, for what a page test can't see: colors, sizes of type and a
// real printout.
import { spawn } from "node:child_process";
import { once } from "node:events";
import fs from "node:fs";
import http from "node:http";
import os from "node:os";
import path from "node:path";

const types = { ".html": "text/html", ".css": "text/css", ".js": "text/javascript" };

function serveSite(request, response) {
  const file = path.join(process.env.SITE, request.url === "/" ? "index.html" : request.url);
  if (!fs.existsSync(file)) return response.writeHead(404).end();
  response.writeHead(200, { "content-type": types[path.extname(file)] ?? "text/plain" });
  response.end(fs.readFileSync(file));
}

// Returns a function that sends one of the DevTools protocol's commands, and waits for its result.
function connect(browser) {
  const waiting = [];
  let unfinished = "";
  browser.stdio[4].setEncoding("utf8").on("data", (chunk) => {
    const messages = chunk.split("\0");
    messages[0] = unfinished + messages[0];
    unfinished = messages.pop();
    for (const reply of messages.map((text) => JSON.parse(text))) waiting[reply.id]?.(reply);
  });

  return (method, params, sessionId) =>
    new Promise((resolve, reject) => {
      const settle = ({ error, result }) => (error ? reject(Error(error.message)) : resolve(result));
      const id = waiting.push(settle) - 1;
      browser.stdio[3].write(JSON.stringify({ id, method, params, sessionId }) + "\0");
    });
}

class Tab {
  constructor(send) {
    this.send = send;
  }

  // Calls a function in the page.
  async run(code, ...values) {
    const { result, exceptionDetails } = await this.send("Runtime.evaluate", {
      expression: `(${code})(...${JSON.stringify(values)})`,
      awaitPromise: true,
      returnByValue: true,
    });
    if (exceptionDetails) throw Error(exceptionDetails.exception.description);
    return result.value;
  }

  async until(condition, ...values) {
    const deadline = Date.now() + 120_000;
    while (!(await this.run(condition, ...values))) {
      if (Date.now() > deadline) throw Error(`the page never came to: ${condition}`);
      await new Promise((resolve) => setTimeout(resolve, 50));
    }
  }

  // Waits until the page has been drawn, and nothing is still fading.
  async settle() {
    await this.run(() => new Promise((drawn) => requestAnimationFrame(() => setTimeout(drawn))));
    await this.until(() => document.getAnimations().every((it) => it.playState !== "running"));
  }

  async click(label) {
    await this.run((wanted) => {
      const buttons = [...document.querySelectorAll("button")];
      buttons.find((it) => (it.ariaLabel ?? it.textContent) === wanted).click();
    }, label);
    await this.settle();
  }

  async openSong(song) {
    await this.click("Songs");
    await this.run((text) => {
      const [chosen, input] = [new DataTransfer(), document.querySelector("input[type=file]")];
      chosen.items.add(new File([text], "song.json"));
      input.files = chosen.files;
      input.dispatchEvent(new Event("change", { bubbles: true }));
    }, JSON.stringify(song));
    await this.until((title) => document.querySelector("p.title").textContent === title, song.title);
  }

  async resize(width, height) {
    const size = { width, height, deviceScaleFactor: 1, mobile: false };
    await this.send("Emulation.setDeviceMetricsOverride", size);
  }

  async emulate(media, scheme) {
    const features = [{ name: "prefers-color-scheme", value: scheme }];
    await this.send("Emulation.setEmulatedMedia", { media, features });
    await this.settle();
  }

  async picture() {
    return (await this.send("Page.captureScreenshot")).data;
  }
}

// Returns the flags for a Chromium that prints at once, to a PDF in its profile. With --headless, a
// print that the page begins would wait in its dialog for ever.
function addPrinter(profile) {
  const printer = { id: "Save as PDF", origin: "local", account: "" };
  const appState = JSON.stringify({ version: 2, recentDestinations: [printer] });
  const preferences = {
    savefile: { default_directory: profile },
    printing: { print_preview_sticky_settings: { appState } },
  };
  fs.mkdirSync(path.join(profile, "Default"));
  fs.writeFileSync(path.join(profile, "Default", "Preferences"), JSON.stringify(preferences));
  return ["--ozone-platform=headless", "--kiosk-printing", "--no-first-run"];
}

// Gives `use` a tab that's as wide as paper, and shows the sample.
export async function withTab(use, { hasPrinter = false } = {}) {
  const server = http.createServer(serveSite).listen(0, "127.0.0.1");
  await once(server, "listening");
  const profile = fs.mkdtempSync(path.join(os.tmpdir(), "rhythms-"));
  const flags = hasPrinter ? addPrinter(profile) : ["--headless"];
  flags.push("--hide-scrollbars", "--remote-debugging-pipe");

  // Redrawing only what has changed shades a few edges differently, depending on what came before.
  flags.push("--disable-partial-raster");

  // Root can't have Chromium's sandbox. Everyone else keeps it.
  if (process.getuid?.() === 0) flags.push("--no-sandbox");
  const browser = spawn(process.env.CHROME_PATH ?? "chromium", [...flags, `--user-data-dir=${profile}`], {
    stdio: ["ignore", "ignore", "ignore", "pipe", "pipe"],
  });
  const closed = once(browser, "close");
  const send = connect(browser);
  try {
    const { targetId } = await send("Target.createTarget", { url: "about:blank" });
    const { sessionId } = await send("Target.attachToTarget", { targetId, flatten: true });
    const tab = new Tab((method, params) => send(method, params, sessionId));
    await tab.resize(720, 1400);
    await tab.send("Page.navigate", { url: `http://127.0.0.1:${server.address().port}/` });
    await tab.until(() => document.querySelector(".chart") !== null);
    await use(tab);
  } finally {
    send("Browser.close");
    await closed;
    server.close();
    fs.rmSync(profile, { recursive: true, force: true, maxRetries: 5 });
  }
}
