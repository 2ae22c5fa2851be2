#!/usr/bin/env node
// Page tests fake the speakers. This opens the built site in Chromium, and listens to what the
// audio thread really sends to them, on a good connection and on bad ones.
import { equal } from "node:assert/strict";
import { spawn } from "node:child_process";
import { mkdtempSync, readFileSync, rmSync, writeFileSync } from "node:fs";
import { createServer } from "node:http";
import { tmpdir } from "node:os";
import { join } from "node:path";
import { once } from "node:events";
import { setTimeout as sleep } from "node:timers/promises";

// How the server answers for the synthesizer, which the page downloads at the first press.
let synthesizer = {};

const server = createServer(async (request, response) => {
  const name = request.url === "/" ? "index.html" : request.url;
  if (name.startsWith("/assets/audio-")) {
    const { delay = 0, isDown = false } = synthesizer;
    await sleep(delay);
    if (isDown) return response.writeHead(503).end();
  }

  try {
    const body = readFileSync(join(process.env.SITE, name));
    response.setHeader("content-type", name.endsWith(".js") ? "text/javascript" : "text/html");
    response.end(body);
  } catch {
    response.writeHead(404).end();
  }
}).listen(0, "127.0.0.1");
await once(server, "listening");

const profile = mkdtempSync(join(tmpdir(), "crane-"));
const chromium = spawn(
  process.env.CHROME_PATH ?? "chromium",
  [
    "--headless",
    "--no-sandbox",
    "--remote-debugging-pipe",
    `--user-data-dir=${profile}`,
    // By this name, the server is like another computer's, on plain http.
    "--host-resolver-rules=MAP elsewhere.test 127.0.0.1",
  ],
  { stdio: ["ignore", "ignore", "ignore", "pipe", "pipe"] },
);
await once(chromium, "spawn").catch(() => {
  writeFileSync(process.env.SKIP_FILE, "Chromium wasn't found.");
  process.exit(0);
});

// The DevTools protocol sends JSON messages, each of which ends with a zero byte.
const waiting = [];
let unread = "";
chromium.stdio[4].setEncoding("utf8").on("data", (text) => {
  const messages = (unread + text).split("\0");
  unread = messages.pop();
  for (const { id, result } of messages.map((message) => JSON.parse(message))) waiting[id]?.(result);
});

function send(method, params, sessionId) {
  return new Promise((resolve) => {
    const id = waiting.push(resolve) - 1;
    chromium.stdio[3].write(JSON.stringify({ id, method, params, sessionId }) + "\0");
  });
}

let targetId, sessionId;

async function inPage(code, argument) {
  const expression = `(${code})(${JSON.stringify(argument)})`;
  const answer = await send("Runtime.evaluate", { expression, userGesture: true }, sessionId);
  return answer?.result.value;
}

async function expectSoon(code, expected) {
  let found;
  for (let tries = 0; tries < 300; tries++) {
    found = await inPage(code);
    if (found === expected) return;
    await sleep(100);
  }
  throw new Error(`Expected "${expected}", but found "${found}".`);
}

function tapSpeakers() {
  const connect = AudioNode.prototype.connect;
  AudioNode.prototype.connect = function (destination) {
    window.ear = new AnalyserNode(this.context, { fftSize: 16384, smoothingTimeConstant: 0 });
    connect.call(this, window.ear);
    return connect.call(this, destination);
  };
}

// The three strongest notes, or "silence".
function heard() {
  if (!window.ear) return "silence";
  const names = "C Db D Eb E F Gb G Ab A Bb B".split(" ");
  const decibels = new Float32Array(ear.frequencyBinCount);
  ear.getFloatFrequencyData(decibels);
  if (Math.max(...decibels) < -100) return "silence";
  const power = Object.fromEntries(names.map((name) => [name, 0]));
  decibels.forEach((level, bin) => {
    const hertz = (bin * ear.context.sampleRate) / ear.fftSize;
    const note = Math.round(69 + 12 * Math.log2(hertz / 440));
    if (note >= 55 && note <= 84) power[names[note % 12]] += 10 ** (level / 10);
  });
  return names.sort((a, b) => power[b] - power[a]).slice(0, 3).sort().join(" ");
}

const click = (selector) => inPage((found) => document.querySelector(found).click(), selector);

const notice = () => document.querySelector(".transport p")?.textContent ?? "";
const lit = () => document.querySelector(".lit .name")?.textContent ?? "";

const loading = "The sound is still loading.";
const failed =
  "The sound’s download failed. Press Play or a chord to try again, and reload if it keeps failing.";

async function openPage(download = {}, host = "127.0.0.1") {
  if (targetId) await send("Target.closeTarget", { targetId });
  synthesizer = download;
  const url = `http://${host}:${server.address().port}/`;
  ({ targetId } = await send("Target.createTarget", { url }));
  ({ sessionId } = await send("Target.attachToTarget", { targetId, flatten: true }));
  await expectSoon(() => document.querySelector(".play")?.textContent, "Play the ascent");
  await inPage(tapSpeakers);
}

async function playsTheLitChords() {
  await openPage();
  await click(".play");
  await expectSoon(heard, "C E G");
  await click(".tower > li:nth-child(7) .window");
  await expectSoon(heard, "Ab C Eb");
  await click(".play");
  await expectSoon(heard, "silence");
}

// The band sets off after three seconds, so it has played C by the time that the sound comes.
async function joinsInLate() {
  await openPage({ delay: 5000 });
  await click(".play");
  await expectSoon(notice, loading);
  await expectSoon(notice, "");
  await expectSoon(`() => (${lit})() + ": " + (${heard})()`, "Am: A C E");
}

async function staysStopped() {
  await openPage({ delay: 5000 });
  await click(".play");
  await expectSoon(notice, loading);
  await click(".play");
  await expectSoon(notice, "");
  await sleep(1000);
  equal(await inPage(heard), "silence");
}

async function triesAgain(press) {
  await openPage({ isDown: true });
  await click(".play");
  await expectSoon(notice, failed);
  await click(".play");
  synthesizer = {};
  await click(press);
  await expectSoon(heard, "C E G");
  equal(await inPage(notice), "");
}

async function blamesPlainHttp() {
  await openPage({}, "elsewhere.test");
  await click(".play");
  await expectSoon(notice, "This browser won’t make sound here, so the band is miming.");
  await expectSoon(lit, "G");
}

try {
  await playsTheLitChords();
  await blamesPlainHttp();
  await triesAgain(".play");
  await triesAgain(".window");
  await joinsInLate();
  await staysStopped();
} finally {
  send("Browser.close");
  await once(chromium, "exit");
  server.close();
  rmSync(profile, { recursive: true, force: true, maxRetries: 10 });
}
