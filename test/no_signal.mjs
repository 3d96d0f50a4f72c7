#!/usr/bin/env node
// Takes a real browser through a patrol while the built server is away. A scene can't, since it has
// no service worker, and can't see all that a browser stores. It's skipped if there's no Chromium.
import assert from "node:assert/strict";
import { spawn, spawnSync } from "node:child_process";
import { once } from "node:events";
import { mkdtempSync } from "node:fs";
import { rm } from "node:fs/promises";
import { tmpdir } from "node:os";
import { join } from "node:path";
import { setTimeout as sleep } from "node:timers/promises";

const chromium = [process.env.CHROME_PATH, "chromium", "chromium-browser", "google-chrome"].find(
  (name) => name && spawnSync(name, ["--version"]).status === 0,
);
if (!chromium) {
  console.log("skipped: there's no Chromium");
  process.exit(0);
}

const site = `http://127.0.0.1:${process.env.PORT}`;
const [email, password, secret] = ["warden@example.com", "a-long-password", "Ear notch 17"];
const folder = mkdtempSync(join(tmpdir(), "spoor-"));
let server, browser;

try {
  await startServer();
  await openBrowser("/sign-in");

  // The page's script has then come too. A press from before that isn't carried out.
  await until("the page has its service worker", () =>
    inPage(async () => (await navigator.serviceWorker.getRegistration())?.active?.state === "activated"),
  );
  await fillIn({ Email: email, Password: password });
  await press("Sign in");
  await shows("Before rangers can log anything");
  assert.equal(await inPage(post, "sample/load"), 200);
  await visit("/log/new");
  await shows("Log and add another");

  await closeBrowser();
  await stopServer();
  await openBrowser("/");
  await press("Log a sighting");
  await fillIn({ Species: "Black rhino", "Water hole": "Chudop", "How many": "77" });
  await fillIn({ "Field notes": secret });
  const left = await inPage(fieldValues);

  await closeBrowser();
  await openBrowser("/log/new");
  await shows("Log and add another");
  assert.deepEqual(await inPage(fieldValues), left);
  await press("Log and add another");
  await shows("Not sent yet: 1");

  // The copy that guards against a crash is brought up to date a moment later.
  await until("the kept typing has gone", async () =>
    (await storedWith(secret)).every((it) => it.includes("revision")),
  );

  await closeBrowser();
  await openBrowser("/log");
  await shows("Black rhino × 77");
  assert.notEqual((await storedWith(secret)).length, 0);

  await startServer();
  await until("the sighting is in the log", async () => /Black rhino\s+77/.test(await text()));
  // The table can hear of it before its receipt comes.
  await until("nothing is left unsent", async () => !(await text()).includes("Not sent yet"));
  await visit("/review");
  await shows("Made up for the sample park.");
  for (const notes of [secret, "Made up for the sample"]) {
    await until(`the phone doesn't hold "${notes}"`, async () => !(await storedWith(notes)).length);
  }

  await visit("/log/new");
  await fillIn({ "Field notes": secret });
  assert.notEqual((await storedWith(secret)).length, 0);
  await press("Sign out");
  await shows("Staff sign-in");
  await until("the half-typed sighting has gone", async () => !(await storedWith(secret)).length);
} finally {
  await closeBrowser();
  await stopServer();
  // Unlike `rmSync`, this retries for files that Chromium's helpers write after it has exited.
  await rm(folder, { recursive: true, maxRetries: 5 });
}

async function startServer() {
  const env = { PORT: process.env.PORT, DATA: join(folder, "data"), SMTP: "log" };
  const child = spawn(process.env.PROGRAM, {
    env: { ...env, ADMIN_EMAIL: email, ADMIN_PASSWORD: password },
    stdio: "ignore",
    timeout: 120_000,
  });
  server = { child, ended: once(child, "exit") };
  await until("the server is up", async () => (await fetch(`${site}/healthz`)).ok);
}

async function stopServer() {
  server?.child.kill();
  await server?.ended;
}

// Chromium is driven through its debugging pipe, which carries JSON messages that end in a zero.
async function openBrowser(path) {
  const flags = ["--headless", "--no-sandbox", "--remote-debugging-pipe", "--password-store=basic"];
  const child = spawn(chromium, [...flags, `--user-data-dir=${join(folder, "profile")}`], {
    stdio: ["ignore", "ignore", "ignore", "pipe", "pipe"],
    timeout: 120_000,
  });
  const waiting = [];
  let unread = "";
  child.stdio[4].setEncoding("utf8").on("data", (chunk) => {
    const messages = (unread + chunk).split("\0");
    unread = messages.pop();
    for (const reply of messages.map((it) => JSON.parse(it))) waiting[reply.id]?.(reply);
  });
  const ask = (method, params, sessionId) =>
    new Promise((answer) => {
      const id = waiting.push(answer) - 1;
      child.stdio[3].write(`${JSON.stringify({ id, method, params, sessionId })}\0`);
    });

  browser = { ask, ended: once(child, "exit") };
  const { targetId } = (await ask("Target.createTarget", { url: "about:blank" })).result;
  browser.tab = (await ask("Target.attachToTarget", { targetId, flatten: true })).result.sessionId;
  await visit(path);
}

async function closeBrowser() {
  browser?.ask("Browser.close");
  await browser?.ended;
  browser = undefined;
}

function visit(path) {
  return browser.ask("Page.navigate", { url: site + path }, browser.tab);
}

async function inPage(work, ...args) {
  const expression = `(${work})(...${JSON.stringify(args)})`;
  const options = { expression, awaitPromise: true, returnByValue: true };
  const { result, error } = await browser.ask("Runtime.evaluate", options, browser.tab);
  assert.ok(!error && !result.exceptionDetails, JSON.stringify(error ?? result.exceptionDetails));
  return result.result.value;
}

async function until(what, isSo) {
  for (let tries = 0; tries < 300; tries++) {
    if (await isSo().catch(() => false)) return;
    await sleep(100);
  }
  assert.fail(`It never happened that ${what}. The page shows:\n${browser && (await text())}`);
}

function text() {
  return inPage(() => document.body.innerText);
}

function shows(words) {
  return until(`the page shows "${words}"`, async () => (await text()).includes(words));
}

function press(name) {
  const click = (name) => {
    const controls = [...document.querySelectorAll("a, button")];
    controls.find((it) => it.innerText.trim() === name).click();
    return true;
  };
  return until(`"${name}" is pressed`, () => inPage(click, name));
}

async function fillIn(fields) {
  const enter = (name, value) => {
    const labels = [...document.querySelectorAll("label")];
    const field = labels.find((it) => it.textContent.trim().startsWith(name)).control;
    field.focus();
    field.value = field.options ? [...field.options].find((it) => it.text === value).value : value;
    for (const type of ["input", "change"]) field.dispatchEvent(new Event(type, { bubbles: true }));
    return true;
  };
  for (const [name, value] of Object.entries(fields)) {
    await until(`"${name}" is filled in`, () => inPage(enter, name, value));
  }
}

async function storedWith(words) {
  return (await inPage(allThatIsStored)).filter((it) => it.includes(words));
}

// These three run in the page.

function fieldValues() {
  return [...document.querySelectorAll("form label")].map((it) => it.control.value);
}

async function post(path) {
  const headers = { "content-type": "application/json" };
  return (await fetch(`/_calls/${path}`, { method: "POST", headers, body: "{}" })).status;
}

async function allThatIsStored() {
  const answerTo = (request) => new Promise((done) => (request.onsuccess = () => done(request.result)));
  const read = async (it) => {
    if (it instanceof Blob) return it.text();
    if (it instanceof ArrayBuffer || ArrayBuffer.isView(it)) return new TextDecoder().decode(it);
    return it instanceof Object ? (await Promise.all(Object.values(it).map(read))).join() : `${it}`;
  };
  const found = [...Object.values(localStorage), ...Object.values(sessionStorage)];
  for (const { name } of await indexedDB.databases()) {
    const database = await answerTo(indexedDB.open(name));
    for (const store of database.objectStoreNames) {
      for (const row of await answerTo(database.transaction(store).objectStore(store).getAll())) {
        found.push(await read(row));
      }
    }
    database.close();
  }
  for (const name of await caches.keys()) {
    for (const reply of await (await caches.open(name)).matchAll()) {
      // The page's code is left out, and a document that the server drew isn't.
      if (!reply.url.endsWith(".js")) found.push(await reply.text());
    }
  }
  return found;
}
