#!/usr/bin/env node
// Sends the built server the most that one ranger can, and checks that the wardens can still work.
import assert from "node:assert/strict";
import { spawn } from "node:child_process";
import { randomUUID } from "node:crypto";
import { once } from "node:events";
import { mkdtempSync, rmSync } from "node:fs";
import { tmpdir } from "node:os";
import { join } from "node:path";
import { setTimeout as sleep } from "node:timers/promises";

const password = "a-long-password";
let printed;

await withNewServer(async (warden, ranger) => {
  await send(warden, "sample/load");
  await searchAtLength(ranger);
  await floodTheLog(warden, ranger);
});

// The sample has reports of the whole park, so none of its water holes can move.
await withNewServer(moveAFullLog);

async function withNewServer(use) {
  const folder = mkdtempSync(join(tmpdir(), "spoor-"));
  const server = spawn(process.env.PROGRAM, {
    env: {
      PORT: process.env.PORT,
      DATA: join(folder, "data"),
      SMTP: "log",
      ADMIN_EMAIL: "warden@example.com",
      ADMIN_PASSWORD: password,
    },
    timeout: 120_000,
  });
  const stopped = once(server, "exit");
  printed = "";
  for (const stream of [server.stdout, server.stderr]) stream.on("data", (it) => (printed += it));

  try {
    await printedMatch(/^ready /m);
    const warden = await signedIn("warden@example.com");
    await send(warden, "people/invite", { name: "Tuli", email: "tuli@example.com", role: "ranger" });
    const [, code] = await printedMatch(/reset#(\w+)"/);
    await send("", "reset/set_password", { code, password });
    await use(warden, await signedIn("tuli@example.com"));
  } finally {
    server.kill();
    await stopped;
    rmSync(folder, { recursive: true });
  }
}

// Each text that a search takes is given nearly all that a request can hold, in parts that differ.
async function searchAtLength(ranger) {
  const parts = Array.from({ length: 120_000 }, (_, i) => `status:${i}`);
  const { query: blank } = await send(ranger, "log/lines", { query: {} });
  const fields = Object.keys(blank).filter((field) => typeof blank[field] === "string");
  assert.ok(fields.includes("search"));
  for (const text of [parts.join(","), parts.join(" ")]) {
    await checkRefused("", "visitors/browse", { asked: { words: text } });
    for (const field of fields) await checkRefused(ranger, "log/lines", { query: { [field]: text } });
  }
}

async function checkRefused(cookie, path, args) {
  const { status } = await post(cookie, path, args);
  assert.equal(status, 400, `${path} got ${status} for ${JSON.stringify(args).slice(0, 40)}`);
}

// 30,000 of the longest sightings are more than one request has the memory to read.
async function floodTheLog(warden, ranger) {
  const [{ entry: usual }] = await send(warden, "releases/queue");
  const entry = { ...usual, story: "🦏".repeat(400), notes: "🦏".repeat(2_000) };
  let logged = 0;
  const logUntilRefused = async () => {
    while (logged < 30_000) {
      const delivery = { key: randomUUID(), revision: 0, entry };
      const reply = await post(ranger, "deliveries/deliver", delivery);
      if (reply.status !== 200) return assert.equal(reply.status, 400, reply.text);
      logged += 1;
      assert.equal((await post(ranger, "deliveries/deliver", delivery)).text, reply.text);
    }
  };
  await Promise.all(Array.from({ length: 8 }, logUntilRefused));
  assert.equal(logged, 1_000);
  await checkRefused(ranger, "sightings/add", { entry });

  await send(warden, "releases/queue");
  await send(warden, "log/to_do");
  await send(warden, "log/lines", { query: {} });

  // The limit is the ranger's own, and a release makes room.
  await send(warden, "sightings/add", { entry });
  const [{ id }] = (await send(ranger, "log/lines", { query: {} })).rows;
  const { sighting: seen } = await send(warden, "log/detail", { id });
  await send(warden, "releases/release", { seen, place_id: 0, story: "" });
  await send(ranger, "sightings/add", { entry });
}

// A move saves each of the water hole's sightings again, all in one change.
async function moveAFullLog(warden, ranger) {
  const add = (parent_id, name) => send(warden, "places/add", { parent_id, name });
  const region_id = await add(0, "East");
  const [from_id, to_id] = [await add(region_id, "Halali"), await add(region_id, "Namutoni")];
  const hole_id = await add(from_id, "Salvadora");
  const species = { name: "Elephant", delay_days: 0, minimum: 1 };
  const species_id = await send(warden, "species/add", { species });
  const texts = { story: "🦏".repeat(400), notes: "🦏".repeat(2_000) };
  const entry = { species_id, hole_id, day: "2020-01-01", time: "06:00", ...texts };
  for (let i = 0; i < 125; i++) {
    await Promise.all(Array.from({ length: 8 }, () => send(ranger, "sightings/add", { entry })));
  }

  await send(warden, "places/move", { id: hole_id, from_id, to_id });
  const { total, rows } = await send(ranger, "log/lines", { query: {} });
  assert.equal(total, 1_000);
  const { sighting: seen } = await send(warden, "log/detail", { id: rows[0].id });
  await send(warden, "releases/release", { seen, place_id: to_id, story: "" });
}

async function post(cookie, path, args = {}) {
  const reply = await fetch(`http://127.0.0.1:${process.env.PORT}/_calls/${path}`, {
    method: "POST",
    headers: { "content-type": "application/json", cookie },
    body: JSON.stringify(args),
  });
  return { status: reply.status, cookies: reply.headers.getSetCookie(), text: await reply.text() };
}

async function send(cookie, path, args) {
  const reply = await post(cookie, path, args);
  assert.equal(reply.status, 200, `${path} got ${reply.status}: ${reply.text.slice(0, 200)}`);
  return JSON.parse(reply.text);
}

async function signedIn(email) {
  const { cookies } = await post("", "account/sign_in", { email, password });
  return cookies.map((cookie) => cookie.split(";")[0]).join("; ");
}

async function printedMatch(pattern) {
  for (let tries = 0; tries < 600 && !pattern.test(printed); tries++) await sleep(50);
  return printed.match(pattern) ?? assert.fail(`the server never printed ${pattern}:\n${printed}`);
}
