#!/usr/bin/env node
// Plays a whole match against the built server over HTTP, and kills the server partway through.
import assert from "node:assert/strict";
import { spawn } from "node:child_process";
import { randomUUID } from "node:crypto";
import { once } from "node:events";
import { setTimeout as sleep } from "node:timers/promises";

const { PROGRAM, URL: site } = process.env;
const password = "a-long-password";
let server;
let output = "";

async function eventually(attempt) {
  for (let tries = 0; tries < 600; tries++) {
    const answer = await attempt();
    if (answer) return answer;
    await sleep(100);
  }
  assert.fail(`Gave up waiting. The server printed:\n${output}`);
}

async function start() {
  const settings = { ADMIN_EMAIL: "host@example.com", ADMIN_PASSWORD: password, SMTP: "log" };
  server = spawn(PROGRAM, { env: { ...process.env, ...settings } });
  for (const stream of [server.stdout, server.stderr]) stream.on("data", text => (output += text));
  await eventually(() => fetch(`${site}/healthz`).then(reply => reply.ok, () => false));
}

// Returns a function that makes calls as one person, keeping their cookie.
function newBrowser() {
  let cookie = "";
  return async (name, args = {}) => {
    const reply = await fetch(`${site}/_calls/${name}`, {
      method: "POST",
      headers: { cookie, "content-type": "application/json", "idempotency-key": randomUUID() },
      body: JSON.stringify(args),
    });
    cookie = reply.headers.getSetCookie().map(line => line.split(";")[0]).join("; ") || cookie;
    const body = await reply.text();
    assert.ok(reply.ok, `${name}: ${body}`);
    return body && JSON.parse(body);
  };
}

// With SMTP=log, the server prints the code that it would have sent.
async function join(name) {
  const call = newBrowser();
  const details = { name, email: `${name}@example.com`, password };
  output = "";
  await call("account/join", { ...details, code: null });
  const [, code] = await eventually(() => output.match(/mail: +(\w+-\w+-\w+)\n/));
  await call("account/join", { ...details, code });
  return call;
}

async function playMatch() {
  const host = newBrowser();
  await host("account/sign_in", { email: "host@example.com", password });
  const [ann, bo] = [await join("ann"), await join("bo")];
  const free = await host("hosting/free_players");
  const [one, two] = ["ann", "bo"].map(name => free.find(player => player.name === name).id);
  const id = await host("hosting/pair", { one, two, pace: "quick" });

  // Each filter goes at the crystal's end. The first round passes 32 units, and the second 4.
  const angles = [0, 0, 45, 45, 90, 90, 135, 135, 0, 45, 90, 135, 135, 0, 45, 90];
  for (const [count, degrees] of angles.entries()) {
    const player = [ann, bo][(count < 8 ? count : count + 1) % 2];
    const move = { angle: `deg${degrees}`, gap: count % 8 };
    await player("playing/place", { id, moves_seen: count, move });
    if (count !== 6) continue;

    server.kill("SIGKILL");
    await once(server, "close");
    await start();
    assert.doesNotMatch(JSON.stringify(await host("matches/show", { id })), /deg\d/);
  }

  const standings = await ann("standings/list");
  const results = standings.map(({ name, record }) => [name, record.points, record.brightest]);
  assert.deepEqual(results, [["bo", 2, 32], ["ann", 0, 4]]);
}

try {
  await start();
  await playMatch();
} finally {
  server.kill("SIGKILL");
}
