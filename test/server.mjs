// What the scripts share: the built server, and people who call it over HTTP.
import assert from "node:assert/strict";
import { spawn } from "node:child_process";
import { randomUUID } from "node:crypto";
import { once } from "node:events";
import { setTimeout as sleep } from "node:timers/promises";

const { PROGRAM, URL: site } = process.env;
const password = "a-long-password";
let server;
let output = "";

async function eventually(attempt) {
  for (let tries = 0; tries < 600; tries++) {
    const answer = await attempt();
    if (answer) return answer;
    await sleep(100);
  }
  assert.fail(`Gave up waiting. The server printed:\n${output}`);
}

async function start() {
  const settings = { ADMIN_EMAIL: "host@example.com", ADMIN_PASSWORD: password, SMTP: "log" };
  server = spawn(PROGRAM, { env: { ...process.env, ...settings } });
  for (const stream of [server.stdout, server.stderr]) stream.on("data", text => (output += text));
  await eventually(() => fetch(`${site}/healthz`).then(reply => reply.ok, () => false));
}

// Returns a function that makes calls as one person, keeping their cookie.
function newBrowser() {
  let cookie = "";
  return async (name, args = {}) => {
    const reply = await fetch(`${site}/_calls/${name}`, {
      method: "POST",
      headers: { cookie, "content-type": "application/json", "idempotency-key": randomUUID() },
      body: JSON.stringify(args),
    });
    cookie = reply.headers.getSetCookie().map(line => line.split(";")[0]).join("; ") || cookie;
    const body = await reply.text();
    assert.ok(reply.ok, `${name}: ${body}`);
    return body && JSON.parse(body);
  };
}

// With SMTP=log, the server prints the code that it would have sent.
export async function join(mailbox, name = mailbox) {
  const call = newBrowser();
  const details = { name, email: `${mailbox}@example.com`, password };
  output = "";
  await call("account/join", { ...details, code: null });
  const [, code] = await eventually(() => output.match(/mail: +(\w+-\w+-\w+)\n/));
  await call("account/join", { ...details, code });
  return call;
}

export async function signInAsHost() {
  const call = newBrowser();
  await call("account/sign_in", { email: "host@example.com", password });
  return call;
}

export async function killAndRestart() {
  server.kill("SIGKILL");
  await once(server, "close");
  await start();
}

export async function withServer(scene) {
  try {
    await start();
    await scene();
  } finally {
    server.kill("SIGKILL");
  }
}
