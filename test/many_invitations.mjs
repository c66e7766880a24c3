#!/usr/bin/env node
// Removes an admin who has sent thousands of invitations with the longest names, on the built
// server. Then it kills the server, and checks that they're still gone.
import assert from "node:assert/strict";
import { join, killAndRestart, signInAsHost, withServer } from "./server.mjs";

const roles = ["admin", "host", "player"];
const invitations = Array.from({ length: 3000 }, (_, i) => ({
  name: `${i}`.padStart(100, "李"),
  email: `p${i}@example.com`,
  role: roles[i % roles.length],
}));

const namesOf = people => people.map(it => it.name).sort();

await withServer(async () => {
  const [first, di] = [await signInAsHost(), await join("di")];
  const { id } = (await first("people/list")).find(it => it.name === "di");
  await first("people/set_role", { id, role: "admin" });
  for (let sent = 0; sent < invitations.length; sent += 20) {
    await Promise.all(invitations.slice(sent, sent + 20).map(it => di("people/invite", it)));
  }

  const deleted = await first("people/set_disabled", { id, is_disabled: true });
  assert.deepEqual(deleted.sort(), namesOf(invitations.filter(it => it.role !== "player")));
  await killAndRestart();

  const left = (await first("people/list")).filter(it => it.is_invited);
  assert.deepEqual(namesOf(left), namesOf(invitations.filter(it => it.role === "player")));
});
