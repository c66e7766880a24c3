#!/usr/bin/env node
// Plays a whole match against the built server over HTTP, and kills the server partway through.
import assert from "node:assert/strict";
import { join, killAndRestart, signInAsHost, withServer } from "./server.mjs";

async function playMatch() {
  const host = await signInAsHost();
  const [ann, bo] = [await join("ann"), await join("bo")];
  const free = await host("hosting/free_players");
  const [one, two] = ["ann", "bo"].map(name => free.find(player => player.name === name).id);
  const id = await host("hosting/pair", { one, two, pace: "quick" });

  // Each filter goes at the crystal's end. The first round passes 32 units, and the second 4.
  const angles = [0, 0, 45, 45, 90, 90, 135, 135, 0, 45, 90, 135, 135, 0, 45, 90];
  for (const [count, degrees] of angles.entries()) {
    const player = [ann, bo][(count < 8 ? count : count + 1) % 2];
    const move = { angle: `deg${degrees}`, gap: count % 8 };
    await player("playing/place", { id, moves_seen: count, move });
    if (count !== 6) continue;

    await killAndRestart();
    assert.doesNotMatch(JSON.stringify(await host("matches/show", { id })), /deg\d/);
  }

  const standings = await ann("standings/list");
  const results = standings.map(({ name, record }) => [name, record.points, record.brightest]);
  assert.deepEqual(results, [["bo", 2, 32], ["ann", 0, 4]]);
}

await withServer(playMatch);
