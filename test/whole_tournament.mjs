#!/usr/bin/env node
// Runs the largest tournament, with the longest names and title, against the built server over
// HTTP. It kills the server partway through a heat. Then it stops another during its last heat.
import assert from "node:assert/strict";
import { join, killAndRestart, signInAsHost, withServer } from "./server.mjs";

const names = Array.from({ length: 16 }, (_, i) => `${i}`.padStart(100, "é"));

// Returns the id of a new tournament, whose last heat has just started.
async function reachLastHeat(host, players) {
  const candidates = await host("organizing/candidates");
  const entrants = names.map(name => candidates.find(it => it.name === name).id);
  const id = await host("organizing/create", { title: "💎".repeat(60), pace: "quick", entrants });

  for (let heat = 1; heat <= 15; heat++) {
    await pressFourTimes(host, "heats/start", { seen: await host("heats/next", { id }) });
    if (heat === 8) await killAndRestart();
    if (heat < 15) await finishHeat(players, id, heat);
  }
  return id;
}

// Of four presses at once, one counts.
async function pressFourTimes(host, name, args) {
  const presses = await Promise.allSettled([1, 2, 3, 4].map(() => host(name, args)));
  assert.equal(presses.filter(press => press.status === "fulfilled").length, 1, presses[0].reason);
}

// Whoever was entered later resigns.
async function finishHeat(players, id, heat) {
  const { fixtures } = await players[0]("tournaments/show", { id });
  for (const { fixture, match_id } of fixtures.filter(it => it.fixture.heat === heat)) {
    await players[Math.max(fixture.one, fixture.two)]("playing/resign", { id: match_id });
  }
}

async function playTournament(host, players) {
  const id = await reachLastHeat(host, players);
  await finishHeat(players, id, 15);

  // Someone who beat `wins` rivals beat those with 0, 2, 4 and so on points.
  const shown = await players[0]("tournaments/show", { id });
  assert.equal(shown.stage, "finished");
  assert.deepEqual(
    shown.entrants.map(({ rank, score }) => [rank, score.points, score.strength]),
    names.map((_, i) => 15 - i).map(wins => [16 - wins, 2 * wins, 2 * (wins * wins - wins)]),
  );
}

async function stopTournament(host, players) {
  const id = await reachLastHeat(host, players);
  const earlier = await host("tournaments/show", { id });
  const seen_matches = earlier.fixtures.map(it => it.match_id);
  assert.equal((await host("matches/under_way")).length, 8);
  await pressFourTimes(host, "organizing/stop", { id, seen_matches });
  await killAndRestart();

  const shown = await host("tournaments/show", { id });
  assert.equal(shown.stage, "stopped");
  assert.deepEqual(shown.entrants, earlier.entrants);
  assert.deepEqual(await host("matches/under_way"), []);
}

await withServer(async () => {
  const host = await signInAsHost();
  const players = [];
  for (const [i, name] of names.entries()) players.push(await join(`p${i}`, name));
  await playTournament(host, players);
  await stopTournament(host, players);
});
