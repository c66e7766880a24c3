#!/usr/bin/env node
// Runs the largest tournament, with the longest names and title, against the built server over
// HTTP. It kills the server partway through a heat.
import assert from "node:assert/strict";
import { join, killAndRestart, signInAsHost, withServer } from "./server.mjs";

async function playTournament() {
  const host = await signInAsHost();
  const names = Array.from({ length: 16 }, (_, i) => `${i}`.padStart(100, "é"));
  const players = [];
  for (const [i, name] of names.entries()) players.push(await join(`p${i}`, name));
  const candidates = await host("organizing/candidates");
  const entrants = names.map(name => candidates.find(it => it.name === name).id);
  const id = await host("organizing/create", { title: "💎".repeat(60), pace: "quick", entrants });

  for (let heat = 1; heat <= 15; heat++) {
    // Of four presses at once, one counts.
    const seen = await host("heats/next", { id });
    const presses = await Promise.allSettled([1, 2, 3, 4].map(() => host("heats/start", { seen })));
    assert.equal(presses.filter(press => press.status === "fulfilled").length, 1, presses[0].reason);
    if (heat === 8) await killAndRestart();

    // Whoever was entered later resigns.
    const { fixtures } = await host("tournaments/show", { id });
    for (const { fixture, match_id } of fixtures.filter(it => it.fixture.heat === heat)) {
      await players[Math.max(fixture.one, fixture.two)]("playing/resign", { id: match_id });
    }
  }

  // Someone who beat `wins` rivals beat those with 0, 2, 4 and so on points.
  const shown = await players[0]("tournaments/show", { id });
  assert.equal(shown.stage, "finished");
  assert.deepEqual(
    shown.entrants.map(({ rank, score }) => [rank, score.points, score.strength]),
    names.map((_, i) => 15 - i).map(wins => [16 - wins, 2 * wins, 2 * (wins * wins - wins)]),
  );
}

await withServer(playTournament);
