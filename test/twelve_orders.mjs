#!/usr/bin/env node
// Times the largest dinner's screen when all twelve orders are tried, each of nearly 300 steps.
import assert from "node:assert/strict";
import { ingredients, openBanquet, seatGuest } from "./support/banquet.mjs";
import { printed, server } from "./support/server.mjs";

// The first 11 dishes fill more but cost more for a portion, so each trimmed order passes one up.
const isDear = at => at < 11;
const dishAt = at => (isDear(at) ? { price: 900 + at, portions: 2 } : { price: 100, portions: 1 });

// A dish that nobody accepts takes the planner longest, so most guests accept only the last.
function guestPlan(number) {
  const answerAt = at => (at === 99 || (number === 0 && isDear(at)) ? "accepted" : "refused");
  return { number, avoids: ingredients("avoided"), limit: 2100, answerAt };
}

// The screen makes both of these calls. Other scripts share the machine, so the best of five counts.
async function screenMs(reader, id) {
  const times = [];
  while (times.length < 5) {
    const start = performance.now();
    await reader("dinners/one", { id });
    await reader("choices/mine", { id });
    times.push(performance.now() - start);
  }
  return Math.round(Math.min(...times));
}

try {
  await printed(/ready/);
  const banquet = await openBanquet(100_000, dishAt);
  const { host, id } = banquet;
  const guest = await seatGuest(banquet, guestPlan(0));
  for (let number = 1; number < 30; number++) await seatGuest(banquet, guestPlan(number));

  const { origin, order, for_host } = await host("dinners/one", { id });
  assert.deepEqual([origin.kind, origin.fits, origin.steps.length, order.total], ["best_value", true, 300, 61_000]);
  const ms = await screenMs(guest, id);
  console.log(`twelve orders: ${ms} ms`);
  assert.ok(ms < 500, `the screen took ${ms} ms`);

  await host("finalizing/finalize", { id, seen: for_host.revision });
  assert.deepEqual((await guest("dinners/one", { id })).order, order);
} finally {
  server.kill();
}
