#!/usr/bin/env node
// Times the largest dinner's screen when all twelve orders are tried, each of nearly 300 steps.
import assert from "node:assert/strict";
import { printed, server, signUp } from "./support/server.mjs";

const ingredients = word => Array.from({ length: 30 }, (_, i) => `${word} ${i} `.padEnd(40, "ab "));

// The first 11 dishes fill more but cost more for a portion, so each trimmed order passes one up.
const isDear = at => at < 11;

async function openDinner(host) {
  const id = await host("restaurants/add", { contact: { name: "Banquet hall", phone: "" } });
  for (let at = 0; at < 100; at++) {
    const [price, portions] = isDear(at) ? [900 + at, 2] : [100, 1];
    const details = { name: `Dish ${at}`, price, portions, ingredients: ingredients(`d${at}`) };
    await host("restaurants/add_dish", { id, details });
  }
  const terms = { title: "Banquet", day: "2999-01-01", budget: 100_000, tax_and_tip: 100, delivery: 1000 };
  return host("hosting/open", { restaurant_id: id, terms, appetite: null });
}

// A dish that nobody accepts takes the planner longest, so most guests accept only the last.
async function seatGuest(number, id, code) {
  const guest = await signUp(`guest${number}`);
  await guest("seats/sit_down", { code, appetite: 10 });
  await guest("choices/change_avoids", { id, added: ingredients("avoided"), removed: [] });
  await guest("choices/set_limit", { id, change: { was: null, now: 2100 } });
  const { choices } = await guest("choices/mine", { id });
  for (const [at, { dish }] of choices.entries()) {
    const given = at === 99 || (number === 0 && isDear(at)) ? "accepted" : "refused";
    await guest("choices/answer", { id, seen: dish, given });
  }
  return guest;
}

// The screen makes both of these calls. Other scripts share the machine, so the best of five counts.
async function screenMs(reader, id) {
  const times = [];
  while (times.length < 5) {
    const start = performance.now();
    await reader("dinners/one", { id });
    await reader("choices/mine", { id });
    times.push(performance.now() - start);
  }
  return Math.round(Math.min(...times));
}

try {
  await printed(/ready/);
  const host = await signUp("host");
  const id = await openDinner(host);
  const code = (await host("dinners/one", { id })).for_host.invite_code;
  const guest = await seatGuest(0, id, code);
  for (let number = 1; number < 30; number++) await seatGuest(number, id, code);

  const { origin, order, for_host } = await host("dinners/one", { id });
  assert.deepEqual([origin.kind, origin.fits, origin.steps.length, order.total], ["best_value", true, 300, 61_000]);
  const ms = await screenMs(guest, id);
  console.log(`twelve orders: ${ms} ms`);
  assert.ok(ms < 500, `the screen took ${ms} ms`);

  await host("finalizing/finalize", { id, seen: for_host.revision });
  assert.deepEqual((await guest("dinners/one", { id })).order, order);
} finally {
  server.kill();
}
