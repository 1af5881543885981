#!/usr/bin/env node
// Takes the largest dinner that's allowed through the built server: 30 diners who each want 10
// portions and avoid 30 things, and 100 one-portion dishes that each list 30 long ingredients.
// The diners all have the same long name, and what they avoid is in full-width letters.
import assert from "node:assert/strict";
import { ingredients, openBanquet, seatGuest } from "./support/banquet.mjs";
import { printed, server, timed } from "./support/server.mjs";

const fullWidth = name => name.replace(/[a-z]/g, letter => String.fromCharCode(letter.charCodeAt(0) + 0xfee0));
const guestName = "Zoë".padEnd(100, "ë");

// She accepts 13 dishes, and shares 10 of them with the guest before her.
function guestPlan(number) {
  const answerAt = at => (at >= number * 3 && at < number * 3 + 13 ? "accepted" : null);
  return { number, name: guestName, avoids: ingredients("avoided").map(fullWidth), answerAt };
}

// Everyone comes again, and one press each gives the same shares.
async function repeatDinner(host, guests, last_id) {
  const last = await host("dinners/one", { id: last_id });
  const { restaurant_id } = last.for_host;
  const id = await host("hosting/open", { restaurant_id, terms: last.overview.terms, appetite: null });
  const code = (await host("dinners/one", { id })).for_host.invite_code;
  for (const guest of guests) await guest("seats/sit_down", { code, appetite: 10 });
  await timed("30 presses", () => Promise.all(guests.map(guest => guest("choices/repeat_last_time", { id, last_id }))));

  const { last_time, ...plate } = await timed("plate", () => guests[0]("choices/mine", { id }));
  assert.equal(last_time.id, last_id);
  assert.deepEqual(plate, await guests[0]("choices/mine", { id: last_id }));
  assert.deepEqual((await host("dinners/one", { id })).order, last.order);
  await host("hosting/cancel", { id });
}

// Every dish turns out to have 15 things that everyone avoids and 15 lookalikes, and is then deleted.
async function correctAndDelete(host, id) {
  const listed = ingredients("avoided").map((name, i) => (i < 15 ? name : name.slice(1)));
  for (const { id: dish_id, details: was } of (await host("restaurants/one", { id })).entries) {
    await host("restaurants/change_dish", { id, dish_id, change: { was, now: { ...was, ingredients: listed } } });
    await host("restaurants/remove_dish", { id, seen: { id: dish_id, details: { ...was, ingredients: listed } } });
  }
  const seen = await host("restaurants/one", { id });
  await timed("delete", () => host("restaurants/delete", { seen }));
}

try {
  await printed(/ready/);
  const banquet = await openBanquet(1, () => ({ price: 100, portions: 1 }));
  const { host, id } = banquet;
  const guests = [];
  for (let number = 0; number < 30; number++) guests.push(await seatGuest(banquet, guestPlan(number)));
  const guest = guests.at(-1);

  const over = await timed("over budget", () => host("dinners/one", { id }));
  assert.equal(over.origin.steps.length, 300);
  const was = over.overview.terms;
  await host("hosting/change_terms", { id, change: { was, now: { ...was, budget: 61_000 } } });

  const within = await timed("within budget", () => host("dinners/one", { id }));
  await timed("finalize", () => host("finalizing/finalize", { id, seen: within.for_host.revision }));
  const { overview, seats, order, for_host } = await host("dinners/one", { id });
  assert.ok(overview.is_final);
  assert.deepEqual(seats.map(seat => seat.name), guests.map((_, at) => `${guestName} #${at + 1}`));
  assert.deepEqual(seats.map(seat => seat.share), [...Array(10).fill(2033.34), ...Array(20).fill(2033.33)]);

  await repeatDinner(host, guests, id);
  await correctAndDelete(host, for_host.restaurant_id);
  const { warnings } = await timed("host's warnings", () => host("dinners/one", { id }));
  assert.equal(warnings.length, order.dishes.flatMap(dish => dish.servings).length);
  assert.ok(warnings.every(it => it.avoided.length === 15 && it.lookalikes.length === 15));
  const own = await timed("guest's warnings", () => guest("dinners/one", { id }));
  assert.deepEqual(own.warnings, warnings.filter(it => it.seat === 29));
  await timed("reopen", () => host("finalizing/reopen", { id, seen: for_host.revision }));
  assert.deepEqual((await guest("choices/mine", { id })).choices, []);
} finally {
  server.kill();
}
