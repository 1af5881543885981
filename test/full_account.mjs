#!/usr/bin/env node
// Each dinner keeps a copy of its menu, so one small call can take half a megabyte. This checks
// that an account runs out of room long before the server does, and that a busy host doesn't.
import assert from "node:assert/strict";
import { printed, server, signUp, timed } from "./support/server.mjs";

const terms = { title: "Dinner", day: "2999-01-01", budget: 100, tax_and_tip: 0, delivery: 0 };

async function addFullMenu(host, ingredients) {
  const id = await host("restaurants/add", { contact: { name: "Banquet hall", phone: "" } });
  for (let i = 0; i < 100; i++) {
    const details = { name: `Dish number ${i}`, price: 10, portions: 2, ingredients };
    await host("restaurants/add_dish", { id, details });
  }
  return id;
}

async function openDinners(host, restaurant_id, count) {
  for (let i = 0; i < count; i++) await host("hosting/open", { restaurant_id, terms, appetite: 2 });
}

try {
  await printed(/ready/);
  const greedy = await signUp("greedy");
  const id = await addFullMenu(greedy, Array(30).fill("🥜".repeat(40)));
  await assert.rejects(openDinners(greedy, id, 100), /Your account is full/);

  // A full account can still change a menu under all its dinners, and make room.
  const { entries } = await greedy("restaurants/one", { id });
  const change = { was: entries[0].details, now: { ...entries[0].details, price: 11 } };
  await timed("edit", () => greedy("restaurants/change_dish", { id, dish_id: entries[0].id, change }));
  await greedy("hosting/cancel", { id: (await greedy("dinners/list", {}))[0].id });
  await openDinners(greedy, id, 1);

  // Someone else hosts every week for ten years.
  const busy = await signUp("busy");
  await openDinners(busy, await addFullMenu(busy, Array(8).fill("coconut milk")), 520);
} finally {
  server.kill();
}
