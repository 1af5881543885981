#!/usr/bin/env node
// Each dinner keeps a copy of its menu, so one small call can take half a megabyte. This checks
// that an account runs out of room long before the server does, and that a busy host doesn't.
import assert from "node:assert/strict";
import { printed, server, signUp, timed } from "./support/server.mjs";

const terms = { title: "Dinner", day: "2999-01-01", budget: 100, tax_and_tip: 0, delivery: 0 };

const largest = Array(30).fill("🥜".repeat(40));

const addRestaurant = host => host("restaurants/add", { contact: { name: "Banquet hall", phone: "" } });

async function addDishes(host, id, from, to, ingredients) {
  for (let i = from; i < to; i++) {
    const details = { name: `Dish number ${i}`, price: 10, portions: 2, ingredients };
    await host("restaurants/add_dish", { id, details });
  }
}

async function addFullMenu(host, ingredients) {
  const id = await addRestaurant(host);
  await addDishes(host, id, 0, 100, ingredients);
  return id;
}

async function openDinners(host, restaurant_id, count) {
  for (let i = 0; i < count; i++) await host("hosting/open", { restaurant_id, terms, appetite: 2 });
}

// The host avoids milk, and is served the first dish.
async function finalDinner(host, restaurant_id) {
  const id = await host("hosting/open", { restaurant_id, terms, appetite: 2 });
  await host("choices/change_avoids", { id, added: ["milk"], removed: [] });
  const { choices } = await host("choices/mine", { id });
  await host("choices/answer", { id, seen: choices[0].dish, given: "accepted" });
  await host("finalizing/finalize", { id, seen: await revision(host, id) });
  return id;
}

const revision = async (host, id) => (await host("dinners/one", { id })).for_host.revision;

async function fillUp(host) {
  await assert.rejects(async () => {
    for (let i = 0; i < 100; i++) await addRestaurant(host);
  }, /Your account is full/);
}

// Three final dinners have a menu of one dish, which has since been corrected and has grown to 100.
async function deleteFromFullAccount(host) {
  const id = await addRestaurant(host);
  await addDishes(host, id, 0, 1, ["rice"]);
  const dinners = [];
  for (let i = 0; i < 3; i++) dinners.push(await finalDinner(host, id));
  const [{ id: dish_id, details: was }] = (await host("restaurants/one", { id })).entries;
  await host("restaurants/change_dish", { id, dish_id, change: { was, now: { ...was, ingredients: ["milk"] } } });
  await addDishes(host, id, 1, 100, largest);
  const unchanged = await addFullMenu(host, largest);
  await finalDinner(host, unchanged);
  await assert.rejects(openDinners(host, await addFullMenu(host, largest), 100), /Your account is full/);

  // What no final dinner needs gives its room back.
  await fillUp(host);
  await host("restaurants/delete", { seen: await host("restaurants/one", { id: unchanged }) });
  await addRestaurant(host);
  await fillUp(host);
  const { entries } = await host("restaurants/one", { id });
  for (const seen of entries.slice(0, 5)) await host("restaurants/remove_dish", { id, seen });
  await addRestaurant(host);

  // The rest keeps its room until the last of those dinners is reopened.
  await fillUp(host);
  await timed("delete", async () => host("restaurants/delete", { seen: await host("restaurants/one", { id }) }));
  await assert.rejects(addRestaurant(host), /Your account is full/);
  for (const dinner of dinners) {
    assert.deepEqual((await host("dinners/one", { id: dinner })).warnings.map(it => it.avoided), [["milk"]]);
    await host("finalizing/reopen", { id: dinner, seen: await revision(host, dinner) });
    assert.equal((await host("choices/mine", { id: dinner })).choices.length, 95);
    await host("hosting/cancel", { id: dinner });
  }
  await addDishes(host, await addRestaurant(host), 0, 90, largest);
}

try {
  await printed(/ready/);
  const greedy = await signUp("greedy");
  const id = await addFullMenu(greedy, largest);
  await assert.rejects(openDinners(greedy, id, 100), /Your account is full/);

  // A full account can still change a menu under all its dinners, and make room.
  const { entries } = await greedy("restaurants/one", { id });
  const change = { was: entries[0].details, now: { ...entries[0].details, price: 11 } };
  await timed("edit", () => greedy("restaurants/change_dish", { id, dish_id: entries[0].id, change }));
  await greedy("hosting/cancel", { id: (await greedy("dinners/list", {}))[0].id });
  await openDinners(greedy, id, 1);

  await deleteFromFullAccount(await signUp("tidy"));

  // Someone else hosts every week for ten years.
  const busy = await signUp("busy");
  await openDinners(busy, await addFullMenu(busy, Array(8).fill("coconut milk")), 520);
} finally {
  server.kill();
}
