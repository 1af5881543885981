#!/usr/bin/env node
// Takes the largest dinner that's allowed through the built server: 30 diners who each want 10
// portions and avoid 30 things, and 100 one-portion dishes that each list 30 long ingredients.
import assert from "node:assert/strict";
import { spawn } from "node:child_process";
import { randomUUID } from "node:crypto";
import { setTimeout as sleep } from "node:timers/promises";

const server = spawn(process.env.PROGRAM, { env: { ...process.env, SMTP: "log" } });
let output = "";
for (const stream of [server.stdout, server.stderr]) stream.on("data", text => (output += text));

async function printed(pattern) {
  for (let tries = 0; tries < 1000; tries++) {
    if (pattern.test(output)) return output.match(pattern);
    await sleep(20);
  }
  throw new Error(`The server never printed ${pattern}:\n${output}`);
}

function newClient() {
  let cookie = "";
  return async (name, args) => {
    const reply = await fetch(`${process.env.URL}/_calls/${name}`, {
      method: "POST",
      headers: { cookie, "content-type": "application/json", "idempotency-key": randomUUID() },
      body: JSON.stringify(args),
    });
    cookie = reply.headers.get("set-cookie")?.split(";")[0] ?? cookie;
    const body = await reply.text();
    assert.equal(reply.status, 200, `${name}: ${body}`);
    return JSON.parse(body);
  };
}

async function signUp(name) {
  const call = newClient();
  const account = { name, email: `${name}@example.com`, password: randomUUID() };
  output = "";
  await call("account/join", { ...account, code: null });
  const [, code] = await printed(/mail: +(\w{4}-\w{4}-\w{4})/);
  await call("account/join", { ...account, code });
  return call;
}

const ingredients = word => Array.from({ length: 30 }, (_, i) => `${word} ${i} `.padEnd(40, "ab "));

async function openDinner(host) {
  const id = await host("restaurants/add", { contact: { name: "Banquet hall", phone: "" } });
  for (let i = 0; i < 100; i++) {
    const details = { name: `Dish ${i}`, price: 100, portions: 1, ingredients: ingredients(`d${i}`) };
    await host("restaurants/add_dish", { id, details });
  }
  const terms = { title: "Banquet", day: "2999-01-01", budget: 1, tax_and_tip: 100, delivery: 1000 };
  return host("hosting/open", { restaurant_id: id, terms, appetite: null });
}

async function seatGuest(number, id, code) {
  const guest = await signUp(`guest${number}`);
  await guest("seats/sit_down", { code, appetite: 10 });
  await guest("choices/change_avoids", { id, added: ingredients("avoided"), removed: [] });
  const { choices } = await guest("choices/mine", { id });
  for (const { dish } of choices.slice(number * 3, number * 3 + 13)) {
    await guest("choices/answer", { id, seen: dish, given: "accepted" });
  }
}

async function timed(label, work) {
  const start = performance.now();
  const result = await work();
  console.log(`${label}: ${Math.round(performance.now() - start)} ms`);
  return result;
}

try {
  await printed(/ready/);
  const host = await signUp("host");
  const id = await openDinner(host);
  const code = (await host("dinners/one", { id })).for_host.invite_code;
  for (let number = 0; number < 30; number++) await seatGuest(number, id, code);

  // Over its budget, the host's screen also searches for a dish to leave out.
  const over = await timed("over budget", () => host("dinners/one", { id }));
  assert.equal(over.steps.length, 300);
  const was = over.overview.terms;
  await host("hosting/change_terms", { id, change: { was, now: { ...was, budget: 61_000 } } });

  const within = await timed("within budget", () => host("dinners/one", { id }));
  await timed("finalize", () => host("finalizing/finalize", { id, seen: within.for_host.revision }));
  const { overview, seats } = await host("dinners/one", { id });
  assert.ok(overview.is_final);
  assert.deepEqual(seats.map(seat => seat.share), [...Array(10).fill(2033.34), ...Array(20).fill(2033.33)]);
} finally {
  server.kill();
}
