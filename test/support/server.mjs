// Starts the built server for a script, and calls it as the page would.
import assert from "node:assert/strict";
import { spawn } from "node:child_process";
import { randomUUID } from "node:crypto";
import { setTimeout as sleep } from "node:timers/promises";

export const server = spawn(process.env.PROGRAM, { env: { ...process.env, SMTP: "log" } });
let output = "";
for (const stream of [server.stdout, server.stderr]) stream.on("data", text => (output += text));

export async function printed(pattern) {
  for (let tries = 0; tries < 1000; tries++) {
    if (pattern.test(output)) return output.match(pattern);
    await sleep(20);
  }
  throw new Error(`The server never printed ${pattern}:\n${output}`);
}

function newClient() {
  let cookie = "";
  return async (name, args) => {
    const reply = await fetch(`${process.env.URL}/_calls/${name}`, {
      method: "POST",
      headers: { cookie, "content-type": "application/json", "idempotency-key": randomUUID() },
      body: JSON.stringify(args),
    });
    cookie = reply.headers.get("set-cookie")?.split(";")[0] ?? cookie;
    const body = await reply.text();
    assert.equal(reply.status, 200, `${name}: ${body}`);
    return JSON.parse(body);
  };
}

export async function signUp(login, name = login) {
  const call = newClient();
  const account = { name, email: `${login}@example.com`, password: randomUUID() };
  output = "";
  await call("account/join", { ...account, code: null });
  const [, code] = await printed(/mail: +(\w{4}-\w{4}-\w{4})/);
  await call("account/join", { ...account, code });
  return call;
}

export async function timed(label, work) {
  const start = performance.now();
  const result = await work();
  console.log(`${label}: ${Math.round(performance.now() - start)} ms`);
  return result;
}
