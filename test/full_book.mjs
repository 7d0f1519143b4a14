#!/usr/bin/env node
// Fills the built server's lists to their limits, approves 500 rules, leaves 30 drafts waiting,
// renames everything, marks every lot full and full again, and checks that all of it is there after
// the server has been killed. Then it checks that drawing a screen of such a book doesn't keep
// attendants waiting.
import assert from "node:assert/strict";
import { spawn } from "node:child_process";
import { once } from "node:events";
import { setTimeout as sleep } from "node:timers/promises";

const { PROGRAM, URL: site } = process.env;
const supervisor = { email: "sam@example.com", password: "a long password for a test" };
let server, cookie = "";

async function start() {
  const env = { ...process.env, ADMIN_EMAIL: supervisor.email, ADMIN_PASSWORD: supervisor.password };
  server = spawn(PROGRAM, { env, stdio: "ignore", timeout: 120_000 });
  for (let tries = 0; tries < 300; tries++) {
    if (await fetch(`${site}/healthz`).then(reply => reply.ok, () => false)) return;
    await sleep(100);
  }
  assert.fail("the server didn't start");
}

async function call(name, args = {}) {
  const reply = await fetch(`${site}/_calls/${name}`, {
    method: "POST",
    headers: { "content-type": "application/json", "idempotency-key": crypto.randomUUID(), origin: site, cookie },
    body: JSON.stringify(args),
  });
  const body = await reply.text();
  assert(reply.ok, `${name}: ${reply.status} ${body}`);
  cookie ||= reply.headers.getSetCookie().map(line => line.split(";")[0]).join("; ");
  return JSON.parse(body);
}

async function fill(kind, count) {
  const ids = [];
  while (ids.length < count) {
    ids.push(await call("lists/add", { kind, label: { name: `${kind} ${ids.length + 1}` } }));
  }
  return ids;
}

async function wholeHistory(cursor = null) {
  const { entries, next } = await call("history/list", { cursor });
  return next ? [...entries, ...await wholeHistory(next)] : entries;
}

// The server draws a visit's first screen, and that core serves nobody else meanwhile.
async function checkIsDrawnQuickly(screen) {
  let quickest = Infinity;
  for (let tries = 0; tries < 3; tries++) {
    const began = performance.now();
    const reply = await fetch(site + screen, { headers: { cookie, accept: "text/html" } });
    await reply.text();
    assert(reply.ok, `${screen}: ${reply.status}`);
    quickest = Math.min(quickest, Math.round(performance.now() - began));
  }
  assert(quickest < 500, `a visit to ${screen} held the server for ${quickest} ms`);
}

try {
  await start();
  await call("account/sign_in", supervisor);
  const passes = await fill("pass", 20), vehicles = await fill("vehicle", 20);
  const events = await fill("event", 20), lots = await fill("lot", 40);

  const wordings = [
    ...passes.flatMap(pass => vehicles.map(vehicle => ({ pass, vehicle }))),
    ...passes.slice(0, 5).flatMap(pass => events.map(event => ({ pass, event }))),
  ].map((conditions, at) => ({ ...conditions, lot: lots[at % 40], note: "n".repeat(200) }));

  // The last hundred cause conflicts, and are approved with the longest warning that there can be.
  const everything = passes.flatMap(pass => vehicles.flatMap(vehicle =>
    events.map(event => ({ situation: { pass, vehicle, event }, verdict: "conflict" }))));
  for (const wording of wordings) {
    await call("drafts/add", { writing: { wording } });
    const seen = (await call("drafts/list"))[0].proposal;
    await call("review/approve", { seen, warned_of: wording.event ? everything : [] });
  }
  for (let at = 0; at < 30; at++) {
    await call("drafts/add", { writing: { wording: { vehicle: vehicles[at % 20], lot: lots[at] } } });
  }

  const newNames = [];
  for (const { id, label } of await call("lists/all")) {
    newNames.unshift(label.name.padEnd(30, "W"));
    await call("lists/relabel", { id, label: { was: label, now: { name: newNames[0] } } });
  }
  const [sam] = await call("people/list");
  newNames.unshift("W".repeat(100));
  await call("people/rename", { id: sam.id, name: { was: sam.name, now: newNames[0] } });

  // Each lot sends every vehicle on to the next, with the longest note, and the last has no replacement.
  const plans = lots.map((_, at) => {
    const onward = { ...(lots[at + 1] && { lot: lots[at + 1] }), note: "W".repeat(200) };
    return { usual: onward, own: vehicles.map(vehicle => [vehicle, onward]) };
  });
  const until = new Date(Date.now() + 3_600_000).toISOString();
  for (const [at, seen] of (await call("marks/standings")).entries()) {
    await call("marks/save", { seen, plan: plans[at], until });
  }

  // Every lot is reopened, and the chain is put back from its far end, so each keeps a full replacement.
  for (const seen of await call("marks/standings")) await call("marks/reopen", { seen });
  const lastPlans = new Map(await call("marks/last_plans"));
  for (const { lot, revision } of (await call("marks/standings")).reverse()) {
    await call("marks/put_back", { seen: { lot, plan: lastPlans.get(lot), revision }, until });
  }

  server.kill("SIGKILL");
  await once(server, "exit");
  await start();
  assert.deepEqual((await call("answers/approved")).rules.map(rule => rule.wording), wordings);
  assert.equal((await call("drafts/list")).length, 30);
  assert.deepEqual((await call("marks/current")).map(([, mark]) => mark.plan), plans);
  const lotsNewestFirst = newNames.filter(name => name.startsWith("lot "));
  assert.deepEqual(
    (await wholeHistory()).map(({ deed }) =>
      deed.marking?.lot.name ?? deed.rename?.new_name ?? `${deed.approval.number} by ${deed.approval.approver}`),
    [
      ...lotsNewestFirst.toReversed(), ...lotsNewestFirst, ...lotsNewestFirst, ...newNames,
      ...wordings.map((_, at) => `${wordings.length - at} by Supervisor`),
    ],
  );

  for (let at = 0; at < 100; at++) await call("drafts/add", { writing: { wording: { lot: lots[at % 40] } } });
  const { id } = (await call("drafts/list"))[0].proposal;
  for (const screen of [
    "/", "/rules", "/rules/new", "/rules/1/change", "/grid", "/grid?preview=true", "/history", "/lists",
    "/lots", `/?pass=${passes[0]}&vehicle=${vehicles[0]}&occasion=${events[0]}&picked_at=${Date.now()}`,
    "/people", "/account", `/drafts/${id}`, "/drafts",
  ]) await checkIsDrawnQuickly(screen);
} finally {
  server.kill("SIGKILL");
}
