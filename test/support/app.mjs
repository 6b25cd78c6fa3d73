// Starts the built server for a script, and calls it as the page would. Its mail is only printed.
import assert from "node:assert/strict";
import { spawn } from "node:child_process";
import { randomUUID } from "node:crypto";
import { once } from "node:events";
import { createInterface } from "node:readline";
import { setTimeout as sleep } from "node:timers/promises";

const { PROGRAM, PORT } = process.env;
const password = "a-password";
let printed = "";
let mails = [];

export const listed = (text) => text.split(" ");
export const address = (name) => `${name}@example.com`;
export const firstPicks = (words) => ({ was: [], now: listed(words) });

// Returns the first answer of `find` that's truthy.
export async function until(find) {
  for (let tries = 0; tries < 6000; tries++) {
    const found = await find();
    if (found) return found;
    await sleep(10);
  }

  assert.fail(`gave up waiting for ${find}\n${printed.slice(-2000)}`);
}

// A mail is printed a line at a time, so what another core logs can come between its lines. Two
// mails don't mix, since one core prints them all.
function readLine(line) {
  printed += `${line}\n`;
  const [, to, subject] = line.match(/^mail: not sent, to "(.*?)": "(.*)"/) ?? [];
  if (to) mails.push({ to, subject: subject.replaceAll("\\", ""), lines: [] });
  const [, text] = line.match(/^mail:   (.*)/) ?? [];
  if (text) mails.at(-1).lines.push(text);
}

// Returns each mail that has been printed since the server started, as "address: subject".
export function mail() {
  return mails.map(({ to, subject }) => `${to}: ${subject}`);
}

// Runs `scene` against a server whose data is in ./data, and whose admin is Cora.
export async function serve(scene) {
  const settings = { DATA: "data", SMTP: "log", ADMIN_EMAIL: address("cora"), ADMIN_PASSWORD: password };
  const server = spawn(PROGRAM, { env: { ...process.env, ...settings } });
  const ended = once(server, "exit");
  [printed, mails] = ["", []];
  for (const input of [server.stdout, server.stderr]) createInterface({ input }).on("line", readLine);
  try {
    await until(() => printed.includes(`ready ${PORT}`));
    await scene();
  } finally {
    server.kill();
    await ended;
  }
}

async function post(path, args, cookie = "") {
  const reply = await fetch(`http://127.0.0.1:${PORT}/_calls/${path}`, {
    method: "POST",
    headers: { "content-type": "application/json", "idempotency-key": randomUUID(), cookie },
    body: JSON.stringify(args),
  });

  const body = await reply.json();
  return { reply, body };
}

// Returns a function that makes a call as that user, and throws if it's refused.
function clientOf({ reply, body }) {
  assert.ok(reply.ok, JSON.stringify(body));
  const cookie = reply.headers.getSetCookie().map((line) => line.split(";")[0]).join("; ");
  return async (path, args = {}) => {
    const answer = await post(path, args, cookie);
    if (!answer.reply.ok) throw new Error(`${path}: ${JSON.stringify(answer.body)}`);
    return answer.body;
  };
}

export async function signedIn(name) {
  return clientOf(await post("account/sign_in", { email: address(name), password }));
}

export async function joined(name) {
  const form = { name, email: address(name), password, code: null };
  const asked = await post("account/join", form);
  assert.ok(asked.reply.ok, JSON.stringify(asked.body));
  const isCode = ({ to, subject }) => to === form.email && subject === "Your code to join";
  const code = await until(() => mails.find(isCode)?.lines[0]);
  return clientOf(await post("account/join", { ...form, code }));
}
