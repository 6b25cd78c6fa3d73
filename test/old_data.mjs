#!/usr/bin/env node
// Starts on data that was saved before parts could close (support/save_old_data.mjs). Winter is
// closed and Spring is open. In each, Ann is ready and Gus has only picked.
import assert from "node:assert/strict";
import { execFileSync } from "node:child_process";
import { listed, mail, serve, signedIn, until } from "./support/app.mjs";

const annsChart = {
  both: listed("bold calm deft"),
  only_participant: listed("fair good"),
  only_colleagues: listed("kind wise"),
  neither: listed("just neat warm"),
};

execFileSync("tar", ["xzf", `${import.meta.dirname}/support/old_data.tar.gz`]);
await serve(async () => {
  const [cora, ann, bo] = [await signedIn("cora"), await signedIn("ann"), await signedIn("bo")];
  const [spring, winter] = await cora("exercises/mine");
  const rowsOf = ({ id }) => cora("participants/list", { id });
  const statusesIn = async (exercise) => (await rowsOf(exercise)).map((person) => person.status);
  assert.deepEqual(await statusesIn(winter), ["closed", "closed"]);
  assert.deepEqual([winter.ready_count, winter.chart_count], [0, 1]);
  assert.deepEqual(await statusesIn(spring), ["open", "open"]);
  assert.deepEqual([spring.ready_count, spring.chart_count], [1, 0]);

  const closedId = (await rowsOf(winter))[0].id;
  const found = await ann("results/one", { id: closedId });
  assert.deepEqual([found.chart, found.reflection], [annsChart, "Speak up sooner."]);
  for (const [person, file] of [[ann, "assessments"], [bo, "replies"]]) {
    const { picks } = await person(`${file}/one`, { id: closedId });
    const change = { was: picks, now: listed("just kind neat warm wise") };
    await assert.rejects(person(`${file}/pick`, { id: closedId, change }), /exercise has closed/);
  }

  const closing = (exercise, id) =>
    cora("participants/close", { id: exercise.id, seen: [{ id, is_ready: true, is_waiting: false }] });
  await assert.rejects(closing(winter, closedId), /nothing was closed/);

  const openId = (await rowsOf(spring))[0].id;
  assert.equal(await ann("results/one", { id: openId }), null);
  await closing(spring, openId);
  assert.deepEqual((await ann("results/one", { id: openId })).chart, annsChart);
  assert.deepEqual(await statusesIn(spring), ["closed", "open"]);

  await assert.rejects(cora("word_lists/add", { id: winter.id, added: ["patient"] }), /has closed/);
  await cora("word_lists/add", { id: spring.id, added: ["patient"] });
  const { words } = await cora("exercises/one", { id: spring.id });
  assert.deepEqual(words, listed("bold calm deft fair good just kind neat patient warm wise"));
  assert.deepEqual((await ann("results/one", { id: openId })).chart, annsChart);

  await until(() => mail().length > 0);
  assert.deepEqual(mail(), ["ann@example.com: Your chart is ready"]);
});
