#!/usr/bin/env node
// Closes a full exercise: 500 participants, a list of 100 words, and 50 invitations each. The words
// take as many bytes as they can, and the last is added once all but one of the parts have closed.
import assert from "node:assert/strict";
import { address, firstPicks, joined, mail, serve, signedIn, until } from "./support/app.mjs";

const numbered = (prefix, count) => Array.from({ length: count }, (_, i) => `${prefix}${i}`);
const widest = (word) => word + "𐐀".repeat(40 - word.length);
const words = numbered("", 100).map(widest);

await serve(async () => {
  const cora = await signedIn("cora");
  const id = await cora("exercises/create", { title: "Spring" });
  await cora("word_lists/change", { id, added: words.slice(0, 99), removed: [] });
  await cora("participants/add", { id, addresses: numbered("p", 500).map(address) });
  await cora("exercises/open", { seen: await cora("exercises/one", { id }) });

  const [invited, change] = [numbered("c", 50), firstPicks(words.slice(0, 5).join(" "))];
  const colleagues = await Promise.all(invited.slice(0, 3).map(joined));
  const everyone = await cora("participants/list", { id });
  for (let at = 0; at < 500; at += 10) {
    await Promise.all(everyone.slice(at, at + 10).map(async (row) => {
      const person = await joined(row.email.split("@")[0]);
      await person("assessments/pick", { id: row.id, change });
      await person("invitations/add", { id: row.id, addresses: invited.map(address) });
      for (const colleague of colleagues) await colleague("replies/pick", { id: row.id, change });
    }));
  }

  const named = everyone.slice(1).map((row) => ({ id: row.id, is_ready: true, is_waiting: false }));
  await cora("participants/close", { id, seen: named });
  const [summary] = await cora("exercises/mine");
  assert.deepEqual([summary.chart_count, summary.ready_count], [499, 1]);
  assert.deepEqual(await cora("word_lists/new_words", { id, typed: words }), [words[99]]);
  await cora("word_lists/add", { id, added: words });
  await cora("exercises/close", { id, left_out: [] });
  for (const [row, unpicked] of [[everyone[0], 95], [everyone[499], 94]]) {
    const person = await signedIn(row.email.split("@")[0]);
    assert.equal((await person("results/one", { id: row.id })).chart.neither.length, unpicked);
  }

  const told = () => mail().filter((line) => line.endsWith("Your chart is ready"));
  await until(() => new Set(told()).size === 500);
  assert.equal(told().length, 500);
});
