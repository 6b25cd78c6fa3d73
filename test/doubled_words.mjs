#!/usr/bin/env node
// Starts on data from when an unseen mark could make a new word (support/save_doubled_words.mjs).
// Spring is open and has calm twice. Di picked the second, and Ann's part has closed. Summer is a
// draft that has calm twice, and a blank.
import assert from "node:assert/strict";
import { execFileSync } from "node:child_process";
import { listed, serve, signedIn } from "./support/app.mjs";

const annsChart = {
  both: listed("bold deft"),
  only_participant: listed("calm fair good"),
  only_colleagues: listed("kind wise"),
  neither: listed("calm\u200d just neat warm"),
};

execFileSync("tar", ["xzf", `${import.meta.dirname}/support/doubled_words.tar.gz`]);
await serve(async () => {
  const [cora, ann, di] = [await signedIn("cora"), await signedIn("ann"), await signedIn("di")];
  const [{ id: spring }, { id: summer }] = await cora("exercises/mine");
  const [{ id: anns }] = await cora("participants/list", { id: spring });
  const wordsOf = async (id) => (await cora("exercises/one", { id })).words.join(" ");
  async function checkSpring(words) {
    assert.equal(await wordsOf(spring), words);
    assert.deepEqual((await ann("results/one", { id: anns })).chart, annsChart);
    assert.deepEqual((await ann("assessments/one", { id: anns })).picks, listed("bold calm deft fair good"));
    assert.deepEqual((await di("replies/one", { id: anns })).picks, listed("bold calm\u200d deft warm wise"));
  }

  await checkSpring("bold calm calm\u200d deft fair good just kind neat warm wise");
  await cora("word_lists/add", { id: spring, added: ["patient", "calm\u200c"] });
  const twelveWords = "bold calm calm\u200d deft fair good just kind neat patient warm wise";
  await checkSpring(twelveWords);
  await cora("exercises/close", { id: spring, left_out: [] });
  await checkSpring(twelveWords);

  // Neither a copy nor a list that's opened now gets the second calm.
  const copy = await cora("exercises/reuse", { id: spring });
  assert.equal(await wordsOf(copy), "bold calm deft fair good just kind neat patient warm wise");
  await cora("word_lists/change", { id: summer, added: ["tidy"], removed: ["wise"] });
  await cora("exercises/open", { seen: await cora("exercises/one", { id: summer }) });
  assert.equal(await wordsOf(summer), "bold calm deft fair good just kind neat tidy warm");
});
