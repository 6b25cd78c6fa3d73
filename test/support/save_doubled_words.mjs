// This made doubled_words.tar.gz, with PROGRAM built from the last commit in which an unseen mark
// could make a new word. Run it in an empty folder.
import { execFileSync } from "node:child_process";
import { setTimeout as sleep } from "node:timers/promises";
import { address, firstPicks, joined, listed, serve, signedIn } from "./app.mjs";

const replies = {
  bo: "bold calm fair just kind",
  cy: "bold deft kind neat wise",
  di: "bold calm\u200d deft warm wise",
};

await serve(async () => {
  const [cora, ann] = [await signedIn("cora"), await joined("ann")];
  async function draft(title, words) {
    const id = await cora("exercises/create", { title });
    await cora("word_lists/change", { id, added: listed(words), removed: [] });
    await cora("participants/add", { id, addresses: [address("ann")] });
    return id;
  }

  const tenWords = "bold calm deft fair good just kind neat warm wise";
  await draft("Summer", `${tenWords} calm\u200d \u3164`);

  const id = await draft("Spring", tenWords);
  await cora("exercises/open", { seen: await cora("exercises/one", { id }) });
  await cora("word_lists/add", { id, added: ["calm\u200d"] });
  const [{ id: anns }] = await cora("participants/list", { id });
  await ann("assessments/pick", { id: anns, change: firstPicks("bold calm deft fair good") });
  await ann("invitations/add", { id: anns, addresses: listed("bo cy di").map(address) });
  for (const [name, words] of Object.entries(replies)) {
    await (await joined(name))("replies/pick", { id: anns, change: firstPicks(words) });
  }

  await cora("participants/close", { id, seen: [{ id: anns, is_ready: true, is_waiting: false }] });
  await sleep(3000);  // so that the outbox is empty
});

execFileSync("tar", listed("czf doubled_words.tar.gz --exclude=earlier-pages --exclude=state.room data"));
