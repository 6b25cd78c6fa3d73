// This made old_data.tar.gz, with PROGRAM built from the last commit before parts could close.
// Run it in an empty folder.
import { execFileSync } from "node:child_process";
import { setTimeout as sleep } from "node:timers/promises";
import { address, firstPicks, joined, listed, serve, signedIn } from "./app.mjs";

const replies = {
  bo: "bold calm fair just kind",
  cy: "bold deft kind neat wise",
  di: "bold calm deft warm wise",
};

await serve(async () => {
  const people = { cora: await signedIn("cora") };
  for (const name of listed("ann gus bo cy di")) people[name] = await joined(name);
  const { cora, ann, gus } = people;

  // In each exercise, Ann is ready and Gus has only picked.
  for (const title of ["Winter", "Spring"]) {
    const id = await cora("exercises/create", { title });
    const added = listed("bold calm deft fair good just kind neat warm wise");
    await cora("word_lists/change", { id, added, removed: [] });
    await cora("participants/add", { id, addresses: listed("ann gus").map(address) });
    await cora("exercises/open", { seen: await cora("exercises/one", { id }) });
    const [anns, guss] = (await cora("participants/list", { id })).map((person) => person.id);
    await gus("assessments/pick", { id: guss, change: firstPicks("just kind neat warm wise") });
    await ann("assessments/pick", { id: anns, change: firstPicks("bold calm deft fair good") });
    await ann("invitations/add", { id: anns, addresses: listed("bo cy di").map(address) });
    for (const [name, words] of Object.entries(replies)) {
      await people[name]("replies/pick", { id: anns, change: firstPicks(words) });
    }

    if (title === "Winter") {
      await cora("exercises/close", { id, left_out: [guss] });
      await ann("results/reflect", { id: anns, change: { was: "", now: "Speak up sooner." } });
    }
  }

  await sleep(3000);  // so that the outbox is empty
});

execFileSync("tar", listed("czf old_data.tar.gz --exclude=earlier-pages --exclude=state.room data"));
