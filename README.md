# How Others See Me

This app helps people find the strengths that they've overlooked. A coach writes a list of working strengths. Each participant picks five that describe them, and invites colleagues to pick five too. They then get a private chart of what's seen by both, only by them, only by their colleagues, and by neither.

A *part* is one participant's picks, invitations and replies. The chart comes when the coach closes that part, alone or with the whole exercise, if the participant has picked and has three replies. SPEC.md has the brief, NOTES.md has the rules, and AGENTS.md shows a programmer around.

## From starting it to a first chart
You need Stet, and Node 22.15 or later. Run this in the project's folder, and wait for the line `ready 8080`.

    ADMIN_EMAIL=cora@example.com ADMIN_PASSWORD=a-long-password stet run

No mail is sent yet. Each one is printed in that terminal instead, on lines that have `mail:` after the time. You'll play five people in one browser, so click **Sign out** after each person's turn.

1. Open http://127.0.0.1:8080, and sign in with that address and password. Cora is an admin, so she can coach. She can also make other people coaches, under **People**.
2. Type `Spring` as a title, and click **Start an exercise**. Paste `bold, calm, deft, fair, good, just, kind, neat, warm, wise,` into the list of strengths. Type `ann@example.com` under Participants, and click **Add participants**. Click **Open the exercise**, and then **Open it**.
3. To become Ann, click **Create an account**. Enter `ann@example.com`, the name `Ann` and the password `a-long-password`, and click **Join**. Her code appears in the terminal, on the line after the subject. Enter it, and click **Join** again. Your code will differ from this one:

       2027-01-08T18:15:46.197Z mail: not sent, to "ann@example.com": "Your code to join"
       2027-01-08T18:15:46.197Z mail:   6apn-5bh8-53rb

4. As Ann, click **Spring**, tick bold, calm, deft, fair and good, and click **Save my five**. Paste `bo@example.com, cy@example.com, di@example.com` under "Ask your colleagues", and click **Send invitations**.
5. Create an account for each colleague in the same way, click Ann's request on their home page, and save these five:
   - Bo picks bold, calm, fair, just and kind.
   - Cy picks bold, deft, kind, neat and wise.
   - Di picks bold, calm, deft, warm and wise.
6. Sign in as Cora, and click **Spring**. Ann's row says "Ready". Click **Close for everyone who's ready**, and then **Close for them**.
7. Sign in as Ann, and click **Spring**. A word counts as seen by her colleagues if at least two of the three chose it, so this is her chart:

| Seen by both | Seen only by colleagues | Seen only by you | Seen by neither |
|-|-|-|-|
| bold, calm, deft | kind, wise | fair, good | just, neat, warm |

Press Ctrl-C to stop the server. What you entered stays in the folder data/.

## Limits

### What can be found out
- **A participant with spare mailboxes can read a colleague's reply.** The app knows addresses and not people, and the coach doesn't approve colleagues. Someone who gives two of their three replies themselves, or has two friends say what they picked, learns which of any ten words the third picked.
- **On a very short list, a chart can reveal most of each reply.**
- **Who replied can sometimes be guessed.** A participant sees when they reach three replies or drop below that, so they can test one colleague at a time. A chart gives the number, which may be everyone who was invited. If it shows a late word as seen by colleagues, at least half of them answered after that was added. An admin sees which of their colleagues have no account. A coach sees other people's counts change, and their own under an unrelated address, and can pass them on.
- **A colleague can guess that there was a chart,** since a part that closes early was probably ready.
- **Whoever runs the server can see more.** Picks aren't hidden from someone who can read its disk. Its log has no picks, but shows by id who replied or declined about whom, and who asked to wait or took that back.

### Lists and charts
- Two words can look alike and split the votes, as with a Latin and a Cyrillic a. A word is only a repeat if it differs in nothing but case, spacing or unseen marks. An opened list that got such a repeat or a blank from an earlier release keeps it.
- A word that starts with an accented letter sorts after z.
- A chart doesn't mark a word that was added late, though earlier replies couldn't have had it.

### The page
- Unsaved ticks are lost on leaving, with no question.
- The question on closing doesn't tell namesakes apart.
- A name in front of an address can't have an @ in it, unless it's just that address, with or without quotes. So `Bo @ work <bo@example.com>` is refused, since it could be two addresses with no comma between them.

### Accounts and mail
- An admin can demote or disable any account but their own. A disabled colleague can't change their reply, which still counts, so an admin who takes part could lock one in. Refusing that would say who has replied.
- Only an exercise's own coach can close it or a part of it, and it can't be handed over, so have a coach close their exercises before they leave. Otherwise an admin can enable their account and give back their role for long enough to do so. Failing that, the exercise stays open and gives no more charts, and another coach has to start again.
- A disabled account is still mailed. After a long outage, mail can come several times or not at all.
- A name or a title can mislead in a mail. Each is kept to one line, and a name with "://" or "www." in it, in any case, gives way to the address. But either can be any other 100 characters, such as "Renew your password at evil.example", which some mail programs show as a link. A title can have a full link, and an address is given as it is.

## What's proved
The compiler proves these of the server, for every input. The proofs trust Stet's store, and that sign-in finds the right user.

- **A chart is right** (src/chart.stet, src/results.stet). Only its participant gets one, and they get it just when they've picked, three or more addresses have replied, and their part has closed. It's made from their own picks and all of the replies about them. Each word that was on the list at closing is in exactly one box, the one that SPEC.md gives it, in the list's order.
- **A chart never changes** (src/promises.stet), even if the list grows. Adding a strength changes nobody's saved five.
- **No answer gives away a secret** (src/privacy.stet). Nothing that the server tells you, even in a refusal, depends on anyone else's picks or reflection, on whether they've picked or asked to wait, or on who has replied or declined. Saving a secret doesn't copy it to where others can see it. There are three exceptions:
  - A participant and their coach may learn whether that participant has picked, has three replies, or has asked to wait.
  - A coach may learn how many replies a participant has, unless the two share a mailbox.
  - With their chart, a participant learns how many replied, and which words at least half chose.
- **An exercise is only shown to its own people** (src/access.stet). Only its coach gets its outline and progress, only a participant gets their own part, and only a colleague who is still invited, or has a saved reply, gets a request.
- **A reply isn't locked in** (src/promises.stet). While that part is open, its author can read it, change it and take it back, even if their invitation is withdrawn, so long as they can sign in.
- **Closing is no surprise** (src/participants.stet, src/exercises.stet). Closing some parts closes exactly those that are named, or none, and changes nothing that's shown of another. It succeeds just when each has begun, is still open, is as ready or unready as the coach was told, and has no request to wait that the coach wasn't told of. Closing the exercise is refused unless the coach's request names everyone still open who would get no chart or has asked to wait.
- **Only the right person changes anything in an exercise** (src/rules.stet). The coach changes the exercise and closes it, a participant picks, invites, asks to wait and reflects, and a colleague gives their own reply. Closing is final, and a closed part takes nothing but a reflection. Nobody who has picked or invited someone is removed, and the address in a profile is never edited.
- **Lists, picks and invitations stay valid** (src/rules.stet, src/invariants.stet, src/picks.stet, src/invitations.stet). No list has a word twice, even in another case, or gains a blank or a repeat with unseen marks. An opened list has at least six words, and only grows. Picks are five different words from the list, saved as they were sent. Nobody invites their own mailbox, a second address at a colleague's, or more than 50 colleagues.

The proof of secrecy looks at one answer at a time, and says nothing of how long it takes, a panic, or the guesses under "Limits". It leaves out the mail, deleting a draft, adding participants, inviting colleagues, the admins' list of people, and changes to accounts other than one's own name. The compiler checks that none of those can open anyone's picks or reflection. The proof doesn't cover a new query or mutation until it's given a case, as AGENTS.md explains.

Four more rules are checked on every change: no two profiles have one address, a profile comes and goes with its account and has its address, only an admin sets someone else's name, and every participant's exercise exists.

## What's only tested
- The whole page is only tested, including its questions and warnings, whom "everyone who's ready" means, that no unsaved strength or address is dropped without a word, and that someone who is picking keeps their ticks when the list grows. src/walkthrough.tests plays the example above.
- So are the mail and reminders, including that adding a word mails nobody, as well as races, lost replies and restarts.
- The proofs rely on tests for which addresses share a mailbox, which goes by just +tags and Gmail's dots, and for which marks are unseen and how words are compared without them.
- Only tests show that several calls in a row, or those that the proof of secrecy leaves out, give nothing away. src/secrecy.tests plays a scene twice, changing one secret, and compares what outsiders are told.
- Only tests show that most valid changes are accepted, that the right words are added to a list, in order and within its limits, and that the names, counts and rows on each screen are right and complete.
- Only tests show that nobody but an admin lists or changes accounts, and that nobody joins with an address that isn't theirs.
- The scripts in test/ check that data from earlier releases still opens, and that a full exercise can be added to and closed.

## Putting it online
Stet's pages are experimental, and `stet doc KNOWN.pages` lists their known bugs.

For a hosting service, run `stet release --verify --target x86_64-linux-gnu` and then `stet deploy docker`, which adds a Dockerfile and out/backup. Ship everything in out/, and give it these settings. `stet doc DEPLOY BACKUPS` has the rest.
- HOST=0.0.0.0 serves other machines, and PORT is 8080 by default. HOSTS lists the names that people call it by, separated by commas, such as notes.example.com or a router's nas.lan or nas.fritz.box. The server refuses any other, apart from an address or a local name such as localhost.
- STET_BEHIND_PROXY=https says that a proxy in front of it handles TLS. With no proxy, as on a local network, set it to `none`. Passwords and cookies then travel unencrypted.
- DATA is the folder that it saves in, which has to be on a disk that lasts. After the first start, set DATA_THERE=1, so that it won't start empty if that disk is missing. Back it up with `out/backup --from FOLDER --to NEW_FOLDER`, and never with cp.
- ADMIN_EMAIL and ADMIN_PASSWORD add an admin. Use an address that's yours, since its mail can reset the password. If no admin can sign in, a new address adds another.
- SMTP is the mail relay's HOST:PORT, and SMTP_LOGIN is user:password@HOST if it needs a login. MAIL_FROM is the sender's address, and SITE_URL is where a mail's links lead.

You can't always go back to an earlier release. One from before parts could close won't start once a part has been closed by itself, or while a request to wait is saved. One from before words could be added won't start once a list has grown after one of its parts closed.

## The page's ready-made pieces
The page uses Stet's look, data_table, MultiSelect, dialog, toasts, avatar and icons. The five words are picked with checkboxes and not a MultiSelect, since people should read the whole list before they choose. The chart is four lists of words, so it isn't a data_table. The coach's table doesn't use data_table's checkboxes, since parts are closed one at a time or for everyone who's ready.
