# How Others See Me

A coach writes a list of working strengths. Each participant picks five that describe them, and invites colleagues to pick five too. When the coach closes someone's part, they get a private chart of what's seen by both, only by them, only by their colleagues, and by neither. The coach can close for one person, for everyone who's ready, or the whole exercise. A participant who hopes for more replies can ask them to wait. While the exercise is open, the coach can add a forgotten strength to its list, which leaves the charts that people already have as they are.

NOTES.md has the rules, and any open question.

## Starting it
You need Stet, and Node 22.15 or later.

    ADMIN_EMAIL=you@example.com ADMIN_PASSWORD=… stet run --watch

Open http://127.0.0.1:8081 and sign in. An admin can run exercises, and makes other people coaches at /people. Admins can also demote or disable each other. Participants and colleagues are mailed a link, and create their own accounts. With no mail settings, each mail is printed instead.

Before landing a change, run `stet prove --thorough` and `stet test --thorough --scripts`, and `stet accept` if a saved type has changed. If you've changed the claims in src/main.stet or src/routes.stet, run slow/planted_leaks.sh too, which checks that they still refuse five leaks.

## If a coach leaves
Only an exercise's own coach can close it or any part of it, so have them close their exercises before they go. If they've gone, an admin can enable their account and give back their role at /people, for long enough that they can sign in and close them. If they can't be reached, another coach has to start a new exercise, in which those who are left pick and get replies again. The old one stays open, and gives no more charts.

## What the app can't promise
- **A participant with spare mailboxes can read a colleague's reply.** The app knows addresses and not people, and the coach doesn't approve colleagues. So someone who replies about themselves from two spare mailboxes, and invites one real colleague, gets a chart from that one reply. It shows which of any ten words the colleague picked, which on a list of ten is their exact five. Two friends who say what they picked would do as well as the mailboxes.
- **Who replied can sometimes be guessed.** A participant sees the moment when they reach three replies, or drop below that. So if they've invited only three, they know that all three replied, and if they know of two replies, they can ask one more colleague and see whether that one replies. A chart gives the number, so if that's everyone who was invited, they all replied. If a word that was added late is seen by colleagues, at least half of them replied or changed their reply after that. A coach sees other people's counts change, and can pass them on. That includes their own count, if they take part under an unrelated address.
- **A colleague can guess that there was a chart.** They aren't told, but they see when a request closes, and a part that closes early was probably ready.
- **A disabled account can't change its reply,** which still counts. An admin may disable any account, so one who takes part could lock in their own colleague's reply. Refusing that would say who has replied.
- **A name or a title can still mislead in a mail.** It's kept to one line, and a name with "://" or "www." gives way to the address. But either can be any other 100 characters, such as "Renew your password at evil.example", which some mail programs show as a link. A title, which only a coach writes, can have a full link, and an address is given as it is.

## What's proved
These are about the server. They trust Stet's store, and that sign-in finds the right user.

- **The sorting** (src/chart.stet). No word is lost, repeated or made up, and each is in the box that the brief gives it, in the list's order. Colleagues see a word just when at least half of the replies have it, which is never only one reply.
- **Who gets which chart** (src/chart_spec.stet, src/results.stet). Someone is sent a chart just when they're its participant, they've picked, their part or the whole exercise has closed, and at least three replies are saved. Those are from three addresses, which may not be three people. It's made from the list as it was when their part closed, their own picks and all of the replies about them, and from no others.
- **That a chart never changes** (src/rules.stet, src/promises.stet). No mutation reopens the part of someone who had picked when it closed, or changes its picks, its replies or the list that it closed with. So they're sent the same boxes and number of replies for as long as they have their account, even if the exercise's list grows.
- **What adding a strength leaves alone** (src/word_lists.stet). It's refused unless the exercise is open and its own coach sends it, and a refusal adds nothing. It never changes or discards anyone's saved five. That the right words are added, and that the page's question names them, are only tested.
- **What a closing does** (src/participants.stet, src/exercises.stet, src/promises.stet). Closing some parts closes exactly those that the call names, or none. It succeeds just when their coach sends it, and each of them has begun, is still open, is as ready or unready as the call says, and hasn't asked to wait unless it says so. It changes nothing that anyone is sent about another part, whether that's its participant's screen, its chart or a request for a reply. The exercise only closes if the call names everyone still open who would get no chart or has asked to wait. That the page's question names the same people as its call, and whom "everyone who's ready" means, are only tested.
- **That secrets are kept** (src/privacy.stet). An answer or a refusal is the same whatever anyone else has picked or reflected, and whoever has replied or declined. Only for a participant and their coach can it depend on whether they've picked, have three replies or have asked to wait. So a colleague isn't told whether there was a chart. For the coach it can also depend on how many replies, unless that's the same mailbox. For someone who is due that chart, it can depend on how many, and on which words at least half chose. Saving picks, a reply or a reflection doesn't copy them to anywhere that those answers read, and nor does asking to wait.
  - That covers every query but the admins' list of people. It covers every mutation but deleting a draft, adding participants, inviting colleagues and those for accounts. The compiler checks that none of those can open anyone's picks or reflection, and nor can the code that writes the mail, or a new export until it's listed in src/main.stet. They could still test an exact guess, or look at who has replied, how many, and who has asked to wait.
  - A new export in assessments, replies or results.stet can reach those rows, and is limited without being listed (src/main.stet, src/routes.stet). A query there that takes `db` can call a listed one, but can only answer the same user. A change to the store can't call a query that reads picks or a reflection. It can pass on what it's sent to a mutation that saves them, but then can't change a name, an exercise, a participant, an invitation, a closed part or a request to wait too. No export there can call `save_profile` or add a notice. What's left is one that calls `database.read` itself, which none does, and then logs the result or edits a table directly in a second step.
  - It says nothing of how long an answer takes, of a panic, or of the guesses above.
- **Who is shown an exercise** (src/access.stet, and the queries' claims). Its outline and progress go just to its coach, while they have that role. Once it has opened, a participant's part goes just to them, and a request for a reply just to a colleague who is still invited or has a saved reply. A colleague's home page gets all of those requests. The details, list and addresses in each answer are those of the exercise or participant that was asked for. The names and counts beside them are only tested.
- **That a reply isn't locked in** (src/promises.stet). While that person's part is open, its author can get the request, replace the reply with any five from the list, and take it back, whether or not they've been withdrawn. Taking it back only shuts them out if the call says that they were warned. That the page does warn them is only tested.
- **What can be saved,** by any mutation (src/rules.stet, src/invariants.stet). The server also checks these on every change.
  - Only its coach changes an exercise or its list, says who takes part in it, or closes a part. Closing is final.
  - No word leaves an opened list or changes its spelling. A closed exercise's list never changes, and a closed part keeps the list that it closed with.
  - No list has a word twice, even in another case, and an opened one has at least six.
  - Only a participant makes their own picks, invites their colleagues, asks to wait or takes that back, and, once their part has closed, writes their reflection. They can't add an invitation for their own mailbox, or a second one for a colleague's. Telling which addresses share a mailbox is only tested, and knows just +tags and Gmail's dots.
  - Only an invited colleague makes a reply, and only its author changes it or takes it back.
  - Picks, replies, invitations and requests to wait change only while that part is open, and every pick is on its list.
  - Only someone who has begun can ask to wait, or have their part closed ahead of the exercise.
  - A participant who has picked or invited someone is never removed, and nor is an invitation. So no picks, reply or reflection is left behind.
  - The address in someone's profile is never edited.
- **The limit on colleagues** (src/invitations.stet). Inviting never takes a participant past 50 invitations, even partway through a call that's refused.
- **The check on picks** (src/picks.stet) accepts any five different words from the list, and nothing else. Picks that are accepted are saved as they were sent.

## What's checked on every change
- No two profiles have the same address. That's proved too, but only because the one function that adds a profile tests it first.
- A new profile has its account's address, and is only removed with that account.
- Only an admin sets someone else's name.
- Every participant's exercise exists.

## What's only tested
- That the calls which the secrecy proof leaves out give nothing away. src/secrecy.tests plays a scene twice, changing one secret, and has outsiders try the queries and mutations in both. The secrets are a participant's picks, a reply, who replied, how many did, a decline, a reflection, a request to wait, whether a closed part had a chart, and the votes behind one and the same chart.
- That valid changes are accepted, and that the home page's other lists leave nothing out.
- That only an admin can list or change accounts, and that nobody joins with an address that isn't theirs.
- The whole page, a list's order and upper limits, the mail and reminders, as well as races, lost replies and restarts. That includes mailing each participant once when their part closes, mailing nobody when a word is added, and keeping the ticks of someone who is picking then.
- That data saved before parts could close carries on (test/old_data.mjs), and that a full exercise can be added to and closed (test/largest.mjs). A release from before parts could close won't start once one has been closed by itself, or while a request to wait is saved. One from before words could be added won't start once a list has grown after one of its parts closed.

Picks are private from other users, but not from whoever can read the server's disk. Its log has no picks, but does say who replied or declined, and about whom, and who asked to wait or took that back.

## Finding your way
The server is in src/. Start with state.stet for the data, rules.stet for how it may change, and access.stet for who may see it. The top of privacy.stet says all that a user may know, and promises.stet what colleagues and participants can rely on. The page is in site/, and starts in site/src/app.stet.

The page uses Stet's look, data_table, MultiSelect, dialog, toasts, avatar and icons. The five words are picked with checkboxes and not a MultiSelect, since people should read the whole list before they choose. The chart is four lists of words, so it isn't a data_table. The coach's table doesn't use data_table's checkboxes, since parts are closed one at a time or for everyone who's ready.

## Putting it online
Stet's pages are experimental, and `stet doc KNOWN.pages` lists their known bugs.

For a hosting service, run `stet release --verify --target x86_64-linux-gnu` and then `stet deploy docker`, which adds a Dockerfile and out/backup. Ship everything in out/, and give it these settings. `stet doc DEPLOY BACKUPS` has the rest.
- HOST=0.0.0.0 serves other machines, and PORT is 8080 by default. HOSTS lists the names that people call it by, separated by commas, such as notes.example.com or a router's nas.lan or nas.fritz.box. The server refuses any other, apart from an address or a local name such as localhost.
- STET_BEHIND_PROXY=https says that a proxy in front of it handles TLS. With no proxy, as on a local network, set it to `none`. Passwords and cookies then travel unencrypted.
- DATA is the folder that it saves in, which has to be on a disk that lasts. After the first start, set DATA_THERE=1, so that it won't start empty if that disk is missing. Back it up with `out/backup --from FOLDER --to NEW_FOLDER`, and never with cp.
- ADMIN_EMAIL and ADMIN_PASSWORD add an admin. Use an address that's yours, since its mail can reset the password. If no admin can sign in, a new address adds another.
- SMTP is the mail relay's HOST:PORT, and SMTP_LOGIN is user:password@HOST if it needs a login. MAIL_FROM is the sender's address, and SITE_URL is where a mail's links lead.
