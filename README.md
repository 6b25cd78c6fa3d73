# How Others See Me

A coach writes a list of working strengths. Each participant picks five that describe them, and invites colleagues to pick five too. When the coach closes someone's part, they get a private chart of what's seen by both, only by them, only by their colleagues, and by neither. The coach can close for one person, for everyone who's ready, or the whole exercise. A participant who hopes for more replies can ask them to wait. While the exercise is open, the coach can add a forgotten strength to its list, which leaves the charts that people already have as they are.

NOTES.md has the rules, and any open question. REVIEWS.md has the bugs that reviews have found.

## Starting it
You need Stet, and Node 22.15 or later.

    ADMIN_EMAIL=you@example.com ADMIN_PASSWORD=… stet run --watch

Open http://127.0.0.1:8081 and sign in. An admin can run exercises, and makes other people coaches at /people. Admins can also demote or disable each other. Participants and colleagues are mailed a link, and create their own accounts. With no mail settings, each mail is printed instead.

Before landing a change, run `stet prove --thorough` and `stet test --thorough --scripts`, and `stet accept` if a saved type has changed. If you've changed the claims in src/main.stet or src/routes.stet, run slow/planted_leaks.sh too, which checks that they still refuse five leaks.

## If a coach leaves
Only an exercise's own coach can close it or any part of it, so have them close their exercises before they go. If they've gone, an admin can enable their account and give back their role at /people, for long enough that they can sign in and close them. If they can't be reached, another coach has to start a new exercise, in which those who are left pick and get replies again. The old one stays open, and gives no more charts.

## What the app can't promise
- **A participant with spare mailboxes can read a colleague's reply.** The app knows addresses and not people, and the coach doesn't approve colleagues. So someone who replies about themselves from two spare mailboxes, and invites one real colleague, gets a chart from that one reply. It shows which of any ten words the colleague picked, which on a list of ten is their exact five. Two friends who say what they picked would do as well as the mailboxes.
- **Who replied can sometimes be guessed.** A participant sees the moment when they reach three replies, or drop below that. So if they've invited only three, they know that all three replied, and if they know of two replies, they can ask one more colleague and see whether that one replies. A chart gives the number, so if that's everyone who was invited, they all replied. If a word that was added late is seen by colleagues, at least half of them replied or changed their reply after that. An admin can see which of their own colleagues have no account, and so haven't replied. A coach sees other people's counts change, and can pass them on. That includes their own count, if they take part under an unrelated address.
- **A colleague can guess that there was a chart.** They aren't told, but they see when a request closes, and a part that closes early was probably ready.
- **A disabled account can't change its reply,** which still counts. An admin may disable any account, so one who takes part could lock in their own colleague's reply. Refusing that would say who has replied.
- **A name or a title can still mislead in a mail.** It's kept to one line, and a name with "://" or "www." gives way to the address. But either can be any other 100 characters, such as "Renew your password at evil.example", which some mail programs show as a link. A title, which only a coach writes, can have a full link, and an address is given as it is.
- **Two words on a list can still look alike.** A word is a repeat if it differs only in case, spacing or unseen marks. Other characters that only look alike, such as a Latin and a Cyrillic a, make different words, which can split the votes. An opened list that got an unseen repeat or a blank from an earlier release keeps it.
- **A name in front of an address can't have an @ in it,** unless it's just that same address, with or without quotes. So `Bo @ work <bo@example.com>` is refused, since the app can't tell such a name from addresses with no comma between them.

## What's proved
These are about the server, and trust Stet's store and that sign-in finds the right user. The page is only tested, including what its questions and warnings say. A *part* is one participant's picks, invitations and replies, and the coach closes it alone or with its exercise. Someone has *begun* once they've picked or invited a colleague, and is *ready* once they've picked and have three replies. Where a rule speaks of one *mailbox*, telling which addresses share one is only tested, and knows just +tags and Gmail's dots.

- **The sorting** (src/chart.stet). Each word on the list is in exactly one box, the one that SPEC.md gives it, in the list's order. No other word appears. Colleagues see a word just when at least half of the replies have it, which is never only one reply.
- **Who gets which chart** (src/chart_spec.stet, src/results.stet). Only its participant gets a chart. They get it just when they've picked, their part has closed, and three or more replies are saved. Those are from different addresses, which may not be different people. It's made from their own picks, all of the replies about them, and the list as it was when their part closed.
- **A chart never changes** (src/rules.stet, src/promises.stet). Its boxes and its number of replies stay the same, even if the exercise's list grows.
- **Adding a strength** (src/word_lists.stet) never changes or discards anyone's saved five. Only its own coach can add to an open list, and a refusal adds nothing. That the right words are added is only tested.
- **Closing some parts** (src/participants.stet, src/promises.stet) closes exactly those that the coach names, or none, and changes nothing that's shown of another part. It succeeds just when each person named has begun, is still open, and is as ready or unready as the coach was told. If one has asked to wait, the coach must have been told that too. Whom "everyone who's ready" means is only tested.
- **Closing the exercise** (src/exercises.stet) is refused unless the coach's request names everyone still open who would get no chart or has asked to wait.
- **No answer gives away a secret** (src/privacy.stet). What the server tells you, even in a refusal, doesn't depend on anyone else's picks or reflection, on who has replied or declined, or on whether anyone else has picked or asked to wait. So a colleague isn't told whether there was a chart. There are three exceptions:
  - A participant and their coach may learn whether that participant has picked, has three replies, or has asked to wait.
  - A coach may learn how many replies a participant has, unless the two share a mailbox.
  - With their chart, a participant learns how many replied, and which words at least half chose.
- **Saving a secret doesn't copy it** (src/privacy.stet, src/rules.stet). Picks, replies, reflections and requests to wait aren't copied to anywhere that would show them to the wrong person.
- **Who is shown an exercise** (src/access.stet, and the queries' claims). Only its coach gets its outline and progress, while they have that role. Once it has opened, only a participant gets their own part. Only a colleague who is still invited, or has a saved reply, gets a request for a reply, and their home page gets all such requests. The details, list and addresses that they get belong to the right exercise and participant. The names and counts beside them are only tested.
- **A reply isn't locked in** (src/promises.stet). While that part is open, its author can read it, change it and take it back, so long as they can sign in. That holds even if their invitation is withdrawn. Taking it back then shuts them out, so it's refused unless the page says that they were warned.
- **What can be saved** (src/rules.stet, src/invariants.stet). The server also checks these on every change.
  - Only its coach changes an exercise or its list, says who takes part in it, or closes a part. Closing is final.
  - An opened list has at least six words, and none leaves it or changes its spelling. A closed exercise's list never changes.
  - No list has a word twice, even in another case.
  - No list gains a blank, or a word that differs from another on it only by unseen marks, and no list that's opened now has one. Telling which marks are unseen, and comparing words without them, is only tested.
  - Only a participant makes their own picks, invites their colleagues, asks to wait or takes that back, and, once their part has closed, writes their reflection.
  - Nobody invites their own mailbox, or a second address at a colleague's.
  - Only an invited colleague makes a reply, and only its author changes it or takes it back.
  - Picks, replies, invitations and requests to wait change only while that part is open, and every pick is on its list.
  - Only someone who has begun can ask to wait, or have their part closed ahead of the exercise. Such a participant is never removed, and nor is an invitation.
  - The address in someone's profile is never edited.
- **The limit on colleagues** (src/invitations.stet). Inviting never takes a participant past 50 invitations.
- **The check on picks** (src/picks.stet) accepts any five different words from the list, and nothing else. Picks that are accepted are saved as they were sent.

### Where the proof of secrecy stops
- **It looks at one answer at a time.** It wouldn't notice if withdrawing or reminding a colleague saved something that showed later who had replied. So keeping that secret from one step to the next is only tested.
- **It leaves out** the mail, deleting a draft, adding participants, inviting colleagues, the admins' list of people, and changes to accounts other than one's own name. The compiler checks that none of those can open anyone's picks or reflection. That they don't test a guess at them, or give away who has replied, how many have, or who has asked to wait, is only tested.
- **It says nothing of** how long an answer takes, a panic, or the guesses under "What the app can't promise".
- **It doesn't cover new code by itself.** The compiler keeps a new export away from picks and reflections until it's listed in src/main.stet, unless it's in assessments, replies or results.stet. There, a query that takes `db` can read them, but only answers the same user. A new mutation can't read them while it changes the store, or save one together with anything that others see. No export there can call `save_profile` or send mail. One that called `database.read` itself could still log what it read, or save it in a second step. None does.

## What's checked on every change
- No two profiles have the same address. That's proved too, but only because the one function that adds a profile tests it first.
- A new profile has its account's address, and is only removed with that account.
- Only an admin sets someone else's name.
- Every participant's exercise exists.

## What's only tested
- That nothing is given away by several calls in a row, or by the calls which the secrecy proof leaves out. src/secrecy.tests plays a scene twice, changing one secret, and has outsiders try the queries and mutations in both. The secrets are a participant's picks, a reply, who replied, how many did, a decline, a reflection, a request to wait, whether a closed part had a chart, and the votes behind one and the same chart.
- That valid changes are accepted, and that nothing is left out of the coach's table, a participant's list of colleagues or the home page's other lists.
- That only an admin can list or change accounts, and that nobody joins with an address that isn't theirs.
- The whole page, a list's order and upper limits, the mail and reminders, as well as races, lost replies and restarts. That includes mailing each participant once when their part closes, mailing nobody when a word is added, and keeping the ticks of someone who is picking then.
- That no strength, removal or address is dropped without a word. src/draft_edits.tests plays random edits and outages against a plain list, and src/discarding.tests presses each button that has text while something is unsaved. Reading an address that has a name, and reaching every row of a table, are only tested too.
- That data saved before parts could close carries on (test/old_data.mjs), as does a list that has an unseen repeat (test/doubled_words.mjs), and that a full exercise can be added to and closed (test/largest.mjs). A release from before parts could close won't start once one has been closed by itself, or while a request to wait is saved. One from before words could be added won't start once a list has grown after one of its parts closed.

Picks are private from other users, but not from whoever can read the server's disk. Its log has no picks, but does say who replied or declined, and about whom, and who asked to wait or took that back.

## Finding your way
The server is in src/. Start with state.stet for the data, rules.stet for how it may change, and access.stet for who may see it. The top of privacy.stet says all that a user may know, and promises.stet what colleagues and participants can rely on. The page is in site/, and starts in site/src/app.stet.

The page uses Stet's look, data_table, MultiSelect, dialog, toasts, avatar and icons. The five words are picked with checkboxes and not a MultiSelect, since people should read the whole list before they choose. The chart is four lists of words, so it isn't a data_table. The coach's table doesn't use data_table's checkboxes, since parts are closed one at a time or for everyone who's ready.

## Putting it online
Stet's pages are experimental, and `stet doc KNOWN.pages` lists their known bugs.

For a hosting service, run `stet release --verify --target x86_64-linux-gnu` and then `stet deploy docker`, which adds a Dockerfile and out/backup. Ship everything in out/, and give it these settings. `stet doc DEPLOY BACKUPS` has the rest.
- HOST=0.0.0.0 serves other machines, and PORT is 8080 by default. HOSTS lists the names that people call it by, separated by commas, such as notes.example.com or a router's nas.lan or nas.fritz.box. The server refuses any other, apart from an address or a local name such as localhost.
- STET_BEHIND_PROXY=https says that a proxy in front of it handles TLS. With no proxy, as on a local network, set it to `none`. Passwords and cookies then travel unencrypted.
- DATA is the folder that it saves in, which has to be on a disk that lasts. After the first start, set DATA_THERE=1, so that it won't start empty if that disk is missing. Back it up with `out/backup --from FOLDER --to NEW_FOLDER`, and never with cp.
- ADMIN_EMAIL and ADMIN_PASSWORD add an admin. Use an address that's yours, since its mail can reset the password. If no admin can sign in, a new address adds another.
- SMTP is the mail relay's HOST:PORT, and SMTP_LOGIN is user:password@HOST if it needs a login. MAIL_FROM is the sender's address, and SITE_URL is where a mail's links lead.
