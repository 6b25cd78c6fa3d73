# How Others See Me

A coach writes a list of working strengths. Each participant picks five that describe them, and invites colleagues to pick five too. When the coach closes the exercise, each participant gets a private chart of what's seen by both, only by them, only by their colleagues, and by neither.

NOTES.md has the rules, and the questions that the brief leaves open.

## Starting it
You need Stet, and Node 22.15 or later.

    ADMIN_EMAIL=you@example.com ADMIN_PASSWORD=… stet run --watch

Open http://127.0.0.1:8081 and sign in. An admin can run exercises, and makes other people coaches at /people. Admins can also demote or disable each other. Participants and colleagues are mailed a link, and create their own accounts. With no mail settings, each mail is printed instead.

Before landing a change, run `stet prove --thorough` and `stet test --thorough --scripts`, and `stet accept` if a saved type has changed.

## What's proved
- **The sorting** (src/chart.stet). Given a list, someone's picks and their replies, no word is lost, repeated or made up, and each is in the box that the brief gives it. Colleagues see a word just when at least half of the replies have it, which is never only one reply. It gives a chart just when there are three replies or more.
- **Who gets a chart** (src/access.stet). The function that makes a chart from saved picks gives one only to its participant, after closing, and when at least three replies are saved. The only other way for a query or a mutation to read saved picks or a reflection gives them only to their author.
- **What can be saved,** by any mutation (src/rules.stet):
  - Only its coach changes an exercise, or who takes part in it. An opened list never changes, and closing is final.
  - Only a participant makes their own picks, invites their colleagues and writes their reflection. They can't invite their own address.
  - Only an invited colleague makes or takes back their reply.
  - Picks and invitations change only while the exercise is open, and every pick is on its list.
- **The check on picks** (src/picks.stet) accepts any five different words from the list, and nothing else.

## What's only tested
- That a chart is made from the right participant's picks and replies, and that everyone who is due one gets it.
- That no answer or refusal hints at someone's picks, or names who has replied. src/secrecy.tests plays each scene with two different secrets and compares the answers. `stet test` names a few mutations that it can't try there.
- That strangers can't see an exercise, its progress or its invitations.
- That an account's address never changes, and that only an admin sets someone else's name. The server also checks these two on every change.
- The whole page, the tidying of a list, the mail and accounts, as well as races, lost replies and restarts.

Picks are private from other users, but not from whoever can read the server's disk.

## Finding your way
The server is in src/. Start with state.stet for the data, rules.stet for how it may change, and access.stet for who may see it. The page is in site/, and starts in site/src/app.stet.

The page uses Stet's look, data_table, MultiSelect, dialog, toasts, avatar and icons. The five words are picked with checkboxes and not a MultiSelect, since people should read the whole list before they choose. The chart is four lists of words, so it isn't a data_table.

## Putting it online
Stet's pages are experimental, and `stet doc KNOWN.pages` lists their known bugs.

For a hosting service, run `stet release --verify --target x86_64-linux-gnu` and then `stet deploy docker`, which adds a Dockerfile and out/backup. Ship everything in out/, and give it these settings. `stet doc DEPLOY BACKUPS` has the rest.
- HOST=0.0.0.0 serves other machines, and PORT is 8080 by default. HOSTS lists the names that people call it by, separated by commas, such as notes.example.com or a router's nas.lan or nas.fritz.box. The server refuses any other, apart from an address or a local name such as localhost.
- STET_BEHIND_PROXY=https says that a proxy in front of it handles TLS. With no proxy, as on a local network, set it to `none`. Passwords and cookies then travel unencrypted.
- DATA is the folder that it saves in, which has to be on a disk that lasts. After the first start, set DATA_THERE=1, so that it won't start empty if that disk is missing. Back it up with `out/backup --from FOLDER --to NEW_FOLDER`, and never with cp.
- ADMIN_EMAIL and ADMIN_PASSWORD add an admin. Use an address that's yours, since its mail can reset the password. If no admin can sign in, a new address adds another.
- SMTP is the mail relay's HOST:PORT, and SMTP_LOGIN is user:password@HOST if it needs a login. MAIL_FROM is the sender's address, and SITE_URL is where a mail's links lead.
