# Reviews

## 2027-01-08, of 673d802
I ran the built server with a mail relay of my own, and drove it by HTTP and in Chromium. Below, "the ticket's start" is where its cases begin: Cora coaches the list bold, calm, deft, fair, good, just, kind, neat, warm, wise, and Ann has picked and has three replies.

**What held.** The ticket's cases 2 and 4. Calls by a stranger, a colleague and the coach for what isn't theirs. A repeated call, and its key sent by another user. Adding, replying and closing at once. A kill and a restart, a second server on the same data, data behind a link, and a data file cut short, which stops it from starting. Deferred and refused mail among good mail. Odd addresses and dates, and words such as `__proto__` and `<b>`. A reflection left half written, and then signing out. With 500 participants, 50 invitations each and 100 words, each call that I timed took under 0.1 s. I saw no panic, no saved data lost, and no picks shown to the wrong person.

### Bugs, worst first
1. **An unseen mark puts a word on an open list twice, for good, and the chart is then wrong.**
   - Input: from the ticket's start, Cora adds `calm` followed by U+200D, a zero-width joiner, which text copied from a web page can have. Bo's reply has the first calm, and Di's has the second in its place. Cora closes for Ann.
   - Right: nothing is added, and calm is seen by both, since Ann and two of three colleagues picked it. NOTES.md says that a word which differs only in the "unseen marks of pasted text" is a repeat, and SPEC.md that every word lands in exactly one box.
   - Seen: the list has two words that look the same, and neither can be taken off. Ann's chart shows calm under "Seen only by you", and again under "Seen by neither".
   - Pasting it on the page with the joiner in front adds it too. So does sending `calm` with U+200C, U+FE0F or U+034F after it. Sent by itself, U+200D or U+3164 is added as a blank word, though blanks should be skipped.
2. **"Use it in a new exercise" throws away unsent strengths and addresses without asking.**
   - Input: on an open exercise's page, paste `patient, brave,` into the field for new strengths, and `gus@example.com, hal@example.com,` into the one for participants. Click "Use it in a new exercise".
   - Right: the page asks first, as it does at Home and at Sign out. NOTES.md says that it asks before anyone leaves "strengths or addresses that they haven't sent".
   - Seen: it goes straight to the new draft. The four entries are in neither exercise, and Back doesn't bring them back.
3. **Opening a draft throws away its unsaved strengths without a word.**
   - Input: in a draft with ten words and a participant, paste `patient, brave, stays calm and thinks clearly under pressure,`. The last is too long, so all three are marked "(not saved)". Click "Open the exercise", and then "Open it".
   - Right: the question mentions them, or they stay on the page. NOTES.md says that strengths which couldn't be saved stay on the coach's screen, and that the page asks before anyone leaves them.
   - Seen: the usual question is asked, and the exercise opens with ten words. The three are gone from the page, with no notice.
4. **In a draft, "Try again" does only half of a correction.**
   - Input: a draft has the saved word `pateint`. While offline, click it, type `patient` and press Enter. Go back online, and click "Try again".
   - Right: the list has patient in place of pateint, since that's the change that is being tried again.
   - Seen: it has both, and no warning. If the coach opens it like that, the misspelling stays for good.
5. **A word that starts with an accented letter goes after z.**
   - Input: from the ticket's start, add `élan`.
   - Right: it comes between deft and fair. The ticket and NOTES.md say that the list is in alphabetical order.
   - Seen: it comes last, after wise. `Ärlig` and `Éclair` likewise come after `zesty`.

### For the owner to decide
I tried each of these. All but the second and third are gaps that README.md or NOTES.md already named.
- **A participant with two spare mailboxes reads a colleague's reply.** Ann replied about herself from both, with the two halves of the list, and invited Bo. Her chart gave Bo's exact five, though his page says "Nobody else is shown your reply". Should the coach approve colleagues, or the page promise less?
- **A late word is judged by replies that couldn't have had it.** Patient was added after three replies. Ann picked it, and so did both colleagues who replied after that. Her chart has it under "Seen only by you", with no hint that it came late. That's the ticket's rule. Should the chart mark such words?
- **An admin who takes part can work out who replied.** Only three of her five colleagues had accounts at /people, so "3 or more replies" named them.
- **Any participant can watch for the third reply.** Ann's answer changed the moment that it was given, and the moment that it was taken back, so she can test one colleague at a time.
- **An admin can lock in a reply.** Once Bo was disabled he couldn't reach his reply, and it still made the chart.
- **A name can mislead in a mail.** One began "Renew your password at evil.example (ann@example.com) has asked you…". Any participant can send that to 50 addresses.
- **An exercise is stuck without its coach.** Once the coach had lost that role, neither they nor an admin could close it, so nobody in it could get a chart.
- **The server's log says who replied about whom,** by their ids.
