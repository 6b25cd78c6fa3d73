# Reviews

## 2027-01-08, of 673d802
I ran the built server with a mail relay of my own, and drove it by HTTP and in Chromium. Below, "the ticket's start" is where its cases begin: Cora coaches the list bold, calm, deft, fair, good, just, kind, neat, warm, wise, and Ann has picked and has three replies.

**What held.** The ticket's cases 2 and 4. Calls by a stranger, a colleague and the coach for what isn't theirs. A repeated call, and its key sent by another user. Adding, replying and closing at once. A kill and a restart, a second server on the same data, data behind a link, and a data file cut short, which stops it from starting. Deferred and refused mail among good mail. Odd addresses and dates, and words such as `__proto__` and `<b>`. A reflection left half written, and then signing out. With 500 participants, 50 invitations each and 100 words, each call that I timed took under 0.1 s. I saw no panic, no saved data lost, and no picks shown to the wrong person.

### Bugs, worst first
1. **An unseen mark puts a word on an open list twice, for good, and the chart is then wrong.**
   - Input: from the ticket's start, Cora adds `calm` followed by U+200D, a zero-width joiner, which text copied from a web page can have. Bo's reply has the first calm, and Di's has the second in its place. Cora closes for Ann.
   - Right: nothing is added, and calm is seen by both, since Ann and two of three colleagues picked it. NOTES.md says that a word which differs only in the "unseen marks of pasted text" is a repeat, and SPEC.md that every word lands in exactly one box.
   - Seen: the list has two words that look the same, and neither can be taken off. Ann's chart shows calm under "Seen only by you", and again under "Seen by neither".
   - Pasting it on the page with the joiner in front adds it too. So does sending `calm` with U+200C, U+FE0F or U+034F after it. Sent by itself, U+200D or U+3164 is added as a blank word, though blanks should be skipped.
2. **"Use it in a new exercise" throws away unsent strengths and addresses without asking.**
   - Input: on an open exercise's page, paste `patient, brave,` into the field for new strengths, and `gus@example.com, hal@example.com,` into the one for participants. Click "Use it in a new exercise".
   - Right: the page asks first, as it does at Home and at Sign out. NOTES.md says that it asks before anyone leaves "strengths or addresses that they haven't sent".
   - Seen: it goes straight to the new draft. The four entries are in neither exercise, and Back doesn't bring them back.
3. **Opening a draft throws away its unsaved strengths without a word.**
   - Input: in a draft with ten words and a participant, paste `patient, brave, stays calm and thinks clearly under pressure,`. The last is too long, so all three are marked "(not saved)". Click "Open the exercise", and then "Open it".
   - Right: the question mentions them, or they stay on the page. NOTES.md says that strengths which couldn't be saved stay on the coach's screen, and that the page asks before anyone leaves them.
   - Seen: the usual question is asked, and the exercise opens with ten words. The three are gone from the page, with no notice.
4. **In a draft, "Try again" does only half of a correction.**
   - Input: a draft has the saved word `pateint`. While offline, click it, type `patient` and press Enter. Go back online, and click "Try again".
   - Right: the list has patient in place of pateint, since that's the change that is being tried again.
   - Seen: it has both, and no warning. If the coach opens it like that, the misspelling stays for good.
5. **A word that starts with an accented letter goes after z.**
   - Input: from the ticket's start, add `élan`.
   - Right: it comes between deft and fair. The ticket and NOTES.md say that the list is in alphabetical order.
   - Seen: it comes last, after wise. `Ärlig` and `Éclair` likewise come after `zesty`.

### For the owner to decide
I tried each of these. All but the second and third are gaps that README.md or NOTES.md already named.
- **A participant with two spare mailboxes reads a colleague's reply.** Ann replied about herself from both, with the two halves of the list, and invited Bo. Her chart gave Bo's exact five, though his page says "Nobody else is shown your reply". Should the coach approve colleagues, or the page promise less?
- **A late word is judged by replies that couldn't have had it.** Patient was added after three replies. Ann picked it, and so did both colleagues who replied after that. Her chart has it under "Seen only by you", with no hint that it came late. That's the ticket's rule. Should the chart mark such words?
- **An admin who takes part can work out who replied.** Only three of her five colleagues had accounts at /people, so "3 or more replies" named them.
- **Any participant can watch for the third reply.** Ann's answer changed the moment that it was given, and the moment that it was taken back, so she can test one colleague at a time.
- **An admin can lock in a reply.** Once Bo was disabled he couldn't reach his reply, and it still made the chart.
- **A name can mislead in a mail.** One began "Renew your password at evil.example (ann@example.com) has asked you…". Any participant can send that to 50 addresses.
- **An exercise is stuck without its coach.** Once the coach had lost that role, neither they nor an admin could close it, so nobody in it could get a chart.
- **The server's log says who replied about whom,** by their ids.

## 2027-01-08, a second review, of 3f86ac8
The program is the same as above, so I looked where that review didn't: mostly at the page, with real keys and pastes in Chromium, and at accounts. I used scenes for what takes days. I didn't retry the five bugs above, and didn't try a release or a backup.

**What held.** Picking in any order, cancelling, and changing picks while a word is added or another device saves. Words with control characters. A reflection with odd text or over its limit, printing it in dark mode, and Back after signing out. Joining from a link with the address in capitals, an admin's invitation, and using its link twice. A session that ends, or a second account in the same browser, while someone is picking. Two admins demoting each other at once, 40 times. Pasting 500 addresses, closing on 500 at a phone's size, and a home page with 500 requests, which opened in 0.4 s. I saw no panic, no saved data lost, no wrong chart, and no picks shown to the wrong person.

### Bugs, worst first
1. **Addresses in front of a named address are dropped, with no warning.**
   - Input: as a participant, enter `bo@example.com di@example.com Cy Dee <cy@example.com>` in the field for colleagues, as happens on typing two addresses and pasting a third from a mail program. Click "Send invitations".
   - Right: all three are invited, or the entry is refused and stays on the page, as `bo@example.com cy@example.com` is. The page shouldn't accept three addresses and act on one.
   - Seen: only Cy is invited and mailed. The field empties, with no error. Unless she checks her list, she waits for three replies that can't come, and gets no chart.
   - The coach's field does the same: `gus@example.com Hal Ng <hal@example.com>` adds only Hal.
2. **Strengths entered in a draft during an outage are lost on leaving, without a question.**
   - Input: on a draft's page, go offline, paste `patient, brave, tidy,` and click Home within 30 seconds. Go back online after 40 seconds, and press Back.
   - Right: the three stay on the screen, and the page asks before leaving. NOTES.md says both, of strengths that couldn't be saved or haven't been sent.
   - Seen: they vanish as soon as they're pasted, and nothing is asked. The page says "Waiting for the server", then "The server can't be reached", and goes to Home. No notice names them, and they aren't in the draft after Back.
   - If the coach waits until they're marked "(not saved)", Home does ask. But after "Try again", while still offline, they vanish again, and Home loses them in the same way.
3. **While a draft has a refused strength, removing another one doesn't work.**
   - Input: in a draft with 99 words, paste `patient, brave, tidy,`, which is refused since "A list can have up to 100 strengths." Make room by clicking × on three saved words, and then click "Try again".
   - Right: the three go and the new ones are saved, which makes 99. Removing a word breaks no rule, and it's what the message calls for.
   - Seen: none is removed, the new ones are still refused, and nothing says that a removal failed.
   - It also happens on a list of ten, with `stays calm and thinks clearly under pressure` marked "(not saved)". Clicking × on neat tells a screen reader "Removed: neat", but neat stays, even once the long one is removed. If the coach opens it like that, neat stays for good.
4. **The coach's table can hide participants, with no way to page to them.**
   - Input: in a draft with 26 participants, set "Rows per page" to 10, and remove one of them.
   - Right: all 25 are shown, or there are still buttons for the other pages.
   - Seen: ten rows, with no count and no buttons for pages, so it looks as if 15 more were removed. A reload brings them back.

The earlier review's third bug has a twin: "Close the exercise" throws away an address that's still in the field for participants, and its question doesn't mention it.

### For the owner to decide
I tried each of these. README.md and NOTES.md name none of them.
- **On a short list, a chart can give away most of each reply.** On a list of seven, Ann invited three colleagues, and her chart had four words seen by them. The other three words can hold only three of the 15 votes, so she knows that each colleague picked all four. On a list of nine, a chart with three such words does the same. That follows from SPEC.md's rule, but rule 11 says that nobody is told how many chose a word. Should a list need more than six words, or README.md warn of this?
- **A chart with nothing seen by colleagues says that they see something.** With three replies that share no word, both of the colleagues' boxes are empty, under the heading "Your colleagues see different strengths in you". Should it say that they didn't agree on any?
- **Yesterday can be a due date.** At 09:00 UTC on 1 March, 28 February was accepted. Bo was then mailed "Please do so by 2027-02-28", while Ann's page said "Was due". The code waits until the day has ended in every time zone, but NOTES.md just says that a day which has passed is refused, and left out of mail.
- **Mail doesn't recover well from a long outage.** After 50 hours with the relay down, and a reminder on each day, Bo got the same mail three times within 15 minutes. After 80 hours and no reminder, his invitation was never sent.
- **The question on closing can't tell namesakes apart.** With two participants called Sam Lee, it says "Sam Lee will get no chart", with no address, and closing is final.
- **Five unsaved ticks are lost without a question.** Bo ticked five and clicked "Back to your home page". Nothing was asked, and his form was empty when he came back. Unsent addresses do get a question.
- **A disabled account is still mailed.** Ann invited Di after an admin had disabled her, and Di was told to sign in, which she can't.
