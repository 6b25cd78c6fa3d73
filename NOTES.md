# Notes

## Open questions
None.

## Who may see and do what
One person can be several of these, even in the same exercise.

| Who | May do | May see |
|-|-|-|
| A visitor | Join, with an address that they show is theirs, and sign in | Nothing |
| A coach | Write an exercise and its list, add participants, open it, add to its list, send reminders, and close it or anyone's part in it | Their own exercises, how far each participant has got, and who has asked them to wait |
| A participant | Pick five for themselves, invite and remind colleagues, ask their coach to wait, and keep a reflection | Their own picks, whom they invited, whether three have replied, whether they've asked to wait, and their own chart and reflection |
| A colleague | Pick five for someone who invited them, and change them or decline | The list, their own picks, and whether that part has closed |
| An admin | What a coach does. They also give roles, and invite and disable accounts | Everyone's name, address and role, and no more of an exercise than anyone else |

## Rules that always hold
A *part* is one participant's picks, invitations and replies in one exercise. It closes when the coach closes it, or the whole exercise. Someone is *ready* once they've picked and have three replies.

1. Everyone picks exactly five different words, all from the exercise's list.
2. Nobody sees my picks but me, whether I made them for myself or for a colleague. Nobody else can make or change them.
3. Only a colleague whom I invited can reply about me, each counts once, and I can't be my own colleague. Addresses that differ only by a +tag, or by dots at Gmail, are one person for this.
4. Only I can read my chart and my reflection. My coach isn't shown them.
5. No chart appears before the coach closes that part, with fewer than three colleagues' replies, or for someone with no picks of their own.
6. A word counts as seen by colleagues only when at least half of those who replied chose it: 2 of 3, 2 of 4, 3 of 5. How many were invited makes no difference.
7. Every word that was on the list when my part closed lands in exactly one box, and no other word does.
8. Only a coach can start an exercise, and only that coach can change it, add to its list, say who takes part, open it, or close it or a part of it.
9. A list has no word twice. Once the exercise is open, it has at least six, and no word leaves it or changes its spelling. Once the exercise has closed, it doesn't change at all.
10. Closing a part or an exercise is final, and none of its picks changes afterward. So once I have my chart, its boxes and its number of replies never change, whatever anyone does. Otherwise, comparing two charts would give away a late reply.
11. Nobody is told which colleagues have replied or declined, or how many chose a word.
12. A participant who has picked or invited someone is never removed, so nothing of theirs is left behind.
13. An address belongs to one account, and an account's address never changes. Every rule about who someone is rests on that.
14. Unless I have my chart, nothing tells me more about my replies than whether there are three, even if I'm also the coach.
15. While my reply counts and that person's part is open, I can change it or take it back, whatever the participant does, so long as my account is enabled.
16. An admin may disable any account but their own, even their own colleague's, and its reply still counts.
17. Closing someone else's part changes nothing in mine, and gives me no chart.
18. Closing some parts closes exactly the people named, or nobody. A reply that arrives meanwhile is either counted or refused.
19. Only I can ask my coach to wait, or take that back, and only the two of us see it. While I'm asking, my part only closes if my coach was told so first.
20. A colleague isn't told whether there was a chart.
21. Adding a strength never changes or discards anyone's saved five.
22. No list gains a word that differs from one of its words only by unseen marks, or a word with nothing else. An opened list that already has one stays as it is, and can still be added to.
23. No strength or address that I enter, and no removal that I ask for, is dropped without my being told. A blank or a repeat is just skipped.

## Other rules
- A participant chooses their own colleagues, and the coach doesn't approve them.
- Each box of a chart keeps the list's order.
- A participant gets the number of their replies with their chart. A coach sees everyone else's number, but only "Enough" or "Not enough" in their own row, even after closing, and the total leaves that row out. A row is the coach's own if its address is theirs by rule 3.
- A list has 6 to 100 words when it opens, of up to 40 characters each. It's kept in alphabetical order, and a word that differs only in case, or in the spaces and unseen marks of pasted text, is a repeat. Unseen marks are the control characters other than spaces and line breaks, Unicode's format characters, and all that it calls default-ignorable.
- A new word is saved without its unseen marks, apart from joiners inside it and marks that shape a character, as emoji have. A list from an earlier release loses any unseen repeat or blank when its draft opens, and a copy of it doesn't get them.
- A coach can add words to an open list, within the same limits, even if every part has closed. Blanks and repeats are skipped, and if any word is refused, none is added. No mail is sent, and someone who is picking keeps their ticks.
- The page asks before adding to an open list. The question names just the words that are new, as they'll be spelled, and says that they can't be taken off and that those who have picked didn't see them. If none is new, the page says so and doesn't ask. An edit from a draft's screen that arrives after opening is refused, since nobody was asked.
- In a draft, each edit shows at once. A removal takes effect whatever else is unsaved, even as half of a correction whose new word is refused. If a removal can't be saved, the page names the word. "Try again", or the next edit, carries out all that's left.
- Strengths that couldn't be saved stay on the coach's screen with the reason, and aren't part of the list. In a draft, each is marked.
- Before a link, signing out, or opening, closing, deleting or reusing an exercise discards strengths, removals or addresses that aren't saved, the page names them, up to ten of each and then a count. Cancelling keeps them. If they're lost to a change elsewhere, as when the coach closes a participant's part, a notice names them until it's dismissed. A reload gets the browser's own question.
- An address may have a name in front, as a mail program copies it. If that name has an @ in it, and isn't just the same address, with or without quotes, it's a bad address: the entry stays with the reason, and nobody is added.
- Only its coach sees a draft, and only a draft can be deleted. An exercise needs a participant to open, and can have 500.
- Participants can be added until the exercise closes, even if every part has. Until then, one who hasn't begun can be removed, but their part can't be closed by itself. Adding someone again changes nothing, even if their part has closed.
- A due date closes nothing, and an open request, or a mail that gives the date, says that it may close sooner. It can't be set to a day that has passed, and mail leaves it out once it has.
- In an open exercise, the coach can close for one participant, or for everyone who's ready and hasn't asked to wait. The question names them, and says who'll get no chart and who has asked to wait. Closing is refused if one of them has since been closed, become ready or unready, or asked to wait. A change in anyone else doesn't matter.
- Closing the exercise closes the parts that are still open, and its question speaks only of those. It's refused if those who would get no chart aren't the ones that the coach was warned about, or if someone has newly asked to wait.
- A participant who has begun can ask to wait while their part is open, whether or not they're ready. It sends no mail, and is no longer shown once their part closes. Taking it back while the coach's question is open doesn't stop the closing.
- A table of people shows its count and its buttons for pages whenever it has more than 25 rows, or more than one page.
- The coach's totals and tile count those who have a chart apart from those who are ready and still open. Someone who is ready and has asked to wait counts as ready.
- In a closed part, nobody can pick, invite, withdraw, remind, reply or decline. Its colleagues can read their own five, and its participant can still reply about others.
- People can change their picks until that part closes. A colleague who declines takes back their reply, and gets an empty form, with which they can still reply later.
- A participant can invite 50 addresses, counting withdrawn ones.
- Withdrawing an invitation shuts out a colleague who has no saved reply. One who has keeps the request on their home page, and can read their five even after closing. Their reply still counts, so that nobody can drop a view that they fear. Neither is reminded, and it looks the same to the participant either way.
- A withdrawn colleague who takes back their reply is shut out until they're invited again. The page warns them first, and asks again if they were withdrawn while it was asking. Taking it back is declining, so a new invitation puts the request on their home page, but sends no mail.
- A participant is mailed when they can begin and once when their part closes, and a colleague when they're invited. If a colleague is withdrawn before that mail has gone, it's only sent if they're invited again. No mail has anyone's picks.
- In every mail, a name or a title is on one line. Each run of spaces, line breaks and control characters becomes one space, or nothing at either end. That includes the controls that set the direction of text. A name that has "://" or "www." in it, in any case, gives way to its owner's address, and so does one with nothing left. Saved names and titles stay as they are.
- A participant can ask each colleague once a day, and the mail goes only to those who haven't answered. Once a day, a coach can remind those who aren't ready and whose parts are open. A mail that's held up is dropped if what it asks for has been done, or its part has closed.
- A coach sees a participant's name only once they've begun, and a participant sees only their colleagues' addresses, so that nobody can look up whose an address is.
- A coach who loses that role can't manage their exercises until they get it back. Nobody else can close them, not even an admin, and they can't be handed over.
