# Notes

## Open questions
None.

## Rules that always hold
A *part* is one participant's picks, invitations and replies in one exercise. It closes when the coach closes it, or the whole exercise. Someone has *begun* once they've picked or invited a colleague, and is *ready* once they've picked and have three replies. One person can be a coach, a participant and a colleague, even in the same exercise.

1. **Accounts.** A visitor sees nothing, and joins only with an address that they show is theirs. An address belongs to one account, and an account's address never changes. Only an admin lists, invites or disables accounts, or gives roles, and they see no more of an exercise than anyone else.
2. **Coaches.** Only a coach or an admin starts an exercise. Only its own coach sees its draft and everyone's progress, changes it or its list, says who takes part, opens it, or closes it or a part of it. A participant who has begun is never removed.
3. **Lists.** No list gains a blank, or a word that differs from one of its words only in case, spacing or unseen marks. An opened list has at least six words and only grows, which never changes or discards anyone's saved five. A closed exercise's list doesn't change at all.
4. **Picks.** Everyone picks exactly five different words from the list. Nobody else sees, makes or changes my picks, whether they're for myself or for a colleague.
5. **Colleagues.** Only a colleague whom I invited can reply about me, each counts once, and I can't be my own colleague. Addresses that differ only by a +tag, or by dots at Gmail, are one person for this.
6. **Replies.** While my reply counts and that part is open, I can change it or take it back, whatever the participant does, so long as my account is enabled.
7. **Charts.** I get a chart just if I was ready when my part closed, and only I can read it and my reflection. Every word that was on the list then lands in exactly one box, and no other word does. Colleagues see a word when at least half of those who replied chose it: 2 of 3, 2 of 4, 3 of 5.
8. **Closing.** Closing is final, and no pick in a closed part changes, so neither do a chart's boxes or its number of replies. Otherwise, comparing two charts would give away a late reply. Closing some parts closes exactly the people named, or nobody, and changes nothing in any other part. A reply that arrives meanwhile is either counted or refused.
9. **Waiting.** Only I can ask my coach to wait, or take that back, and only the two of us see it. While I'm asking, my part only closes if my coach was told so first.
10. **Secrets.** Nobody is told which colleagues have replied or declined, or how many chose a word. Until I have my chart, I'm only told whether I have three replies, even if I'm also the coach. A colleague isn't told whether there was a chart.
11. **Unsaved entries.** No strength or address that I enter, and no removal that I ask for, is dropped without my being told. A blank or a repeat is just skipped.

## Other rules

### Exercises
- An exercise needs a participant to open, and can have 500. Only a draft can be deleted. Using an exercise in a new one copies just its title, message and list.
- Until the exercise closes, the coach can add participants and words, even if every part has closed, and remove anyone who hasn't begun. Adding someone again changes nothing.
- A due date counts as past once that day has ended in every time zone, which is at 12:00 UTC on the next day. It can't then be newly set, and mail leaves it out. The page says "Was due" as soon as the day has ended for its reader.
- A due date closes nothing. An open request, and a mail that gives the date, say that it may close sooner.

### Lists
- A list has up to 100 words, of up to 40 characters each, in alphabetical order. If any word of an addition is refused, none is added.
- Unseen marks are the control characters other than spaces and line breaks, Unicode's format characters, and all that it calls default-ignorable. A new word is saved without them, apart from joiners inside it and marks that shape a character, as emoji have. A list from an earlier release loses any unseen repeat or blank when it's opened or copied.
- In a draft, each edit shows at once. A removal takes effect whatever else is unsaved, even as half of a correction whose new word is refused. An edit from a draft's screen that arrives after opening is refused.
- Before adding to an open list, the page names just the new words, as they'll be spelled, and says that they can't be taken off and that those who have picked didn't see them. If none is new, it says so and doesn't ask.

### Unsaved entries
- A strength or an address that couldn't be saved stays on the screen with the reason. A draft marks each such strength and names each removal that failed, and "Try again", or the next edit, carries out all that's left.
- Before a link, signing out, or opening, closing, deleting or reusing an exercise discards unsaved entries, the page names up to ten of each kind and counts the rest. Cancelling keeps them. If they're lost to a change elsewhere, a notice names them until it's dismissed. A reload gets the browser's own question.

### Colleagues
- A participant's 50 invitations include those that were withdrawn.
- A colleague who declines takes back their reply, and gets an empty form, with which they can still reply.
- Withdrawing an invitation shuts out a colleague who has no saved reply, and looks the same to the participant either way. A saved reply still counts, so that nobody can drop a view that they fear, and its author can read it even after closing.
- A withdrawn colleague who takes back their reply is shut out until they're invited again, which sends no mail. The page warns them first, and asks again if they were withdrawn while it was asking.
- A coach sees a participant's name only once they've begun, and a participant sees only their colleagues' addresses, so that nobody can look up whose an address is.

### Closing
- "Everyone who's ready" leaves out those who have asked to wait, and closing the exercise takes every part that's still open. Each question says who'll get no chart and who has asked to wait, and a question about parts names everyone in it. Closing is refused if that has changed for someone whom it would close, or if a named part has already closed. A request to wait that's taken back doesn't stop it.
- A participant who has begun can ask to wait whether or not they're ready. It sends no mail, and is no longer shown once their part closes.
- In a closed part, nobody can pick, invite, withdraw, remind, reply or decline. Its colleagues can read their own five, and its participant can still reply about others.

### The coach's table
- The totals and the exercise's tile count those who have a chart apart from those who are ready and still open, whether or not they've asked to wait.
- A coach's own row, by rule 5, says "Enough" or "Not enough" in place of the number of replies, even after closing, and the total leaves it out.
- This table and the admins' show their count and their buttons for pages whenever they have more than 25 rows, or more than one page.

### Mail
- A participant is mailed when they can begin and once when their part closes, and a colleague when they're invited. No mail has anyone's picks.
- A participant can ask each colleague once a day, and the mail goes only to those who are still invited and haven't answered. Once a day, a coach can remind those who aren't ready and whose parts are open.
- A mail that's held up is dropped if what it asks for has been done, or its part has closed. If its colleague has been withdrawn, it's only sent if they're invited again.
- In a name or a title, each run of spaces, line breaks and control characters becomes one space, or nothing at either end. That includes the controls that set the direction of text. A name with nothing left gives way to its owner's address.
