# Notes

## Open questions
- **Should the coach see the charts?** The brief says that the participant reads theirs privately, so the coach sees only progress. A participant can print their chart and bring it along.
- **Is "at least half" of those invited, or of those who replied?** Here it's of those who replied: 2 of 3, 2 of 4, 3 of 5.
- **What if a participant never picks their own five?** They get no chart, since it would call every word overlooked. The coach is warned before closing.
- **Should the coach approve each participant's colleagues?** They don't, and a person is whoever can read mail at an address. So a participant who replies from two spare addresses of their own, and invites one real colleague, can learn some of that colleague's picks.

## Who may see and do what
One person can be several of these, even in the same exercise.

| Who | May do | May see |
|-|-|-|
| A visitor | Join, with an address that they show is theirs, and sign in | Nothing |
| A coach | Write an exercise and its list, add participants, open it, send reminders and close it | Their own exercises, and how far each participant has got |
| A participant | Pick five for themselves, invite and remind colleagues, and keep a reflection | Their own picks, whom they invited, how many replied, and their own chart and reflection |
| A colleague | Pick five for someone who invited them, or decline | The list, and their own picks |
| An admin | What a coach does. They also give roles, and invite and disable accounts | Everyone's name, address and role, and no more of an exercise than anyone else |

## Rules that always hold
1. Everyone picks exactly five different words, all from the exercise's list.
2. Nobody sees my picks but me, whether I made them for myself or for a colleague. Nobody else can make or change them.
3. Only a colleague whom I invited can reply about me, each counts once, and I can't be my own colleague.
4. Only I can read my chart and my reflection.
5. No chart appears before the coach closes the exercise, or with fewer than three colleagues' replies.
6. A word counts as seen by colleagues only when at least half of those who replied chose it.
7. Every word on the list lands in exactly one box.
8. Only a coach can start an exercise, and only that coach can change it, say who takes part, open it or close it.
9. The list doesn't change once the exercise is open.
10. Closing is final, and no pick changes afterward. Otherwise, comparing two charts would give away a late reply.

## Other rules
- A chart shows which box a word is in, and never how many chose it. Each box keeps the list's order.
