// Proves what colleagues and participants are promised. Nothing calls this code.
import calls { Edit, Seen }
import server/backend { Now, Tx, User }
import ./assessments
import ./chart_spec { has_word, is_due_chart, keeps_charts, list_of }
import ./participants { Named }
import ./privacy { agree }
import ./replies
import ./results
import ./state { Picks, State }

// ## To a colleague
// While their reply counts and that person's part is open, they can see it, change it and take it
// back. This doesn't ask whether they're still invited, so it holds whatever the participant has
// done.

// invariants.stet sees to it that every reply has an invitation, which may be withdrawn.
spec fn has_open_reply(db: State, user: User, id: Text, email: Text) -> Bool {
  db.profiles.row(user.id)?.email == email
    and db.replies.row((id, email))?.owner == user.id
    and db.invitations.row((id, email)) is not none
    and db.participants.row(id) is some(participant)
    and db.exercises.row(participant.exercise_id)?.stage == :open
    and db.closed_parts.row(id) is none
}

pub fn reply_can_be_changed(
  edit db: State,
  user: User,
  id: Text,
  email: Text,
  new_picks: Picks,
) -> ProofOnly<Bool> fails nothing {
  proved require has_open_reply(db, user, id, email)
  proved require every word in new_picks { list_of(db, id).has(word) }
  claim result

  shown = replies.one(user, db, id) catch _ { return proof_only(false) }
  change = Edit.of<List<Text>>(shown.picks, new_picks)
  _ = replies.pick(user, edit db, id, change) catch _ { return proof_only(false) }
  proof_only(
    every word: Text {
      has_word(db.replies.row((id, email)), word) == new_picks.has(word)
    }
  )
}

pub fn reply_can_be_taken_back(
  edit db: State,
  user: User,
  now: Now,
  id: Text,
  email: Text,
) -> ProofOnly<Bool> fails nothing {
  proved require has_open_reply(db, user, id, email)
  claim result

  shown = replies.one(user, db, id) catch _ { return proof_only(false) }
  replies.decline(user, edit db, now, id, Seen.of(shown.picks), is_warned: true) catch _ {
    return proof_only(false)
  }

  proof_only(db.replies.row((id, email)) is none)
}

pub fn request_stays_listed(db: State, user: User, id: Text, email: Text) -> ProofOnly<Bool>
    fails nothing {
  proved require has_open_reply(db, user, id, email)
  claim result

  listed = replies.mine(user, db) catch _ { return proof_only(false) }
  proof_only(listed.any(shown => shown.id == id))
}

// ## To a participant

// Once they have their chart, its boxes and its number of replies stay the same. rules.stet proves
// `keeps_charts` of every change, and that an address stays with its account.
pub fn chart_never_changes(before: State, after: State, user: User, id: Text) -> ProofOnly<Bool>
    fails nothing {
  proved require is_due_chart(before, user.id, id) and keeps_charts(before, after)
  proved require after.profiles.row(user.id)?.email == before.profiles.row(user.id)?.email
  claim result

  (earlier, later) = (before.replies.keys_in(:under(id)), after.replies.keys_in(:under(id)))
  proof same_members_sorted(earlier, later, (x, y) => x < y)
  proof chart_spec.same_majorities(before, after, id)
  proof chart_spec.same_boxes(before, after, id)
  first = results.one(user, before, id) catch _ { none } else return proof_only(false)
  second = results.one(user, after, id) catch _ { none } else return proof_only(false)
  proof_only(first.chart == second.chart and first.reply_count == second.reply_count)
}

// Closing other people's parts changes nothing that anyone is told about this one.
pub fn other_parts_carry_on(
  edit db: State,
  edit tx: Tx,
  coach: User,
  exercise_id: Text,
  seen: Seen<List<Named>>,
  user: User,
  id: Text,
) -> ProofOnly<Bool> fails nothing {
  proved require every person in seen.value { person.id != id }
  claim result

  before = copy db
  participants.close(coach, edit db, edit tx, exercise_id, seen) catch _ { return proof_only(true) }
  same_part = agree(before, db, it => assessments.one(user, it, id))
  same_request = agree(before, db, it => replies.one(user, it, id))
  same_chart = agree(before, db, it => results.one(user, it, id))
  proof_only(same_part and same_request and same_chart)
}
