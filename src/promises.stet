// Proves what a colleague is promised: while their reply counts and that person's part is open,
// they can see it, change it and take it back. Nothing calls this code. It doesn't ask whether
// they're still invited, so it holds whatever the participant has done.
import calls { Edit, Seen }
import server/backend { Now, User }
import ./chart_spec { has_word, list_of }
import ./replies
import ./state { Picks, State }

// invariants.stet sees to it that every reply has an invitation, which may be withdrawn.
spec fn has_open_reply(db: State, user: User, id: Text, email: Text) -> Bool {
  db.profiles.row(user.id)?.email == email
    and db.replies.row((id, email))?.owner == user.id
    and db.invitations.row((id, email)) is not none
    and db.participants.row(id) is some(participant)
    and db.exercises.row(participant.exercise_id)?.stage == :open
    and db.closed_parts.row(id) is none
}

pub fn reply_can_be_changed(
  edit db: State,
  user: User,
  id: Text,
  email: Text,
  new_picks: Picks,
) -> ProofOnly<Bool> fails nothing {
  proved require has_open_reply(db, user, id, email)
  proved require every word in new_picks { list_of(db, id).has(word) }
  claim result

  shown = replies.one(user, db, id) catch _ { return proof_only(false) }
  change = Edit.of<List<Text>>(shown.picks, new_picks)
  _ = replies.pick(user, edit db, id, change) catch _ { return proof_only(false) }
  proof_only(
    every word: Text {
      has_word(db.replies.row((id, email)), word) == new_picks.has(word)
    }
  )
}

pub fn reply_can_be_taken_back(
  edit db: State,
  user: User,
  now: Now,
  id: Text,
  email: Text,
) -> ProofOnly<Bool> fails nothing {
  proved require has_open_reply(db, user, id, email)
  claim result

  shown = replies.one(user, db, id) catch _ { return proof_only(false) }
  replies.decline(user, edit db, now, id, Seen.of(shown.picks), is_warned: true) catch _ {
    return proof_only(false)
  }

  proof_only(db.replies.row((id, email)) is none)
}

pub fn request_stays_listed(db: State, user: User, id: Text, email: Text) -> ProofOnly<Bool>
    fails nothing {
  proved require has_open_reply(db, user, id, email)
  claim result

  listed = replies.mine(user, db) catch _ { return proof_only(false) }
  proof_only(listed.any(shown => shown.id == id))
}
