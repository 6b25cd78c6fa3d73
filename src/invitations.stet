// The colleagues whom a participant asks to reply. Each `id` here is a participant's.
//
// Nothing here looks at the replies, so no answer or refusal can say who has given one.
import calls
import email { Email }
import server/backend { Tx, User }
import ./access
import ./mailboxes { mailbox_of }
import ./notices
import ./stages { check_part_not_closed }
import ./state { ColleagueKey, Invitation, State }

// Withdrawn invitations count too, so this also limits how many people a participant can mail.
const max_invitations = 50

// This skips anyone who is already invited.
export mutation add(user: User, edit db: State, edit tx: Tx, id: Text, addresses: List<Email>) {
  // This holds for a call that's refused too, since everyone else's saves wait for what it writes.
  claim db.invitations.count_in(:under(id)) <= max(50, (old db).invitations.count_in(:under(id)))

  check_part_not_closed(db, access.exercise_as_participant(db, user, id), id)
  for address in addresses {
    invariant db.invitations.count_in(:under(id))
      <= max(50, (old db).invitations.count_in(:under(id)))
    invariant identical(db.participants, (old db).participants)
    invariant every key: ColleagueKey {
      (old db).invitations.has(key) or not db.invitations.has(key) or has_own_mailbox(db, key)
    }

    invite(edit db, edit tx, id, "{address}")
  }
}

fn invite(edit db: State, edit tx: Tx, id: Text, email: Text) {
  claim db.invitations.count_in(:under(id)) <= max(50, (old db).invitations.count_in(:under(id)))
  claim identical(db, State { ..old db, invitations: db.invitations })
  claim every key: ColleagueKey {
    if db.invitations.has(key) != (old db).invitations.has(key) {
      key == (id, email) and db.invitations.has(key) and has_own_mailbox(old db, key)
    }
  }

  if db.is_invited(id, email) { return }
  if not db.invitations.has((id, email)) { check_new_colleague(db, id, email) }

  // Withdrawing someone and inviting them again isn't a way to mail them more often.
  if db.invitations.get((id, email)) is some(earlier)
      and notices.is_recent(earlier.asked_at, tx.now) {
    db.invitations.put((id, email), Invitation { asked_at: earlier.asked_at })
  } else {
    ask(edit db, edit tx, id, email)
  }
}

fn check_new_colleague(db: State, id: Text, email: Text) {
  claim if succeeds { has_own_mailbox(db, (id, email)) }

  if db.invitations.count_under(id) >= max_invitations {
    fail calls.invalid(
      "You can invite up to {max_invitations} colleagues, counting any that you've withdrawn."
    )
  }

  // One person mustn't give several of the three replies that a chart needs.
  participant = db.participants.get(id) else panic("its exercise has just been found")
  mailbox = mailbox_of(email)
  if mailbox_of(participant.email) == mailbox {
    fail calls.invalid("You can't be your own colleague, so leave out {email}.")
  }

  earlier = db.invitations.keys_in(:under(id))
  if earlier.first_where(key => mailbox_of(key.1) == mailbox) is some((_, other)) {
    fail calls.invalid("{email} is the same mailbox as {other}, so use just that address.")
  }
}

spec fn has_own_mailbox(db: State, key: ColleagueKey) -> Bool {
  db.participants.row(key.0) is some(participant)
    and mailbox_of(participant.email) != mailbox_of(key.1)
    and every other: ColleagueKey {
      if other.0 == key.0 and other.1 != key.1 and db.invitations.has(other) {
        mailbox_of(other.1) != mailbox_of(key.1)
      }
    }
}

fn ask(edit db: State, edit tx: Tx, id: Text, email: Text) {
  db.invitations.put((id, email), Invitation { asked_at: tx.now })
  notices.add(edit tx, :reply, id, email)
}

// Everyone is treated alike here. Mail to those who have answered is dropped when it's due to go.
export mutation remind(user: User, edit db: State, edit tx: Tx, id: Text) {
  check_part_not_closed(db, access.exercise_as_participant(db, user, id), id)
  due = db.colleagues_of(id).filter(email => {
    db.invitations.get((id, email)) is some(invitation)
      and not notices.is_recent(invitation.asked_at, tx.now)
  })

  if due.is_empty() {
    fail calls.invalid("Your colleagues were all asked in the last day. Try again tomorrow.")
  }

  for email in due {
    invariant every key: ColleagueKey { db.invitations.has(key) == (old db).invitations.has(key) }

    ask(edit db, edit tx, id, email)
  }
}

// A reply that they've already given still counts, and they can still change it or take it back.
export mutation withdraw(user: User, edit db: State, id: Text, email: Text) {
  check_part_not_closed(db, access.exercise_as_participant(db, user, id), id)
  invitation = db.invitations.get((id, email)) else return
  db.invitations.put((id, email), Invitation { ..invitation, is_withdrawn: true })
}
