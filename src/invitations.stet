// The colleagues whom a participant asks to reply. Each `id` here is a participant's.
//
// Nothing here looks at the replies, so no answer or refusal can say who has given one.
import calls
import email { Email }
import server/backend { Tx, User }
import ./access
import ./exercises { check_not_closed }
import ./notices
import ./state { Invitation, State }

// Withdrawn invitations count too, so this also limits how many people a participant can mail.
const max_invitations = 50

// This skips anyone who is already invited.
export mutation add(user: User, edit db: State, edit tx: Tx, id: Text, addresses: List<Email>) {
  check_not_closed(access.exercise_as_participant(db, user, id))
  for address in addresses { invite(edit db, edit tx, id, "{address}") }
  if db.invitations.count_under(id) > max_invitations {
    fail calls.invalid(
      "You can invite up to {max_invitations} colleagues, counting any that you've withdrawn."
    )
  }
}

fn invite(edit db: State, edit tx: Tx, id: Text, email: Text) {
  if db.participants.get(id)?.email == email {
    fail calls.invalid("You can't be your own colleague, so leave out {email}.")
  }

  if db.is_invited(id, email) { return }

  // Withdrawing someone and inviting them again isn't a way to mail them more often.
  if db.invitations.get((id, email)) is some(earlier)
      and notices.is_recent(earlier.asked_at, tx.now) {
    db.invitations.put((id, email), Invitation { asked_at: earlier.asked_at })
  } else {
    ask(edit db, edit tx, id, email)
  }
}

fn ask(edit db: State, edit tx: Tx, id: Text, email: Text) {
  db.invitations.put((id, email), Invitation { asked_at: tx.now })
  notices.add(edit tx, :reply, id, email)
}

// Everyone is treated alike here. Mail to those who have answered is dropped when it's due to go.
export mutation remind(user: User, edit db: State, edit tx: Tx, id: Text) {
  check_not_closed(access.exercise_as_participant(db, user, id))
  due = db.colleagues_of(id).filter(email => {
    db.invitations.get((id, email)) is some(invitation)
      and not notices.is_recent(invitation.asked_at, tx.now)
  })

  if due.is_empty() {
    fail calls.invalid("Your colleagues were all asked in the last day. Try again tomorrow.")
  }

  for email in due { ask(edit db, edit tx, id, email) }
}

// A reply that they've already given still counts.
export mutation withdraw(user: User, edit db: State, id: Text, email: Text) {
  check_not_closed(access.exercise_as_participant(db, user, id))
  invitation = db.invitations.get((id, email)) else return
  db.invitations.put((id, email), Invitation { ..invitation, is_withdrawn: true })
}
