// Who takes part in an exercise, and what its coach may know of how they're getting on.
import calls
import email { Email }
import fields
import server/backend { Tx, User }
import ./access
import ./exercises { check_not_closed }
import ./notices
import ./state { Exercise, Participant, State }

const max_participants = 500

pub data Progress {
  key id: Text,
  name: Text,
  email: Text,
  has_begun: Bool,
  has_picked: Bool,
  invited_count: Int,
  reply_count: Size?,  // It's none in the coach's own row.
  has_enough_replies: Bool,
  is_ready: Bool,  // They have all that a chart needs.
}

pub Progress is fields.Fields

export query list(user: User, db: State, id: Text) -> List<Progress> {
  claim succeeds == access.is_coach_of(db, user, id)
  claim if succeeds {
    every shown in result {
      db.participants.row(shown.id) == Participant { exercise_id: id, email: shown.email }
    }
  }

  _ = access.coached_exercise(db, user, id)
  progress_in(db, user, id)
}

pub fn progress_in(db: State, coach: User, exercise_id: Str) -> List<Progress> {
  db.participants_in(exercise_id)
    .map(((id, participant)) => progress_of(db, coach, id, participant))
}

fn progress_of(db: State, coach: User, id: Str, participant: Participant) -> Progress {
  (email, has_begun) = (participant.email, db.has_begun(id))
  Progress {
    id,
    // Just adding an address doesn't tell a coach whose account it is.
    name: if has_begun { db.name_at(email) } else { email },
    email,
    has_begun,
    has_picked: db.own_picks.has(id),
    invited_count: db.colleagues_of(id).size,
    reply_count: access.reply_count_for_coach(db, coach, id),
    has_enough_replies: db.has_enough_replies(id),
    is_ready: db.is_ready(id),
  }
}

// This skips anyone who is already taking part.
export mutation add(user: User, edit db: State, edit tx: Tx, id: Text, addresses: List<Email>) {
  // This holds for a call that's refused too, since everyone else's saves wait for what it writes.
  claim db.participants.size() <= (old db).participants.size() + 500

  exercise = access.coached_exercise(db, user, id)
  check_not_closed(exercise)
  var taking_part = Set.of(db.participants_in(id).map(row => row.1.email))
  for address in addresses {
    invariant db.participants.size() <= (old db).participants.size() + min(500, taking_part.size)
    invariant every key: Text {
      if (old db).participants.has(key) { db.participants.has(key) }
    }

    participant = Participant { exercise_id: id, email: "{address}" }
    if not taking_part.add(participant.email) { continue }
    if taking_part.size > max_participants {
      fail calls.invalid("An exercise can have up to {max_participants} participants.")
    }

    participant_id = tx.new_id()
    db.participants.insert(participant_id, participant)
    if exercise.stage is :open {
      notices.add(edit tx, :begin, participant_id, participant.email)
    }
  }
}

export mutation remove(user: User, edit db: State, id: Text) {
  check_not_closed(access.exercise_of_coached_participant(db, user, id))
  take_out(edit db, id)
}

pub fn take_out(edit db: State, id: Str) {
  if db.has_begun(id) {
    fail calls.invalid("They've already begun, so they can't be removed.")
  }

  db.participants.remove(id)
}

export mutation remind(user: User, edit db: State, edit tx: Tx, id: Text) {
  exercise = access.coached_exercise(db, user, id)
  if exercise.stage is not :open { fail calls.invalid("This exercise isn't open.") }
  if exercise.reminded_at is some(last) and notices.is_recent(last, tx.now) {
    fail calls.invalid("You've sent a reminder in the last day. Try again tomorrow.")
  }

  behind = progress_in(db, user, id).filter(person => not person.is_ready)
  if behind.is_empty() {
    fail calls.invalid("Everyone is ready, so there's nobody to remind.")
  }

  for person in behind { notices.add(edit tx, :catch_up, person.id, person.email) }
  db.exercises.put(id, Exercise { ..exercise, reminded_at: tx.now })
}
