// Who takes part in an exercise, and what its coach may know of how they're getting on.
import calls { Seen }
import email { Email }
import fields
import server/backend { Tx, User }
import ./access
import ./notices
import ./stages { check_not_closed, check_open }
import ./state { Exercise, Participant, State }

const max_participants = 500

// Where someone's part stands. One that's waiting is open, and they've asked the coach to wait.
pub type Status = open | waiting | closed

pub data Progress {
  key id: Text,
  name: Text,
  email: Text,
  has_begun: Bool,
  has_picked: Bool,
  invited_count: Int,
  reply_count: Size?,  // It's none in the coach's own row.
  has_enough_replies: Bool,
  is_ready: Bool,  // They have all that a chart needs, and so a chart once their part has closed.
  status: Status,
}

pub Progress is fields.Fields

export query list(user: User, db: State, id: Text) -> List<Progress> {
  claim succeeds == access.is_coach_of(db, user, id)
  claim if succeeds {
    every shown in result {
      db.participants.row(shown.id) == Participant { exercise_id: id, email: shown.email }
    }
  }

  _ = access.coached_exercise(db, user, id)
  progress_in(db, user, id)
}

pub fn progress_in(db: State, coach: User, exercise_id: Str) -> List<Progress> {
  exercise = db.exercises.get(exercise_id) else return []
  db.participants_in(exercise_id)
    .map(((id, participant)) => progress_of(db, coach, exercise, id, participant))
}

// Leaves out those whose parts have closed.
pub fn remaining_in(db: State, coach: User, exercise_id: Str) -> List<Progress> {
  claim every id: Text {
    if db.participants.row(id)?.exercise_id == exercise_id
        and db.exercises.row(exercise_id)?.stage == :open
        and db.closed_parts.row(id) is none {
      any person in result {
        person.id == id
          and person.is_ready == db.is_ready(id)
          and (person.status is :waiting) == db.wait_requests.has(id)
      }
    }
  }

  progress_in(db, coach, exercise_id).filter(person => person.status is not :closed)
}

fn progress_of(
  db: State,
  coach: User,
  exercise: Exercise,
  id: Str,
  participant: Participant,
) -> Progress {
  (email, has_begun) = (participant.email, db.has_begun(id))
  Progress {
    id,
    // Just adding an address doesn't tell a coach whose account it is.
    name: if has_begun { db.name_at(email) } else { email },
    email,
    has_begun,
    has_picked: db.own_picks.has(id),
    invited_count: db.colleagues_of(id).size,
    reply_count: access.reply_count_for_coach(db, coach, id),
    has_enough_replies: db.has_enough_replies(id),
    is_ready: db.is_ready(id),
    status: status_of(db, exercise, id),
  }
}

fn status_of(db: State, exercise: Exercise, id: Str) -> Status {
  if db.stage_of_part(exercise, id) is :closed { return :closed }
  if db.is_waiting(exercise, id) { :waiting } else { :open }
}

// This skips anyone who is already taking part.
export mutation add(user: User, edit db: State, edit tx: Tx, id: Text, addresses: List<Email>) {
  // This holds for a call that's refused too, since everyone else's saves wait for what it writes.
  claim db.participants.size() <= (old db).participants.size() + 500

  exercise = access.coached_exercise(db, user, id)
  check_not_closed(exercise)
  var taking_part = Set.of(db.participants_in(id).map(row => row.1.email))
  for address in addresses {
    invariant db.participants.size() <= (old db).participants.size() + min(500, taking_part.size)
    invariant every key: Text {
      if (old db).participants.has(key) { db.participants.has(key) }
    }

    participant = Participant { exercise_id: id, email: "{address}" }
    if not taking_part.add(participant.email) { continue }
    if taking_part.size > max_participants {
      fail calls.invalid("An exercise can have up to {max_participants} participants.")
    }

    participant_id = tx.new_id()
    db.participants.insert(participant_id, participant)
    if exercise.stage is :open {
      notices.add(edit tx, :begin, participant_id, participant.email)
    }
  }
}

export mutation remove(user: User, edit db: State, id: Text) {
  check_not_closed(access.exercise_of_coached_participant(db, user, id))
  take_out(edit db, id)
}

pub fn take_out(edit db: State, id: Str) {
  if db.has_begun(id) {
    fail calls.invalid("They've already begun, so they can't be removed.")
  }

  db.participants.remove(id)
}

// What the coach's question said of someone whose part would close.
pub data Named { id: Text, is_ready: Bool, is_waiting: Bool }

// This closes the part of everyone who is named, or else nobody's. `id` is the exercise's.
export mutation close(user: User, edit db: State, edit tx: Tx, id: Text, seen: Seen<List<Named>>) {
  claim succeeds
    == (access.is_coach_of(old db, user, id)
      and every person in seen.value { can_close(old db, id, person) })
  claim if fails { identical(db, old db) }
  claim identical(db, State { ..old db, closed_parts: db.closed_parts })
  claim if succeeds {
    every key: Text {
      db.closed_parts.has(key)
        == ((old db).closed_parts.has(key) or seen.value.any(person => person.id == key))
    }
  }

  check_named(db, user, id, seen)
  for person in seen.value { close_part(edit db, edit tx, person.id) }
}

fn close_part(edit db: State, edit tx: Tx, id: Text) {
  if db.closed_parts.has(id) { return }  // They were named twice.
  participant = db.participants.get(id) else panic("they've just been found")
  db.closed_parts.insert(id, tx.now)
  notices.add(edit tx, :closed, id, participant.email)
}

// This has all of the refusals, so that they come before any edit.
pub fn check_named(db: State, user: User, id: Text, seen: Seen<List<Named>>) {
  exercise = access.coached_exercise(db, user, id)
  named = seen.value

  // The rows are read with `map`, which is what privacy.stet's proof can follow.
  unchanged =
    named.map(person => if is_as_named(db, id, exercise, person) { some(person) } else { none })
  seen.check_unchanged(
    unchanged.filter_map(it => it),
    message: "Something has just changed for someone who was named, so nothing was closed. Look again.",
  )

  if not named.map(person => db.has_begun(person.id)).all(it => it) {
    fail calls.invalid("Someone who hasn't begun can only be removed.")
  }
}

// They've begun, their part of this exercise is open, and closing it would be no surprise.
spec fn can_close(db: State, exercise_id: Text, person: Named) -> Bool {
  has_picked = db.own_picks.row(person.id) is not none
  db.participants.row(person.id)?.exercise_id == exercise_id
    and db.exercises.row(exercise_id)?.stage == :open
    and db.closed_parts.row(person.id) is none
    and (has_picked or db.invitations.count_in(:under(person.id)) > 0)
    and person.is_ready == (has_picked and db.replies.count_in(:under(person.id)) >= 3)
    and (person.is_waiting or db.wait_requests.row(person.id) is none)
}

// Taking back a request to wait is no surprise, since the coach has agreed to close anyway.
fn is_as_named(db: State, exercise_id: Str, exercise: Exercise, person: Named) -> Bool {
  db.participants.get(person.id)?.exercise_id == exercise_id
    and db.stage_of_part(exercise, person.id) is :open
    and db.is_ready(person.id) == person.is_ready
    and (person.is_waiting or not db.is_waiting(exercise, person.id))
}

export mutation remind(user: User, edit db: State, edit tx: Tx, id: Text) {
  exercise = access.coached_exercise(db, user, id)
  check_open(exercise)
  if exercise.reminded_at is some(last) and notices.is_recent(last, tx.now) {
    fail calls.invalid("You've sent a reminder in the last day. Try again tomorrow.")
  }

  behind = remaining_in(db, user, id).filter(person => not person.is_ready)
  if behind.is_empty() {
    fail calls.invalid("Everyone whose part is open is ready, so there's nobody to remind.")
  }

  for person in behind { notices.add(edit tx, :catch_up, person.id, person.email) }
  db.exercises.put(id, Exercise { ..exercise, reminded_at: tx.now })
}
