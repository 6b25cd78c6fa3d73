// What a colleague sees and does. Each `id` here is that of the participant who invited them.
import calls { Edit, Seen }
import server/backend { Now, User }
import server/private_rows { Private }
import ./access
import ./exercises { Details, Stage }
import ./picks
import ./stages { check_part_not_closed }
import ./state { State }

// `picks` are the colleague's own.
pub data Request {
  key id: Text,
  name: Text,
  email: Text,
  details: Details,
  stage: Stage,  // This is the part's, which can close before the exercise does.
  words: List<Text>,
  picks: List<Text>,
  is_declined: Bool,
  is_withdrawn: Bool,  // Declining would shut them out.
}

// This leaves out the requests that the user has been shut out of.
export query mine(user: User, db: State) -> List<Request> {
  claim every id: Text {
    succeeds and result.any(shown => shown.id == id) == access.is_colleague_of(db, user, id)
  }

  found = access.inviter_ids(db, user).map(id => some(request(user, db, id)) catch _ { none })
  found.filter_map(it => it)
}

export query one(user: User, db: State, id: Text) -> Request { request(user, db, id) }

fn request(user: User, db: State, id: Str) -> Request {
  claim succeeds == access.is_colleague_of(db, user, id)
  claim if succeeds {
    result.id == id
      and access.are_from_exercise_of(db, id, result.details, result.words)
      and db.participants.row(id)?.email == result.email
  }

  (exercise, key) = access.exercise_as_colleague(db, user, id)
  participant = db.participants.get(id) else panic("its exercise has just been found")
  Request {
    id,
    name: db.name_at(participant.email),
    email: participant.email,
    details: exercise.details,
    stage: db.stage_of_part(exercise, id),
    words: exercise.words,
    picks: access.own_reply(db, user, key),
    is_declined: db.declines.has(key),
    is_withdrawn: not db.is_invited(id, key.1),
  }
}

// This replaces the colleague's earlier answer, if they gave one.
export mutation pick(user: User, edit db: State, id: Text, change: Edit<List<Text>>) -> List<Text> {
  claim if succeeds {
    db.email_of(user.id) is some(email)
      and access.own_reply(db, user, (id, email))
        == change.over(access.own_reply(old db, user, (id, email)))
  }

  (exercise, key) = access.exercise_as_colleague(db, user, id)
  check_part_not_closed(db, exercise, id)
  chosen = picks.from_list(exercise.words, change.over(access.own_reply(db, user, key)))
  db.replies.put(key, Private(user.id, chosen))
  db.declines.remove(key)
  chosen
}

// This takes back any picks, so it's refused if there are some that the colleague hasn't seen.
// `is_warned` says that they've been told that it will shut them out. That isn't part of `seen`, or
// a participant could hold them up by withdrawing and inviting them in turn.
export mutation decline(
  user: User,
  edit db: State,
  now: Now,
  id: Text,
  seen: Seen<List<Text>>,
  is_warned: Bool = false,
) {
  claim if succeeds and not is_warned { access.is_colleague_of(db, user, id) }

  (exercise, key) = access.exercise_as_colleague(db, user, id)
  check_part_not_closed(db, exercise, id)
  seen.check_unchanged(access.own_reply(db, user, key))
  if not is_warned and not db.is_invited(id, key.1) {
    message = "Your invitation has been withdrawn, so you couldn't reply again."
    fail calls.invalid(message).with_code("withdrawn")
  }

  db.replies.remove(key)
  db.declines.put(key, now)
}
