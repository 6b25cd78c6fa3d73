// What a colleague sees and does. Each `id` here is that of the participant who invited them.
import calls { Edit, Seen }
import server/backend { Now, User }
import server/private_rows { Private }
import ./access
import ./exercises { check_not_closed, Details, Stage }
import ./picks
import ./state { State }

// `picks` are the colleague's own.
pub data Request {
  key id: Text,
  name: Text,
  email: Text,
  details: Details,
  stage: Stage,
  words: List<Text>,
  picks: List<Text>,
  is_declined: Bool,
}

export query mine(user: User, db: State) -> List<Request> {
  access.inviter_ids(db, user).map(id => {
    request(user, db, id) catch _ { panic("it has just been listed as theirs") }
  })
}

export query one(user: User, db: State, id: Text) -> Request { request(user, db, id) }

fn request(user: User, db: State, id: Str) -> Request {
  claim succeeds == access.is_colleague_of(db, user, id)
  claim if succeeds {
    access.are_from_exercise_of(db, id, result.details, result.words)
      and db.participants.row(id)?.email == result.email
  }

  (exercise, key) = access.exercise_as_colleague(db, user, id)
  participant = db.participants.get(id) else panic("its exercise has just been found")
  Request {
    id,
    name: db.name_at(participant.email),
    email: participant.email,
    details: exercise.details,
    stage: exercise.stage,
    words: exercise.words,
    picks: access.own_reply(db, user, key),
    is_declined: db.declines.has(key),
  }
}

// This replaces the colleague's earlier answer, if they gave one.
export mutation pick(user: User, edit db: State, id: Text, change: Edit<List<Text>>) -> List<Text> {
  claim if succeeds {
    db.email_of(user.id) is some(email)
      and access.own_reply(db, user, (id, email))
        == change.over(access.own_reply(old db, user, (id, email)))
  }

  (exercise, key) = access.exercise_as_colleague(db, user, id)
  check_not_closed(exercise)
  chosen = picks.from_list(exercise.words, change.over(access.own_reply(db, user, key)))
  db.replies.put(key, Private(user.id, chosen))
  db.declines.remove(key)
  chosen
}

// This takes back any picks, so it's refused if there are some that the colleague hasn't seen.
export mutation decline(user: User, edit db: State, now: Now, id: Text, seen: Seen<List<Text>>) {
  (exercise, key) = access.exercise_as_colleague(db, user, id)
  check_not_closed(exercise)
  seen.check_unchanged(access.own_reply(db, user, key))
  db.replies.remove(key)
  db.declines.put(key, now)
}
