// A participant's own part in an exercise. Each `id` here is a participant's.
import calls { Edit }
import server/backend { Now, User }
import server/private_rows { Private }
import ./access
import ./exercises { Details, Stage }
import ./picks
import ./stages { check_part_not_closed }
import ./state { State }

pub data Assessment {
  key id: Text,
  details: Details,
  coach: Text,
  stage: Stage,  // This is their part's, which can close before the exercise does.
  words: List<Text>,
  picks: List<Text>,
  invited: List<Text>,
  has_enough_replies: Bool,  // The number would tell them who has replied.
  is_ready: Bool,
  has_begun: Bool,
  is_waiting: Bool,  // They've asked their coach to wait.
}

export query mine(user: User, db: State) -> List<Assessment> {
  access.own_participant_ids(db, user).map(id => {
    assessment(user, db, id) catch _ { panic("it has just been listed as theirs") }
  })
}

export query one(user: User, db: State, id: Text) -> Assessment { assessment(user, db, id) }

fn assessment(user: User, db: State, id: Str) -> Assessment {
  claim succeeds == access.is_taking_part(db, user, id)
  claim if succeeds {
    access.are_from_exercise_of(db, id, result.details, result.words)
      and every email in result.invited { db.invitations.row((id, email))?.is_withdrawn == false }
  }

  exercise = access.exercise_as_participant(db, user, id)
  Assessment {
    id,
    details: exercise.details,
    coach: db.name_of(exercise.coach_id),
    stage: db.stage_of_part(exercise, id),
    words: exercise.words,
    picks: access.own_picks(db, user, id),
    invited: db.colleagues_of(id),
    has_enough_replies: db.has_enough_replies(id),
    is_ready: db.is_ready(id),
    has_begun: db.has_begun(id),
    is_waiting: db.is_waiting(exercise, id),
  }
}

export mutation pick(user: User, edit db: State, id: Text, change: Edit<List<Text>>) -> List<Text> {
  claim if succeeds {
    access.own_picks(db, user, id) == change.over(access.own_picks(old db, user, id))
  }

  exercise = access.exercise_as_participant(db, user, id)
  check_part_not_closed(db, exercise, id)
  chosen = picks.from_list(exercise.words, change.over(access.own_picks(db, user, id)))
  db.own_picks.put(id, Private(user.id, chosen))
  chosen
}

// Asks the coach to wait, or takes that back.
export mutation set_waiting(user: User, edit db: State, now: Now, id: Text, is_waiting: Bool) {
  check_part_not_closed(db, access.exercise_as_participant(db, user, id), id)
  if not db.has_begun(id) {
    fail calls.invalid("Pick your five or invite a colleague before you ask your coach to wait.")
  }

  if is_waiting { db.wait_requests.put(id, now) } else { db.wait_requests.remove(id) }
}
