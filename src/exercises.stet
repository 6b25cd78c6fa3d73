// What a coach does with an exercise, from writing it to closing it.
import calls { Edit, Seen }
import server/backend { Now, Tx, User }
import ../share/numbers { min_words }
import ../share/standing { standing_of }
import ./access
import ./list_edits { without_repeats }
import ./notices
import ./participants
import ./stages { check_not_closed, check_open }
import ./state { Exercise, State }

pub type Title = state.Title
pub type Details = state.Details
pub type Stage = state.Stage

pub data Summary {
  key id: Text,
  details: Details,
  stage: Stage,
  participant_count: Int,
  ready_count: Int,  // This leaves out those who have their chart.
  chart_count: Int,
}

pub fn Summary.new(db: State, id: Str, exercise: Exercise) -> Summary {
  everyone = db.participants_in(id).map(row => {
    standing_of(db.is_ready(row.0), db.stage_of_part(exercise, row.0) is :closed)
  })

  Summary {
    id,
    details: exercise.details,
    stage: exercise.stage,
    participant_count: everyone.size,
    ready_count: everyone.count(it => it is :ready),
    chart_count: everyone.count(it => it is :has_chart),
  }
}

pub data Outline { id: Text, details: Details, stage: Stage, words: List<Text> }

fn Outline.new(id: Str, exercise: Exercise) -> Outline {
  Outline { id, details: exercise.details, stage: exercise.stage, words: exercise.words }
}

export query mine(user: User, db: State) -> List<Summary> {
  claim if succeeds {
    every shown in result {
      access.is_coach_of(db, user, shown.id)
        and db.exercises.row(shown.id)?.details == shown.details
    }
  }

  access.coached_exercises(db, user).map(((id, exercise)) => Summary(db, id, exercise))
}

export query one(user: User, db: State, id: Text) -> Outline {
  claim succeeds == access.is_coach_of(db, user, id)
  claim if succeeds {
    db.exercises.row(id) is some(row)
      and result.details == row.details
      and result.words == row.words
  }

  Outline(id, access.coached_exercise(db, user, id))
}

// Starts a draft, and returns its id.
export mutation create(user: User, edit db: State, edit tx: Tx, title: Title) -> Text {
  access.check_may_coach(user)
  id = tx.new_id()
  db.exercises.insert(id, Exercise { coach_id: user.id, details: Details { title } })
  id
}

// Starts a draft with another exercise's list, title and message, and returns its id.
export mutation reuse(user: User, edit db: State, edit tx: Tx, id: Text) -> Text {
  original = access.coached_exercise(db, user, id)
  (new_id, details) = (tx.new_id(), Details { ..original.details, due: none })
  words = without_repeats(original.words)
  db.exercises.insert(new_id, Exercise { coach_id: user.id, details, words })
  new_id
}

export mutation update(
  user: User,
  edit db: State,
  now: Now,
  id: Text,
  change: Edit<Details>,
) -> Details {
  exercise = access.coached_exercise(db, user, id)
  check_not_closed(exercise)
  details = change.over(exercise.details)
  if details.due != exercise.details.due and details.is_overdue(now) {
    fail calls.invalid("That date has already passed.")
  }

  db.exercises.put(id, Exercise { ..exercise, details })
  details
}

export mutation delete(user: User, edit db: State, seen: Seen<Outline>) {
  id = seen.value.id
  exercise = access.coached_exercise(db, user, id)
  if exercise.stage is not :draft { fail calls.invalid("Only a draft can be deleted.") }
  seen.check_unchanged(Outline(id, exercise))
  for (participant_id, _) in db.participants_in(id) {
    invariant every key: Text {
      if db.participants.row(key) != (old db).participants.row(key) {
        db.own_picks.row(key) is none and db.invitations.count_in(:under(key)) == 0
      }
    }

    participants.take_out(edit db, participant_id)
  }

  db.exercises.remove(id)
}

export mutation open(user: User, edit db: State, edit tx: Tx, seen: Seen<Outline>) {
  id = seen.value.id
  exercise = access.coached_exercise(db, user, id)
  if exercise.stage is not :draft { fail calls.invalid("This exercise has already been opened.") }
  seen.check_unchanged(Outline(id, exercise))
  words = without_repeats(exercise.words)
  if words.size < min_words {
    fail calls.invalid("Put at least {min_words} strengths on the list first.")
  }

  everyone = db.participants_in(id)
  if everyone.is_empty() { fail calls.invalid("Add at least one participant first.") }
  db.exercises.put(id, Exercise { ..exercise, words, stage: :open })
  for (participant_id, person) in everyone {
    notices.add(edit tx, :begin, participant_id, person.email)
  }
}

// This closes the parts that are still open. `left_out` has the ids of those who the coach was told
// would get no chart, and `waiting` of those who they were told had asked to wait.
export mutation close(
  user: User,
  edit db: State,
  edit tx: Tx,
  id: Text,
  left_out: Seen<List<Text>>,
  waiting: List<Text> = [],
) {
  // Nobody loses their chart, or is closed against their wish, unless the coach was told.
  claim if succeeds {
    every key: Text {
      if db.participants.row(key)?.exercise_id == id and db.closed_parts.row(key) is none {
        (db.is_ready(key) or left_out.value.has(key))
          and (db.wait_requests.row(key) is none or waiting.has(key))
      }
    }
  }

  exercise = access.coached_exercise(db, user, id)
  check_open(exercise)
  remaining = participants.remaining_in(db, user, id)
  left_out.check_unchanged(
    remaining.filter(person => not person.is_ready).map(person => person.id),
    message: "Someone's progress has just changed, so the exercise is still open. Look again, and then close it.",
  )

  if remaining.any(person => person.status is :waiting and not waiting.has(person.id)) {
    fail calls.invalid(
      "Someone has just asked you to wait, so the exercise is still open. Look again."
    )
  }

  db.exercises.put(id, Exercise { ..exercise, stage: :closed })
  for person in remaining { notices.add(edit tx, :closed, person.id, person.email) }
}
