// What a coach does with an exercise, from writing it to closing it.
import server/backend { Tx, User }
import ./access
import ./state { Exercise, State }

pub type Title = state.Title
pub type Details = state.Details
pub type Stage = state.Stage

pub data Summary { key id: Text, details: Details, stage: Stage }

export query mine(user: User, db: State) -> List<Summary> {
  access.coached_exercises(db, user)
    .map(((id, exercise)) => Summary { id, details: exercise.details, stage: exercise.stage })
}

// Starts a draft, and returns its id.
export mutation create(user: User, edit db: State, edit tx: Tx, title: Title) -> Text {
  access.check_may_coach(user)
  id = tx.new_id()
  db.exercises.insert(id, Exercise { coach_id: user.id, details: Details { title } })
  id
}
