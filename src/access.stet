// Who may see and do what. Queries and mutations get their rows from these functions, and don't
// test the user themselves. A stranger is told that there's no such thing, whether or not there is.
import calls
import server/backend { User }
import ./roles { Role }
import ./state { Exercise, State }

// ## Coaches

pub fn may_coach(user: User) -> Bool { user.role >= Role.coach.rank() }

pub fn check_may_coach(user: User) {
  if not may_coach(user) { fail calls.forbidden("Only a coach can run an exercise.") }
}

// Returns them with their ids, newest first.
pub fn coached_exercises(db: State, user: User) -> List<(Text, Exercise)> {
  if not may_coach(user) { return [] }
  db.exercises.all_with_key(it => it.coach, user.id).reversed().to_list()
}

pub fn coached_exercise(db: State, user: User, id: Str) -> Exercise {
  if db.exercises.get(id) is some(exercise) and exercise.coach_id == user.id {
    check_may_coach(user)
    return exercise
  }

  fail not_coached()
}

pub fn exercise_of_coached_participant(db: State, user: User, participant_id: Str) -> Exercise {
  participant = db.participants.get(participant_id) else fail not_coached()
  coached_exercise(db, user, participant.exercise_id)
}

fn not_coached() -> calls.CallError {
  calls.not_found("That has been removed, or you aren't its coach.")
}
