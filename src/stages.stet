// Refuses a call that comes at the wrong stage of an exercise, or of a part.
import calls
import ./state { Exercise, State }

pub fn check_open(exercise: Exercise) {
  if exercise.stage is not :open { fail calls.invalid("This exercise isn't open.") }
}

pub fn check_not_closed(exercise: Exercise) {
  if exercise.stage is :closed {
    fail calls.invalid("This exercise has closed, so that wasn't saved.")
  }
}

pub fn check_part_not_closed(db: State, exercise: Exercise, participant_id: Str) {
  check_not_closed(exercise)
  if db.closed_parts.has(participant_id) {
    fail calls.invalid("This part of the exercise has closed, so that wasn't saved.")
  }
}
