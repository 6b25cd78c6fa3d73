// Writing an exercise's list of strengths. list_edits.stet works out what each edit makes of it.
import calls
import server/backend { User }
import ./access
import ./list_edits { edited, extended }
import ./stages { check_not_closed, check_open }
import ./state { Exercise, State, has_no_word_twice }

// Edits a draft's list. This takes what has changed, and not the whole list, so that an edit from a
// screen that's out of date doesn't undo another. A draft's screen saves without asking, so once
// the exercise has opened, even an addition is refused here.
export mutation change(
  user: User,
  edit db: State,
  id: Text,
  added: List<Text>,
  removed: List<Text>,
) {
  var exercise = access.coached_exercise(db, user, id)
  check_not_closed(exercise)
  if exercise.stage is :open {
    fail calls.invalid(
      "The exercise has opened, so that wasn't saved. You can add strengths from its page, but not remove or respell them."
    )
  }

  exercise.words = edited(exercise.words, added, removed)
  db.exercises.put(id, exercise)
}

// The words that `add` would put on the list, for the page's question. It has the same refusals.
export query new_words(user: User, db: State, id: Text, typed: List<Text>) -> List<Text> {
  exercise = open_exercise(db, user, id)
  extended(exercise.words, typed).filter(word => not exercise.words.has(word))
}

// Adds to an open list, for good.
export mutation add(user: User, edit db: State, id: Text, added: List<Text>) {
  claim if succeeds {
    access.is_coach_of(old db, user, id) and (old db).exercises.row(id)?.stage == :open
  } else {
    identical(db, old db)
  }

  // Nobody's five is changed or discarded.
  claim identical(db, State { ..old db, exercises: db.exercises, kept_lists: db.kept_lists })

  exercise = open_exercise(db, user, id)

  // This never happens, but a proof starts from any rows at all. Of two words with one name key,
  // `extended` would keep just one, so without this it couldn't show that an open list only grows.
  if not has_no_word_twice(exercise.words) { panic("invariants.stet refuses such a list") }
  words = extended(exercise.words, added)
  if words.size > exercise.words.size {
    keep_list_for_closed_parts(edit db, id, exercise.words)
    db.exercises.put(id, Exercise { ..exercise, words })
  }
}

// A chart is worked out whenever it's read, so it would otherwise gain each new word.
fn keep_list_for_closed_parts(edit db: State, exercise_id: Str, words: List<Text>) {
  claim identical(db, State { ..old db, kept_lists: db.kept_lists })
  claim every id: Text {
    if db.participants.row(id)?.exercise_id == exercise_id
        and db.closed_parts.row(id) is not none
        and (old db).kept_lists.row(id) is none {
      db.kept_lists.row(id) == words
    } else {
      db.kept_lists.row(id) == (old db).kept_lists.row(id)
    }
  }

  for (id, _) in db.participants_in(exercise_id) {
    if db.closed_parts.has(id) and not db.kept_lists.has(id) { db.kept_lists.insert(id, words) }
  }
}

fn open_exercise(db: State, user: User, id: Str) -> Exercise {
  exercise = access.coached_exercise(db, user, id)
  check_not_closed(exercise)  // This comes first, since its message says more.
  check_open(exercise)
  exercise
}
