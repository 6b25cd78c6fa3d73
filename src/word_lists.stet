// Writing an exercise's list of strengths.
import calls
import unicode
import server/backend { User }
import ../share/numbers { max_words }
import ../share/spelling { tidied, visible_key }
import ./access
import ./exercises { check_not_closed }
import ./state { Exercise, State, has_no_word_twice }

const max_word_length = 40

// Edits a draft's list. This takes what has changed, and not the whole list, so that an edit from a
// screen that's out of date doesn't undo another. A draft's screen saves without asking, so once
// the exercise has opened, even an addition is refused here.
export mutation change(
  user: User,
  edit db: State,
  id: Text,
  added: List<Text>,
  removed: List<Text>,
) {
  var exercise = access.coached_exercise(db, user, id)
  check_not_closed(exercise)
  if exercise.stage is :open {
    fail calls.invalid(
      "The exercise has opened, so that wasn't saved. You can add strengths from its page, but not remove or respell them."
    )
  }

  exercise.words = changed(exercise.words, added, removed)
  db.exercises.put(id, exercise)
}

// The words that `add` would put on the list, for the page's question. It has the same refusals.
export query new_words(user: User, db: State, id: Text, typed: List<Text>) -> List<Text> {
  exercise = open_exercise(db, user, id)
  changed(exercise.words, typed, []).filter(word => not exercise.words.has(word))
}

// Adds to an open list, for good.
export mutation add(user: User, edit db: State, id: Text, added: List<Text>) {
  claim if succeeds {
    access.is_coach_of(old db, user, id) and (old db).exercises.row(id)?.stage == :open
  } else {
    identical(db, old db)
  }

  // Nobody's five is changed or discarded.
  claim identical(db, State { ..old db, exercises: db.exercises, kept_lists: db.kept_lists })

  exercise = open_exercise(db, user, id)
  if not has_no_word_twice(exercise.words) { panic("invariants.stet refuses such a list") }
  words = changed(exercise.words, added, [])
  if words.size > exercise.words.size {
    keep_list_for_closed_parts(edit db, id, exercise.words)
    db.exercises.put(id, Exercise { ..exercise, words })
  }
}

// A chart is worked out whenever it's read, so it would otherwise gain each new word.
fn keep_list_for_closed_parts(edit db: State, exercise_id: Str, words: List<Text>) {
  claim identical(db, State { ..old db, kept_lists: db.kept_lists })
  claim every id: Text {
    if db.participants.row(id)?.exercise_id == exercise_id
        and db.closed_parts.row(id) is not none
        and (old db).kept_lists.row(id) is none {
      db.kept_lists.row(id) == words
    } else {
      db.kept_lists.row(id) == (old db).kept_lists.row(id)
    }
  }

  for (id, _) in db.participants_in(exercise_id) {
    if db.closed_parts.has(id) and not db.kept_lists.has(id) { db.kept_lists.insert(id, words) }
  }
}

fn open_exercise(db: State, user: User, id: Str) -> Exercise {
  exercise = access.coached_exercise(db, user, id)
  check_not_closed(exercise)
  if exercise.stage is :draft { fail calls.invalid("This exercise isn't open.") }
  exercise
}

// Leaves out any repeat or blank that an earlier release let in.
pub fn without_repeats(words: [Text]) -> List<Text> { changed([], words, []) }

// Every saved list is made here. It's kept in alphabetical order, which doesn't hint at the coach's
// favorites.
pub fn changed(words: [Text], added: [Text], removed: [Text]) -> List<Text> {
  claim if succeeds { result.all_distinct(word => unicode.name_key(word)) }

  // A word that isn't removed stays, with its spelling.
  claim if succeeds and words.all_distinct(word => unicode.name_key(word)) {
    every word in words { removed.has(word) or result.has(word) }
  }

  // Any other word isn't blank, and differs from the rest by more than unseen marks.
  claim if succeeds {
    every word in result {
      words.has(word)
        or (not visible_key(word).is_empty()
          and every other in result { other == word or visible_key(other) != visible_key(word) })
    }
  }

  // A list from an earlier release may have two words with one visible key, and keeps them both.
  kept = words.filter(word => not removed.has(word))
  var by_key = Map.of(kept, word => (unicode.name_key(word), word))
  var visible_keys = Set.of(kept.map(word => visible_key(word)))
  for typed in added {
    invariant every _, word in by_key { visible_keys.has(visible_key(word)) }
    invariant every _, word in by_key {
      words.has(word)
        or (not visible_key(word).is_empty()
          and every _, other in by_key { other == word or visible_key(other) != visible_key(word) })
    }

    invariant every key, word in by_key { key == unicode.name_key(word) }
    invariant if words.all_distinct(word => unicode.name_key(word)) {
      every word in kept { by_key.get(unicode.name_key(word)) == word }
    }

    word = tidied(typed)
    visible = visible_key(word)
    is_repeat = by_key.has(unicode.name_key(word)) or visible_keys.has(visible)
    if visible.is_empty() or is_repeat { continue }
    if word.char_count() > max_word_length {
      fail calls.invalid("Keep each strength to {max_word_length} characters.")
    }

    if by_key.size >= max_words {
      fail calls.invalid("A list can have up to {max_words} strengths.")
    }

    by_key[unicode.name_key(word)] = word
    _ = visible_keys.add(visible)
  }

  by_key.values().sorted_by(word => unicode.name_key(word))
}
