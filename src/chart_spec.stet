// What the brief says of a chart, in terms of the saved rows. It's only for claims, and calls none
// of the app's code, so that a slip there can't change it too.
import server/private_rows { Private }
import ./chart { Chart }
import ./state { Picks, State }

// The user is that participant, has picked, and had three replies when the exercise closed.
pub spec fn is_due_chart(db: State, user_id: Str, participant_id: Str) -> Bool {
  db.participants.row(participant_id) is some(participant)
    and db.profiles.row(user_id)?.email == participant.email
    and db.exercises.row(participant.exercise_id)?.stage == :closed
    and db.own_picks.row(participant_id)?.owner == user_id
    and db.replies.count_in(:under(participant_id)) >= 3
}

// Each box has just the listed words that this participant's picks and replies put there.
pub spec fn is_chart_of(db: State, participant_id: Str, shown: Chart) -> Bool {
  db.participants.row(participant_id) is some(participant)
    and db.exercises.row(participant.exercise_id) is some(exercise)
    and every word: Text {
      is_listed = exercise.words.has(word)
      is_own = has_word(db.own_picks.row(participant_id), word)
      is_theirs = is_seen_by_colleagues(db, participant_id, word)
      shown.both.has(word) == (is_listed and is_own and is_theirs)
        and shown.only_participant.has(word) == (is_listed and is_own and not is_theirs)
        and shown.only_colleagues.has(word) == (is_listed and not is_own and is_theirs)
        and shown.neither.has(word) == (is_listed and not is_own and not is_theirs)
    }
}

pub spec fn is_seen_by_colleagues(db: State, participant_id: Str, word: Text) -> Bool {
  keys = db.replies.keys_in(:under(participant_id))
  2 * keys.count(key => has_word(db.replies.row(key), word)) >= keys.size
}

pub spec fn has_word(stored: Private<Picks>?, word: Text) -> Bool {
  stored is some(row)
    and row.read(private_rows.read_as(row.owner)) is some(picks)
    and picks.has(word)
}
