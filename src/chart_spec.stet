// What the brief says of a chart, in terms of the saved rows. It's only for claims, and calls none
// of the app's code, so that a slip there can't change it too.
import server/private_rows { Private }
import ./chart { Chart }
import ./state { ColleagueKey, Picks, State }

// The user is that participant, has picked, and had three replies when their part closed.
pub spec fn is_due_chart(db: State, user_id: Text, participant_id: Text) -> Bool {
  db.participants.row(participant_id) is some(participant)
    and db.profiles.row(user_id)?.email == participant.email
    and has_closed(db, participant_id)
    and db.own_picks.row(participant_id)?.owner == user_id
    and db.replies.count_in(:under(participant_id)) >= 3
}

// The coach has closed the whole exercise, or this part of an open one.
pub spec fn has_closed(db: State, participant_id: Text) -> Bool {
  db.participants.row(participant_id) is some(participant)
    and db.exercises.row(participant.exercise_id) is some(exercise)
    and (exercise.stage is :closed
      or (exercise.stage is :open and db.closed_parts.row(participant_id) is not none))
}

// Each box has just the words that this participant's picks and replies put there, in the list's
// order.
pub spec fn is_chart_of(db: State, participant_id: Text, shown: Chart) -> Bool {
  shown.both == box(db, participant_id, (true, true))
    and shown.only_participant == box(db, participant_id, (true, false))
    and shown.only_colleagues == box(db, participant_id, (false, true))
    and shown.neither == box(db, participant_id, (false, false))
}

spec fn box(db: State, participant_id: Text, seen: (Bool, Bool)) -> [Text] {
  chart_list_of(db, participant_id).filter(word => seen_by(db, participant_id, word) == seen)
}

// This leaves out the words that were added after the part closed.
spec fn chart_list_of(db: State, participant_id: Text) -> [Text] {
  kept = db.kept_lists.row(participant_id) else return list_of(db, participant_id)
  kept
}

pub spec fn list_of(db: State, participant_id: Text) -> [Text] {
  participant = db.participants.row(participant_id) else return []
  exercise = db.exercises.row(participant.exercise_id) else return []
  exercise.words
}

// Whether the participant sees the word, and whether their colleagues do.
pub spec fn seen_by(db: State, participant_id: Text, word: Text) -> (Bool, Bool) {
  (
    has_word(db.own_picks.row(participant_id), word),
    is_seen_by_colleagues(db, participant_id, word),
  )
}

pub spec fn is_seen_by_colleagues(db: State, participant_id: Text, word: Text) -> Bool {
  keys = reply_keys(db, participant_id)
  2 * keys.count(key => has_word(db.replies.row(key), word)) >= keys.size
}

// Every reply about this participant, once each.
pub spec fn reply_keys(db: State, participant_id: Text) -> [ColleagueKey] {
  claim result.strictly_sorted((x, y) => x < y)
  claim every key: ColleagueKey {
    result.has(key) == (key.0 == participant_id and db.replies.row(key) is not none)
  }

  db.replies.entries().map(entry => entry.0).filter(key => key.0 == participant_id)
}

// No code can call a spec function, so this shows nobody anything.
pub spec fn has_word(stored: Private<Picks>?, word: Text) -> Bool {
  stored is some(row)
    and row.read(private_rows.read_as(row.owner)) is some(picks)
    and picks.has(word)
}

// Everything that this participant's chart is made from is the same in both states.
pub spec fn have_same_chart_rows(a: State, b: State, id: Text) -> Bool {
  a.participants.row(id) == b.participants.row(id)
    and chart_list_of(a, id) == chart_list_of(b, id)
    and identical(a.own_picks.row(id), b.own_picks.row(id))
    and every key: ColleagueKey {
      key.0 != id or identical(a.replies.row(key), b.replies.row(key))
    }
}

// Whoever had picked when their part closed still has a closed part, with the same rows.
pub spec fn keeps_charts(before: State, after: State) -> Bool {
  every id: Text {
    if has_closed(before, id) and before.own_picks.row(id) is not none {
      has_closed(after, id) and have_same_chart_rows(before, after, id)
    }
  }
}

// ## Lemmas

pub proof fn are_reply_keys(db: State, id: Text, keys: [ColleagueKey]) {
  require keys.strictly_sorted((x, y) => x < y)
  require every key: ColleagueKey {
    keys.has(key) == (key.0 == id and db.replies.row(key) is not none)
  }

  claim identical(keys, reply_keys(db, id))

  same_members_sorted(keys, reply_keys(db, id), (x, y) => x < y)
}

pub proof fn boxes_match(db: State, id: Text, own: [Text], replies: [List<Text>]) {
  require every word: Text { chart.seen_by(own, replies, word) == seen_by(db, id, word) }
  claim every seen: (Bool, Bool) {
    chart.box(chart_list_of(db, id), own, replies, seen) == box(db, id, seen)
  } by {
    filter_same(
      chart_list_of(db, id),
      word => chart.seen_by(own, replies, word) == seen,
      word => seen_by(db, id, word) == seen,
    )
  }
}

pub proof fn same_boxes(a: State, b: State, id: Text) {
  require chart_list_of(a, id) == chart_list_of(b, id)
  require every word: Text { seen_by(a, id, word) == seen_by(b, id, word) }
  claim every seen: (Bool, Bool) { box(a, id, seen) == box(b, id, seen) } by {
    filter_same(
      chart_list_of(a, id),
      word => seen_by(a, id, word) == seen,
      word => seen_by(b, id, word) == seen,
    )
  }
}

// Replies about other participants make no difference to this one.
pub proof fn same_majorities(a: State, b: State, id: Text) {
  require every key: ColleagueKey {
    key.0 != id or identical(a.replies.row(key), b.replies.row(key))
  }

  claim every word: Text {
    is_seen_by_colleagues(a, id, word) == is_seen_by_colleagues(b, id, word)
  }

  same_members_sorted(reply_keys(a, id), reply_keys(b, id), (x, y) => x < y)
}
