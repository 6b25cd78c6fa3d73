// What's true of the saved rows, whoever saved them. rules.stet enforces each of these.
part of state

fn lists_have_no_repeats(before: State, after: State) -> Bool {
  after.exercises.all_new_values(
    before.exercises,
    exercise => exercise.words,
    words => has_no_word_twice(words),
  )
}

// This goes by name keys. The top of share/spelling.stet says why it can't go by visible keys.
pub fn has_no_word_twice(words: [Text]) -> Bool {
  has_no_repeats(words.map(word => unicode.name_key(word)))
}

// This gives the number itself, so that it would notice a change to the constant.
fn opened_lists_leave_a_choice(before: State, after: State) -> Bool {
  after.exercises.all_new_values(
    before.exercises,
    exercise => exercise.stage is :draft or exercise.words.size >= 6,
    is_long_enough => is_long_enough,
  )
}

// A reference can be broken from either end, so each of these looks at both.
fn participants_have_exercises(before: State, after: State) -> Bool {
  after.participants.all_new_values(
    before.participants,
    row => row.exercise_id,
    id => after.exercises.has(id),
  )
    and after.exercises.all_changes(before.exercises, (id, _, later) => {
      later is not none or after.participants.count_by(it => it.exercise, id) == 0
    })
}

// So a participant who has begun can't be removed.
fn work_has_participants(before: State, after: State) -> Bool {
  State { participants, own_picks, invitations, .. } = after
  own_picks.all_changes(before.own_picks, (id, _, later) => later is none or participants.has(id))
    and invitations.all_changes(before.invitations, (key, _, later) => {
      later is none or participants.has(key.0)
    })
    and participants.all_changes(before.participants, (id, _, later) => {
      later is not none or (not own_picks.has(id) and invitations.count_under(id) == 0)
    })
}

// An invitation is withdrawn and never removed. If one could go until it's answered, that would
// tell the participant who has answered.
fn answers_have_invitations(before: State, after: State) -> Bool {
  State { invitations, replies, declines, .. } = after
  replies.all_changes(before.replies, (key, _, later) => later is none or invitations.has(key))
    and declines.all_changes(
      before.declines,
      (key, _, later) => later is none or invitations.has(key),
    )
    and invitations.all_changes(before.invitations, (_, _, later) => later is not none)
}

fn reflections_have_picks(before: State, after: State) -> Bool {
  State { own_picks, reflections, .. } = after
  reflections.all_changes(before.reflections, (id, _, later) => later is none or own_picks.has(id))
    and own_picks.all_changes(
      before.own_picks,
      (id, _, later) => later is not none or not reflections.has(id),
    )
}

// So its participant is never removed. An invitation never goes, so only picks could undo a start.
fn closed_and_waiting_parts_have_begun(before: State, after: State) -> Bool {
  State { own_picks, closed_parts, wait_requests, .. } = after
  closed_parts.all_changes(
    before.closed_parts,
    (id, _, later) => later is none or after.has_begun(id),
  )
    and wait_requests.all_changes(
      before.wait_requests,
      (id, _, later) => later is none or after.has_begun(id),
    )
    and own_picks.all_changes(before.own_picks, (id, _, later) => {
      later is not none or not (closed_parts.has(id) or wait_requests.has(id))
    })
}

// Otherwise an open part's chart would miss words that its people could pick.
fn kept_lists_have_closed_parts(before: State, after: State) -> Bool {
  State { closed_parts, kept_lists, .. } = after
  kept_lists.all_changes(before.kept_lists, (id, _, later) => later is none or closed_parts.has(id))
    and closed_parts.all_changes(
      before.closed_parts,
      (id, _, later) => later is not none or not kept_lists.has(id),
    )
}
