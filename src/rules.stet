// The rules for saved data. They run after every change, whichever mutation, job or sign-up made
// it, and if one is broken, nothing is saved. Each `proved require` shows that no mutation can
// break that rule, and state.tests breaks each one on purpose. A group of rules is `inline`, so
// that those lines are proved for each mutation, as they would be in `rules` itself.
part of state

pub State is saved_state.Stored {
  keeps_members = true
  keeps_jobs = true
  staff_role = Role.admin.rank()  // The lowest rank for an export that takes `Staff`.

  fn rules(before: State, after: State, edit tx: saved_state.Tx) {
    // A new table won't compile until it's listed here, as a reminder to give it a rule.
    State {
      profiles: _,
      exercises: _,
      participants: _,
      own_picks,
      invitations: _,
      replies,
      declines: _,
      reflections: _,
      closed_parts: _,
      wait_requests: _,
      kept_lists: _,
    } = after

    // If a change breaks several rules, the log names the first.
    keep_account_rules(before, after, edit tx)
    keep_exercise_rules(before, after, edit tx)
    keep_roster_rules(before, after, edit tx)
    keep_part_rules(before, after, edit tx)

    kept_apart = tx.keeps_rule(
      "a change that saves a secret saves nothing that others can see",
      keeps_secrets_apart(before, after),
    )
    proved require kept_apart

    // This looks inside private rows, which main.stet allows here but not in a helper.
    own_picks_listed = own_picks.all_changes(before.own_picks, (id, _, later) => {
      row = later else return true
      after.are_listed(id, row.read(private_rows.read_as(row.owner)) else return false)
    })

    replies_listed = replies.all_changes(before.replies, ((id, _), _, later) => {
      row = later else return true
      after.are_listed(id, row.read(private_rows.read_as(row.owner)) else return false)
    })

    kept_listed =
      tx.keeps_rule("every pick is on the exercise's list", own_picks_listed and replies_listed)
    proved require kept_listed

    // This is what the rules are for. promises.stet shows that it keeps each chart as it was.
    if not tx.skips_proof {
      proved require chart_spec.keeps_charts(before, after)
    }
  }

  // These are true of the rows themselves, so a new release also tests them before it starts.
  fn invariants(before: State, after: State, edit checks: saved_state.Checks) {
    one_account = after.profiles.all_new_values(
      before.profiles,
      profile => profile.email,
      email => after.profiles.count_by(it => it.email, email) <= 1,
    )

    kept_one_account = checks.keeps_rule("an address belongs to one account", one_account)
    proved require kept_one_account

    kept_six_words = checks.keeps_rule(
      "an opened list has at least six words",
      opened_lists_leave_a_choice(before, after),
    )
    proved require kept_six_words

    kept_no_repeats =
      checks.keeps_rule("no list has a word twice", lists_have_no_repeats(before, after))
    proved require kept_no_repeats

    // These six leave no row behind. The first is only guarded, since a proof can't tell that
    // deleting a draft finds all of its participants.
    checks.guard_rule("a participant has an exercise", participants_have_exercises(before, after))

    kept_participant = checks.keeps_rule(
      "picks and invitations have a participant",
      work_has_participants(before, after),
    )
    proved require kept_participant

    kept_invitation =
      checks.keeps_rule("an answer has an invitation", answers_have_invitations(before, after))
    proved require kept_invitation

    kept_picks = checks.keeps_rule("a reflection has picks", reflections_have_picks(before, after))
    proved require kept_picks

    kept_begun = checks.keeps_rule(
      "a closed or waiting part has begun",
      closed_and_waiting_parts_have_begun(before, after),
    )
    proved require kept_begun

    kept_closed = checks.keeps_rule(
      "a kept list has a closed part",
      kept_lists_have_closed_parts(before, after),
    )
    proved require kept_closed
  }
}

// ## Accounts

inline fn keep_account_rules(before: State, after: State, edit tx: saved_state.Tx) {
  only_own_profile = after.profiles.all_changes(before.profiles, (id, _, _) => id == tx.user_id)
  tx.guard_rule(
    "only an admin can set someone else's profile",
    only_own_profile or tx.role >= Role.admin.rank(),
  )

  // Participants and colleagues are known by their addresses, so the other rules rest on this.
  same_address = after.profiles.all_changes(before.profiles, (_, earlier, later) => {
    earlier is none or later is none or later?.email == earlier?.email
  })

  kept_address = tx.keeps_rule("nobody's address changes", same_address)
  proved require kept_address

  // Otherwise an address could change in two steps, by removing a profile and adding another.
  // This isn't proved, since accounts are saved by server/members.
  follows_account = after.profiles.all_changes(before.profiles, (id, earlier, later) => {
    (earlier is not none and later is not none)
      or later?.email == tx.members.get(id)?.name.lower_ascii()
  })

  tx.guard_rule("a profile comes and goes with its account, and gets its address", follows_account)
}

// ## Exercises and their lists

inline fn keep_exercise_rules(before: State, after: State, edit tx: saved_state.Tx) {
  kept_coach = tx.keeps_rule(
    "only a coach has exercises, and only they can change theirs",
    exercises_changed_by_coach(before, after, tx.user_id, tx.role),
  )
  proved require kept_coach

  kept_list = tx.keeps_rule(
    "an opened list only grows, and closing is final",
    exercises_only_move_on(before, after),
  )
  proved require kept_list

  // This goes by visible keys, so it can't be an invariant (see share/spelling.stet).
  kept_distinct = tx.keeps_rule(
    "no list gains a blank or a repeat, whatever unseen marks it has",
    lists_gain_only_distinct_words(before, after),
  )
  proved require kept_distinct

  kept_closed_lists = tx.keeps_rule(
    "a closed part keeps the list that it closed with",
    closed_parts_keep_their_lists(before, after),
  )
  proved require kept_closed_lists
}

fn exercises_changed_by_coach(before: State, after: State, user_id: Str, rank: Int) -> Bool {
  after.exercises.all_changes(before.exercises, (_, earlier, later) => {
    rank >= Role.coach.rank()
      and (earlier is none or earlier?.coach_id == user_id)
      and (later is none or later?.coach_id == user_id)
  })
}

fn exercises_only_move_on(before: State, after: State) -> Bool {
  after.exercises.all_changes(before.exercises, (_, earlier, later) => {
    was = earlier else return true
    match was.stage {
      :draft => true
      :open => later is some(now) and match now.stage {
        :draft => false
        :open => was.words.all(word => now.words.has(word))
        :closed => now.words == was.words
      }
      :closed => later == earlier
    }
  })
}

// All of a list counts as new when it opens, since none of it can be taken off after that.
fn lists_gain_only_distinct_words(before: State, after: State) -> Bool {
  after.exercises.all_changes(before.exercises, (_, earlier, later) => {
    now = later else return true
    was = earlier else return are_distinct_or_old(now.words, [])
    is_opening = was.stage is :draft and now.stage is not :draft
    if is_opening {
      are_distinct_or_old(now.words, [])
    } else {
      are_distinct_or_old(now.words, was.words)
    }
  })
}

fn are_distinct_or_old(words: [Text], old_words: [Text]) -> Bool {
  keys = words.map(word => visible_key(word))
  for i, word in words {
    if old_words.has(word) { continue }
    if keys[i].is_empty() { return false }
    for j, other in words {
      if keys[j] == keys[i] and other != word { return false }
    }
  }

  true
}

fn closed_parts_keep_their_lists(before: State, after: State) -> Bool {
  are_true_copies = after.kept_lists.all_changes(before.kept_lists, (id, earlier, later) => {
    earlier is none and before.closed_parts.has(id) and later == before.exercise_of(id)?.words
  })

  are_true_copies and after.exercises.all_changes(before.exercises, (id, earlier, later) => {
    earlier?.stage != :open
      or later?.words == earlier?.words
      or before.participants_in(id)
        .all(row => not before.closed_parts.has(row.0) or after.kept_lists.has(row.0))
  })
}

// ## Who takes part, and whose part has closed

inline fn keep_roster_rules(before: State, after: State, edit tx: saved_state.Tx) {
  kept_roster = tx.keeps_rule(
    "only its coach says who takes part in an exercise, until it closes",
    participants_changed_by_coach(before, after, tx.user_id),
  )
  proved require kept_roster

  kept_parts = tx.keeps_rule(
    "only its coach closes a part, while the exercise is open, and for good",
    parts_closed_by_coach(before, after, tx.user_id, tx.role),
  )
  proved require kept_parts
}

// A participant is never edited, since a new address would hand their chart to someone else.
fn participants_changed_by_coach(before: State, after: State, user_id: Str) -> Bool {
  after.participants.all_changes(
    before.participants,
    (_, earlier, later) => match (earlier, later) {
      (none, some(added)) => before.is_running(user_id, added.exercise_id)
      (some(removed), none) => before.is_running(user_id, removed.exercise_id)
      else => earlier == later
    },
  )
}

fn State.is_running(self, coach_id: Str, exercise_id: Str) -> Bool {
  exercise = @exercises.get(exercise_id) else return false
  exercise.coach_id == coach_id and exercise.stage is not :closed
}

fn parts_closed_by_coach(before: State, after: State, user_id: Str, rank: Int) -> Bool {
  after.closed_parts.all_changes(before.closed_parts, (id, earlier, _) => {
    exercise = before.exercise_of(id) else return false
    earlier is none
      and exercise.stage is :open
      and exercise.coach_id == user_id
      and rank >= Role.coach.rank()
  })
}

// ## What people do in a part

inline fn keep_part_rules(before: State, after: State, edit tx: saved_state.Tx) {
  kept_waits = tx.keeps_rule(
    "only a participant asks to wait or takes that back, while their part is open",
    waits_changed_by_participant(before, after, tx.user_id),
  )
  proved require kept_waits

  kept_own_picks = tx.keeps_rule(
    "only a participant picks for themselves, while their part is open",
    own_picks_changed_by_participant(before, after, tx.user_id),
  )
  proved require kept_own_picks

  kept_invitations = tx.keeps_rule(
    "only a participant invites their colleagues, and never themselves",
    invitations_changed_by_participant(before, after, tx.user_id),
  )
  proved require kept_invitations

  // This isn't an invariant, since an earlier release may have saved such invitations.
  kept_mailboxes = tx.keeps_rule(
    "a new colleague's mailbox isn't the participant's, or another colleague's",
    new_colleagues_have_own_mailboxes(before, after),
  )
  proved require kept_mailboxes

  kept_replies = tx.keeps_rule(
    "only a colleague who is invited or has a reply answers, as themselves, while the part is open",
    answers_changed_by_colleague(before, after, tx.user_id),
  )
  proved require kept_replies

  kept_reflections = tx.keeps_rule(
    "only a participant writes their reflection, after closing",
    reflections_changed_by_participant(before, after, tx.user_id),
  )
  proved require kept_reflections
}

fn waits_changed_by_participant(before: State, after: State, user_id: Str) -> Bool {
  after.wait_requests.all_changes(before.wait_requests, (id, _, _) => {
    before.is_participant(user_id, id) and before.is_open_for(id)
  })
}

fn own_picks_changed_by_participant(before: State, after: State, user_id: Str) -> Bool {
  after.own_picks.all_changes(before.own_picks, (id, _, later) => {
    before.is_participant(user_id, id) and before.is_open_for(id) and later?.owner == user_id
  })
}

fn invitations_changed_by_participant(before: State, after: State, user_id: Str) -> Bool {
  after.invitations.all_changes(before.invitations, ((id, email), earlier, _) => {
    before.is_participant(user_id, id)
      and before.is_open_for(id)
      and (earlier is not none or before.email_of(user_id) != email)
  })
}

// Withdrawn invitations count too, since their replies do.
fn new_colleagues_have_own_mailboxes(before: State, after: State) -> Bool {
  after.invitations.all_changes(before.invitations, ((id, email), earlier, later) => {
    if earlier is not none or later is none { return true }
    participant = before.participants.get(id) else return false
    mailbox_of(participant.email) != mailbox_of(email)
      and after.invitations.keys_in(:under(id))
        .all(other => { other.1 == email or mailbox_of(other.1) != mailbox_of(email) })
  })
}

fn answers_changed_by_colleague(before: State, after: State, user_id: Str) -> Bool {
  only_own_replies = after.replies.all_changes(before.replies, (key, _, later) => {
    before.may_answer(user_id, key) and (later is none or later?.owner == user_id)
  })

  only_own_replies
    and after.declines.all_changes(before.declines, (key, _, _) => before.may_answer(user_id, key))
}

fn reflections_changed_by_participant(before: State, after: State, user_id: Str) -> Bool {
  after.reflections.all_changes(before.reflections, (id, _, later) => {
    before.is_participant(user_id, id)
      and before.exercise_of(id) is some(exercise)
      and before.stage_of_part(exercise, id) is :closed
      and later?.owner == user_id
  })
}

fn State.may_answer(self, user_id: Str, key: ColleagueKey) -> Bool {
  (id, email) = key
  @email_of(user_id) == email and @is_colleague(user_id, id) and @is_open_for(id)
}

fn State.is_open_for(self, participant_id: Str) -> Bool {
  @exercise_of(participant_id) is some(exercise)
    and @stage_of_part(exercise, participant_id) is :open
}

// ## Secrets

// Otherwise a mutation could pass picks on to one that saves them, and keep a copy.
fn keeps_secrets_apart(before: State, after: State) -> Bool {
  saves_no_secret = after.own_picks.all_changes(before.own_picks, (_, _, _) => false)
    and after.replies.all_changes(before.replies, (_, _, _) => false)
    and after.declines.all_changes(before.declines, (_, _, _) => false)
    and after.reflections.all_changes(before.reflections, (_, _, _) => false)

  saves_nothing_else = after.profiles.all_changes(before.profiles, (_, _, _) => false)
    and after.exercises.all_changes(before.exercises, (_, _, _) => false)
    and after.participants.all_changes(before.participants, (_, _, _) => false)
    and after.invitations.all_changes(before.invitations, (_, _, _) => false)
    and after.closed_parts.all_changes(before.closed_parts, (_, _, _) => false)
    and after.wait_requests.all_changes(before.wait_requests, (_, _, _) => false)
    and after.kept_lists.all_changes(before.kept_lists, (_, _, _) => false)

  saves_no_secret or saves_nothing_else
}

fn State.are_listed(self, participant_id: Str, picks: [Text]) -> Bool {
  exercise = @exercise_of(participant_id) else return false
  picks.all(word => exercise.words.has(word))
}
