// Who may see and do what. Queries and mutations get their rows from these functions, and don't
// test the user themselves. A stranger is told that there's no such thing, whether or not there is.
import calls
import server/backend { User }
import server/private_rows { Private }
import ./chart { Chart }
import ./chart_spec { is_chart_of, is_due_chart }
import ./mailboxes { mailbox_of }
import ./roles { Role }
import ./state { ColleagueKey, Details, Exercise, Reflection, State }

// ## Who is who
// These are for the queries' claims. They read the rows themselves, and call none of the code
// below.

pub spec fn is_coach_of(db: State, user: User, exercise_id: Text) -> Bool {
  db.exercises.row(exercise_id)?.coach_id == user.id and user.role >= Role.coach.rank()
}

pub spec fn is_taking_part(db: State, user: User, participant_id: Text) -> Bool {
  has_opened(db, participant_id)
    and db.profiles.row(user.id)?.email == db.participants.row(participant_id)?.email
}

pub spec fn is_colleague_of(db: State, user: User, participant_id: Text) -> Bool {
  has_opened(db, participant_id)
    and db.profiles.row(user.id) is some(profile)
    and db.invitations.row((participant_id, profile.email)) is some(invitation)
    and (not invitation.is_withdrawn
      or db.replies.row((participant_id, profile.email))?.owner == user.id)
}

// These are the details and the list of that participant's exercise.
pub spec fn are_from_exercise_of(
  db: State,
  participant_id: Text,
  details: Details,
  words: [Text],
) -> Bool {
  db.participants.row(participant_id) is some(participant)
    and db.exercises.row(participant.exercise_id) is some(exercise)
    and exercise.details == details
    and exercise.words == words
}

spec fn has_opened(db: State, participant_id: Text) -> Bool {
  db.participants.row(participant_id) is some(participant)
    and db.exercises.row(participant.exercise_id) is some(exercise)
    and exercise.stage is not :draft
}

// ## Coaches

pub fn may_coach(user: User) -> Bool { user.role >= Role.coach.rank() }

pub fn check_may_coach(user: User) {
  if not may_coach(user) { fail calls.forbidden("Only a coach can run an exercise.") }
}

// Returns them with their ids, newest first.
pub fn coached_exercises(db: State, user: User) -> List<(Text, Exercise)> {
  claim every row in result { db.exercises.row(row.0)?.coach_id == user.id }

  if not may_coach(user) { return [] }
  db.exercises.all_with_key(it => it.coach, user.id).reversed().to_list()
}

pub fn coached_exercise(db: State, user: User, id: Str) -> Exercise {
  if db.exercises.get(id) is some(exercise) and exercise.coach_id == user.id {
    check_may_coach(user)
    return exercise
  }

  fail not_coached()
}

pub fn exercise_of_coached_participant(db: State, user: User, participant_id: Str) -> Exercise {
  participant = db.participants.get(participant_id) else fail not_coached()
  coached_exercise(db, user, participant.exercise_id)
}

// For a coach's table. It's none in their own row, even if that has another of their addresses.
pub fn reply_count_for_coach(db: State, user: User, participant_id: Str) -> Size? {
  (email, participant) = (try db.email_of(user.id), try db.participants.get(participant_id))
  if mailbox_of(email) == mailbox_of(participant.email) { return none }
  db.reply_count(participant_id)
}

fn not_coached() -> calls.CallError {
  calls.not_found("That has been removed, or you aren't its coach.")
}

// ## Participants

// Returns the user's id in each exercise that they can see, newest first.
pub fn own_participant_ids(db: State, user: User) -> List<Text> {
  email = db.email_of(user.id) else return []
  ids = db.participants.all_with_key(it => it.email, email).reversed().keys()
  ids.filter(id => opened_exercise(db, id) is not none)
}

// Fails unless the user is that participant.
pub fn exercise_as_participant(db: State, user: User, participant_id: Str) -> Exercise {
  if db.is_participant(user.id, participant_id)
      and opened_exercise(db, participant_id) is some(exercise) {
    return exercise
  }

  fail not_yours()
}

// Only its coach can see a draft.
fn opened_exercise(db: State, participant_id: Str) -> Exercise? {
  exercise = try db.exercise_of(participant_id)
  if exercise.stage is :draft { none } else { exercise }
}

fn not_yours() -> calls.CallError {
  calls.not_found("That has been withdrawn, or is for another email address.")
}

// ## Colleagues

// Returns the ids of the participants who have ever invited the user, newest first.
pub fn inviter_ids(db: State, user: User) -> List<Text> {
  claim every id: Text {
    if is_colleague_of(db, user, id) { result.has(id) }
  }

  email = db.email_of(user.id) else return []
  db.invitations.all_with_key(it => it.email, email).reversed().keys().map(key => key.0)
}

// Fails unless the user is invited by that participant, or has a reply about them. It also returns
// the key for their reply.
pub fn exercise_as_colleague(
  db: State,
  user: User,
  participant_id: Str,
) -> (Exercise, ColleagueKey) {
  email = db.email_of(user.id) else fail not_yours()
  if not db.is_colleague(user.id, participant_id) { fail not_yours() }
  exercise = opened_exercise(db, participant_id) else fail not_yours()
  (exercise, (participant_id, email))
}

// ## Private rows

fn own<T: Copy + Owned>(user: User, stored: Private<T>?) -> T? {
  claim if result is not none { stored?.owner == user.id }

  row = try stored
  copy try row.read(private_rows.read_as(user.id))
}

// This is empty until they've picked.
pub fn own_picks(db: State, user: User, participant_id: Str) -> List<Text> {
  picks = own(user, db.own_picks.get(participant_id)) else return []
  picks
}

// This is empty until they've replied.
pub fn own_reply(db: State, user: User, key: ColleagueKey) -> List<Text> {
  picks = own(user, db.replies.get(key)) else return []
  picks
}

pub fn own_reflection(db: State, user: User, participant_id: Str) -> Reflection {
  own(user, db.reflections.get(participant_id)) else ""
}

// This is the only way that a reply reaches anyone but its author.
pub fn own_chart(db: State, user: User, participant_id: Str) -> Chart? {
  claim (result is not none) == is_due_chart(db, user.id, participant_id)
  claim if result is some(shown) { is_chart_of(db, participant_id, shown) }

  exercise = try db.exercise_of(participant_id)
  if db.stage_of_part(exercise, participant_id) is not :closed { return none }
  if not db.is_participant(user.id, participant_id) { return none }
  picks = try own(user, db.own_picks.get(participant_id))
  keys = db.replies.keys_in(:under(participant_id))
  proof chart_spec.are_reply_keys(db, participant_id, keys)
  replies: List<List<Text>> = keys.map(key => {
    row = db.replies.get(key) else panic("it has just been listed")
    copy (row.read(private_rows.read_as(row.owner)) else panic("a row's owner can read it"))
  })

  proof chart_spec.boxes_match(db, participant_id, picks, replies)
  chart.sort_words(db.kept_lists.get(participant_id) else exercise.words, picks, replies)
}
