// What the server saves. Rows are held in memory, and each change is synced to a log on disk before
// the reply is sent. rules.stet has the rules that every change has to follow.
part invariants
part lookups
part rules

import time
import unicode
import server/members
import server/private_rows { Private }
import server/saved_state
import server/store
import ../share/numbers { min_replies, pick_count }
import ../share/spelling { visible_key }
import ./chart_spec
import ./mailboxes { mailbox_of }
import ./roles { Role }

// A form shows the message that follows each `where`.
pub type UserName = Text
  where not it.is_blank() and it.char_count() <= 100, "Enter a name of up to 100 characters."

pub type Title = Text
  where not it.is_blank() and it.char_count() <= 100, "Enter a title of up to 100 characters."

pub type Message = Text where it.char_count() <= 1_000, "Keep the message to 1,000 characters."

pub type Reflection = Text
  where it.char_count() <= 5_000, "Keep your reflection to 5,000 characters."

// An account's address never changes, and its owner has shown that they can read mail there. So
// other rows can name someone by it before they've joined.
pub data Profile { name: UserName, email: Text }

pub data ProfileIndexes { email: store.Index<Text> }

pub ProfileIndexes is store.Indexes<Text, Profile> {
  fn add_keys(edit self, _id: Text, profile: Profile) { @email.add(profile.email) }
}

pub type Stage = draft | open | closed

// `due` only tells people when to aim for. It's the coach who closes an exercise or a part.
pub data Details { title: Title, message: Message = "", due: time.Date? = none }

// A day is only over once it has ended in every time zone.
pub fn Details.is_overdue(self, now: Moment) -> Bool {
  @due is some(due) and due < time.date(now - 12h)
}

pub data Exercise {
  coach_id: Text,
  details: Details,
  words: List<Text> = [],
  stage: Stage = :draft,
  reminded_at: Moment? = none,
}

pub data ExerciseIndexes { coach: store.Index<Text> }

pub ExerciseIndexes is store.Indexes<Text, Exercise> {
  fn add_keys(edit self, _id: Text, exercise: Exercise) { @coach.add(exercise.coach_id) }
}

// One person's part in one exercise.
pub data Participant { exercise_id: Text, email: Text }

pub data ParticipantIndexes { exercise: store.Index<Text>, email: store.Index<Text> }

pub ParticipantIndexes is store.Indexes<Text, Participant> {
  fn add_keys(edit self, _id: Text, participant: Participant) {
    @exercise.add(participant.exercise_id)
    @email.add(participant.email)
  }
}

// A participant's id, and the address of one of their colleagues.
pub type ColleagueKey = (Text, Text)

// `asked_at` is when the colleague was invited, or last reminded.
pub data Invitation { asked_at: Moment, is_withdrawn: Bool = false }

pub data InvitationIndexes { email: store.Index<Text> }

pub InvitationIndexes is store.Indexes<ColleagueKey, Invitation> {
  fn add_keys(edit self, key: ColleagueKey, _invitation: Invitation) { @email.add(key.1) }
}

pub type Picks = List<Text> where it.size == pick_count and has_no_repeats(it)

fn has_no_repeats(words: [Text]) -> Bool {
  claim result == every i in 0..words.size {
    every j in 0..i { words[j] != words[i] }
  }

  for i, word in words {
    if words[..i].has(word) { return false }
  }

  true
}

pub type State {
  // By account id.
  pub profiles: store.Table<Text, Profile, store.InMemory, ProfileIndexes> = store.Table(),
  pub exercises: store.Table<Text, Exercise, store.InMemory, ExerciseIndexes> = store.Table(),
  pub participants: store.Table<Text, Participant, store.InMemory, ParticipantIndexes> =
    store.Table(),

  // What each participant picked for themselves, by participant id.
  pub own_picks: store.Table<Text, Private<Picks>> = store.Table(),

  pub invitations: store.Table<ColleagueKey, Invitation, store.InMemory, InvitationIndexes> =
    store.Table(),
  pub replies: store.Table<ColleagueKey, Private<Picks>> = store.Table(),
  pub declines: store.Table<ColleagueKey, Moment> = store.Table(),

  // What each participant wrote about their chart, by participant id.
  pub reflections: store.Table<Text, Private<Reflection>> = store.Table(),

  // When each part was closed ahead of its exercise, by participant id. Closing an exercise adds no
  // rows here, so ask `stage_of_part` whether a part has closed.
  pub closed_parts: store.Table<Text, Moment> = store.Table(),

  // When each participant asked their coach to wait, by participant id. A row means nothing once
  // that part has closed.
  pub wait_requests: store.Table<Text, Moment> = store.Table(),

  // The list that each part closed with, by participant id, so that a later word can't change its
  // chart. A part only gets a row once its exercise's list has grown since it closed.
  pub kept_lists: store.Table<Text, List<Text>> = store.Table(),
}

pub State is store.Tables

pub const database = saved_state.Database<State>.new()

// Users sign in with an email address that they've shown is theirs. Their session is in a cookie.
pub const store_options: saved_state.Options = saved_state.Options {
  members: members.Options {
    token_transport: :cookie,
    names: :confirmed_emails,
    // This lets an admin who leaves be removed by another.
    top_role: Role.admin.rank(),
  },
}

// An account that already has a profile only gets the new name.
pub fn State.save_profile(edit self, user_id: Str, name: UserName, email: Str) {
  if @profiles.update(user_id, profile => { profile.name = name }) { return }
  address = email.lower_ascii()
  if @profiles.count_by(it => it.email, address) > 0 {
    panic("server/members refuses a second account for an address")
  }

  @profiles.insert(user_id, Profile { name, email: address })
}
