// Questions about the saved rows. The rules and the mutations both ask some of them, so a mistake
// in one would fool both, and only its own claim would notice.
part of state

pub fn State.name_of(self, user_id: Str) -> Text { @profiles.get(user_id)?.name else "" }

pub fn State.email_of(self, user_id: Str) -> Text? {
  claim result == @profiles.row(user_id)?.email

  @profiles.get(user_id)?.email
}

// Returns the address itself for someone who hasn't joined.
pub fn State.name_at(self, email: Str) -> Text {
  @profiles.all_with_key(it => it.email, email).values().last()?.name else email
}

pub fn State.exercise_of(self, participant_id: Str) -> Exercise? {
  claim if @participants.row(participant_id) is some(row) {
    result == @exercises.row(row.exercise_id)
  } else {
    result is none
  }

  participant = try @participants.get(participant_id)
  @exercises.get(participant.exercise_id)
}

// A part is at its exercise's stage, unless it has been closed sooner.
pub fn State.stage_of_part(self, exercise: Exercise, participant_id: Str) -> Stage {
  claim (result is :open) == (exercise.stage is :open and @closed_parts.row(participant_id) is none)
  claim (result is :draft) == (exercise.stage is :draft)

  if exercise.stage is :open and @closed_parts.has(participant_id) { return :closed }
  exercise.stage
}

pub fn State.is_waiting(self, exercise: Exercise, participant_id: Str) -> Bool {
  @wait_requests.has(participant_id) and @stage_of_part(exercise, participant_id) is :open
}

pub fn State.is_participant(self, user_id: Str, participant_id: Str) -> Bool {
  claim result
    == (@participants.row(participant_id) is some(row)
      and @profiles.row(user_id)?.email == row.email)

  participant = @participants.get(participant_id) else return false
  @email_of(user_id) == participant.email
}

pub fn State.has_begun(self, participant_id: Str) -> Bool {
  @own_picks.has(participant_id) or @invitations.count_under(participant_id) > 0
}

pub fn State.is_invited(self, participant_id: Str, email: Str) -> Bool {
  claim result == (@invitations.row((participant_id, email)) is some(row) and not row.is_withdrawn)

  @invitations.get((participant_id, email))?.is_withdrawn == false
}

// Withdrawing an invitation only shuts out a colleague who has no reply.
pub fn State.is_colleague(self, user_id: Str, participant_id: Str) -> Bool {
  claim result
    == (@profiles.row(user_id) is some(profile)
      and @invitations.row((participant_id, profile.email)) is some(row)
      and (not row.is_withdrawn or @replies.row((participant_id, profile.email))?.owner == user_id))

  email = @email_of(user_id) else return false
  invitation = @invitations.get((participant_id, email)) else return false
  not invitation.is_withdrawn or @replies.get((participant_id, email))?.owner == user_id
}

// Returns the addresses of those who are still invited, in alphabetical order.
pub fn State.colleagues_of(self, participant_id: Str) -> List<Text> {
  addresses = @invitations.all().under(participant_id).keys().map(key => key.1)
  addresses.filter(email => @is_invited(participant_id, email))
}

pub fn State.participants_in(self, exercise_id: Str) -> List<(Text, Participant)> {
  @participants.all_with_key(it => it.exercise, exercise_id).to_list()
}

pub fn State.reply_count(self, participant_id: Str) -> Size {
  claim result == @replies.count_in(:under(participant_id))

  @replies.all().under(participant_id).keys().size
}

pub fn State.has_enough_replies(self, participant_id: Str) -> Bool {
  claim result == (@replies.count_in(:under(participant_id)) >= 3)

  @reply_count(participant_id) >= min_replies
}

pub fn State.is_ready(self, participant_id: Str) -> Bool {
  claim result
    == (@own_picks.row(participant_id) is not none
      and @replies.count_in(:under(participant_id)) >= 3)

  @own_picks.has(participant_id) and @has_enough_replies(participant_id)
}
