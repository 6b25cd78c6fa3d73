// Saved rows, for the tests that need no server.
import server/private_rows { Private }
import ../exercises { Details }
import ../state { Exercise, Invitation, Participant, Picks, Stage, State }

pub const six_words: List<Text> = ["bold", "calm", "fair", "kind", "warm", "wise"]

pub fn exercise_by(coach_id: Str, stage: Stage = :draft) -> Exercise {
  Exercise { coach_id, details: Details { title: "Spring" }, words: six_words, stage }
}

// Cora coaches the exercise "spring", in which Ann is the participant "p1". Bo has replied to
// her, Cy is invited too, and Di's invitation was withdrawn. Those three take part as well, each
// under an id that says how far they've got.
pub fn sample_state(stage: Stage) -> State {
  var sample = State {}
  for id in ["cora", "ann", "bo", "cy", "di"] { sample.save_profile(id, "Someone", "{id}@x.org") }
  sample.exercises.insert("spring", exercise_by("cora", stage))
  set_participant(edit sample, "p1", "ann")
  for name in ["bo", "cy", "di"] { invite(edit sample, name, is_withdrawn: name == "di") }
  reply(edit sample, "bo", picks_by("bo"))
  sample.own_picks.put("p1", picks_by("ann", "wise"))

  for (id, name) in [("picked", "bo"), ("invited", "cy"), ("idle", "di")] {
    set_participant(edit sample, id, name)
  }

  sample.own_picks.put("picked", picks_by("bo"))
  sample.invitations.put(("invited", "bo@x.org"), Invitation { asked_at: Moment.epoch() })
  sample
}

pub fn set_participant(edit db: State, id: Str, name: Str) {
  db.participants.put(id, Participant { exercise_id: "spring", email: "{name}@x.org" })
}

pub fn picks_by(owner: Str, last_word: Str = "warm") -> Private<Picks> {
  picks = Picks.of(["bold", "calm", "fair", "kind", last_word]) else panic("that's a repeat")
  Private(owner, picks)
}

pub fn invite(edit db: State, name: Str, is_withdrawn: Bool = false) {
  db.invitations.put(("p1", "{name}@x.org"), Invitation { asked_at: Moment.epoch(), is_withdrawn })
}

pub fn reply(edit db: State, name: Str, picks: Private<Picks>) {
  db.replies.put(("p1", "{name}@x.org"), picks)
}

pub fn close_part(edit db: State, id: Str = "p1") { db.closed_parts.put(id, Moment.epoch()) }
