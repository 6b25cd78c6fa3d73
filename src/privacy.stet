// Proves that no answer gives away a secret. Nothing calls this code. It makes the same call on any
// two states that differ only in what the user mustn't know, and compares the answers or refusals.
import calls { Edit, Seen }
import server/backend { Now, Tx, User }
import server/private_rows { Private }
import ./access
import ./account
import ./assessments
import ./chart_spec { is_due_chart, is_seen_by_colleagues }
import ./exercises { Details, Outline }
import ./invitations
import ./mailboxes { mailbox_of }
import ./participants
import ./replies
import ./results
import ./state { ColleagueKey, Reflection, State }
import ./word_lists

// ## What a user may know

// This is all that a user's answers may depend on. So the two states can differ in anyone else's
// picks and reflections, in who has replied or declined, in most counts of replies, in how far
// other people have got, and in the votes behind a chart.
spec fn look_alike(a: State, b: State, user_id: Text) -> Bool {
  have_same_people_and_lists(a, b)
    and have_same_progress(a, b, user_id)
    and have_same_own_rows(a, b, user_id)
    and have_same_majorities(a, b, user_id)
}

// These tables have nobody's picks. access.stet says who sees which of their rows.
spec fn have_same_people_and_lists(a: State, b: State) -> Bool {
  identical(a.profiles, b.profiles)
    and identical(a.exercises, b.exercises)
    and identical(a.participants, b.participants)
    and identical(a.invitations, b.invitations)
    and identical(a.closed_parts, b.closed_parts)
    and identical(a.kept_lists, b.kept_lists)
}

// A participant and their coach may know whether they've picked, have three replies and have asked
// to wait. Nobody else may, so a colleague can't tell whether there was a chart.
spec fn have_same_progress(a: State, b: State, user_id: Text) -> Bool {
  every id: Text {
    (in_a, in_b) = (a.replies.count_in(:under(id)), b.replies.count_in(:under(id)))
    if is_participant_or_coach(a, user_id, id) {
      (a.own_picks.row(id) is none) == (b.own_picks.row(id) is none)
        and (in_a >= 3) == (in_b >= 3)
        and (in_a == in_b or not may_know_count(a, user_id, id))
        and a.wait_requests.row(id) == b.wait_requests.row(id)
    }
  }
}

// The number of replies is for the participant once they're due a chart, and for a coach who isn't
// that participant.
spec fn may_know_count(db: State, user_id: Text, id: Text) -> Bool {
  is_due_chart(db, user_id, id)
    or (db.participants.row(id) is some(participant)
      and db.exercises.row(participant.exercise_id)?.coach_id == user_id
      and db.profiles.row(user_id) is some(coach)
      and mailbox_of(coach.email) != mailbox_of(participant.email))
}

spec fn is_participant_or_coach(db: State, user_id: Text, id: Text) -> Bool {
  db.participants.row(id) is some(participant)
    and (db.profiles.row(user_id)?.email == participant.email
      or db.exercises.row(participant.exercise_id)?.coach_id == user_id)
}

spec fn have_same_own_rows(a: State, b: State, user_id: Text) -> Bool {
  as_participant = every id: Text {
    are_same_if_own(a.own_picks.row(id), b.own_picks.row(id), user_id)
      and are_same_if_own(a.reflections.row(id), b.reflections.row(id), user_id)
  }

  as_colleague = every key: ColleagueKey {
    are_same_if_own(a.replies.row(key), b.replies.row(key), user_id)
      and (a.profiles.row(user_id)?.email != key.1 or a.declines.row(key) == b.declines.row(key))
  }

  as_participant and as_colleague
}

spec fn are_same_if_own<T>(a: Private<T>?, b: Private<T>?, user_id: Text) -> Bool {
  (a?.owner != user_id and b?.owner != user_id) or identical(a, b)
}

// Once they're due a chart, a participant may know which words at least half of the replies have.
spec fn have_same_majorities(a: State, b: State, user_id: Text) -> Bool {
  every id: Text {
    if is_due_chart(a, user_id, id) {
      every word: Text {
        is_seen_by_colleagues(a, id, word) == is_seen_by_colleagues(b, id, word)
      }
    }
  }
}

// ## Answers and refusals

// Every query that takes `db`, with its arguments. Add a case for each new one.
pub type Query =
  | me
  | assessments
  | assessment(id: Text)
  | exercises
  | exercise(id: Text)
  | new_words(id: Text, typed: List<Text>)
  | progress(id: Text)
  | requests
  | request(id: Text)
  | results(id: Text)

pub fn queries_keep_secrets(a: State, b: State, user: User, query: Query) -> ProofOnly<Bool>
    fails nothing {
  proved require look_alike(a, b, user.id)
  claim result

  match query {
    :me => agree(a, b, db => account.me(user, db))
    :assessments => agree(a, b, db => assessments.mine(user, db))
    :assessment(id) => agree(a, b, db => assessments.one(user, db, id))
    :exercises => summaries_keep_secrets(a, b, user)
    :exercise(id) => agree(a, b, db => exercises.one(user, db, id))
    :new_words(id, typed) => agree(a, b, db => word_lists.new_words(user, db, id, typed))
    :progress(id) => agree(a, b, db => participants.list(user, db, id))
    :requests => agree(a, b, db => replies.mine(user, db))
    :request(id) => agree(a, b, db => replies.one(user, db, id))
    :results(id) => {
      prove is_due_chart(a, user.id, id) == is_due_chart(b, user.id, id)
      proof if is_due_chart(a, user.id, id) { chart_spec.same_boxes(a, b, id) }
      agree(a, b, db => results.one(user, db, id))
    }
  }
}

fn summaries_keep_secrets(a: State, b: State, user: User) -> ProofOnly<Bool> fails nothing {
  proved require look_alike(a, b, user.id)
  claim result

  coached = access.coached_exercises(a, user)
  first = coached.map(((id, exercise)) => exercises.Summary(a, id, exercise))
  second = coached.map(((id, exercise)) => exercises.Summary(b, id, exercise))
  prove every i in 0..coached.size { identical(first[i], second[i]) } by {
    prove every row in a.participants_in(coached[i].0) {
      is_participant_or_coach(a, user.id, row.0)
    }
  }

  agree(a, b, db => exercises.mine(user, db))
}

// Add a case for each new mutation. Most for accounts aren't here. Nor are exercises.delete,
// participants.add and invitations.add, which can be refused partway through a loop that edits
// rows, where a proof can't match up two runs. main.stet keeps all of those out of private rows.
pub type Mutation =
  | rename(change: Edit<account.UserName>)
  | pick(id: Text, change: Edit<List<Text>>)
  | set_waiting(id: Text, is_waiting: Bool)
  | reply(id: Text, change: Edit<List<Text>>)
  | decline(id: Text, seen: Seen<List<Text>>, is_warned: Bool)
  | reflect(id: Text, change: Edit<Reflection>)
  | create(title: exercises.Title)
  | reuse(id: Text)
  | update(id: Text, change: Edit<Details>)
  | change_list(id: Text, added: List<Text>, removed: List<Text>)
  | add_words(id: Text, added: List<Text>)
  | open(seen: Seen<Outline>)
  | close(id: Text, seen: Seen<List<Text>>, waiting: List<Text>)
  | close_parts(id: Text, seen: Seen<List<participants.Named>>)
  | remove_participant(id: Text)
  | remind_participants(id: Text)
  | remind_colleagues(id: Text)
  | withdraw(id: Text, email: Text)

pub fn mutations_keep_secrets(
  edit a: State,
  edit b: State,
  user: User,
  edit tx: Tx,
  mutation: Mutation,
) -> ProofOnly<Bool> fails nothing {
  proved require look_alike(a, b, user.id)
  claim result

  now = tx.now
  match mutation {
    :rename(change) => agree_to(edit a, edit b, db => account.rename(user, edit db, change))
    :pick(id, change) => agree_to(edit a, edit b, db => assessments.pick(user, edit db, id, change))
    :set_waiting(id, is_waiting) =>
      agree_to(edit a, edit b, db => assessments.set_waiting(user, edit db, now, id, is_waiting))
    :reply(id, change) => agree_to(edit a, edit b, db => replies.pick(user, edit db, id, change))
    :decline(id, seen, is_warned) =>
      agree_to(edit a, edit b, db => replies.decline(user, edit db, now, id, seen, is_warned))
    :reflect(id, change) =>
      agree_to(edit a, edit b, db => results.reflect(user, edit db, id, change))

    // These two return a random id, so only their refusals are compared.
    :create(title) =>
      agree_to(edit a, edit b, db => { _ = exercises.create(user, edit db, edit tx, title) })
    :reuse(id) =>
      agree_to(edit a, edit b, db => { _ = exercises.reuse(user, edit db, edit tx, id) })
    :update(id, change) =>
      agree_to(edit a, edit b, db => exercises.update(user, edit db, now, id, change))
    :change_list(id, added, removed) =>
      agree_to(edit a, edit b, db => word_lists.change(user, edit db, id, added, removed))
    :add_words(id, added) =>
      agree_to(edit a, edit b, db => word_lists.add(user, edit db, id, added))
    :open(seen) => agree_to(edit a, edit b, db => exercises.open(user, edit db, edit tx, seen))
    :close(id, seen, waiting) =>
      closing_keeps_secrets(edit a, edit b, user, edit tx, id, seen, waiting)
    :close_parts(id, seen) => closing_parts_keeps_secrets(edit a, edit b, user, edit tx, id, seen)
    :remove_participant(id) =>
      agree_to(edit a, edit b, db => participants.remove(user, edit db, id))
    :remind_participants(id) => {
      proof coach_sees_same_open_parts(a, b, user, id)
      agree_to(edit a, edit b, db => participants.remind(user, edit db, edit tx, id))
    }
    :remind_colleagues(id) =>
      agree_to(edit a, edit b, db => invitations.remind(user, edit db, edit tx, id))
    :withdraw(id, email) =>
      agree_to(edit a, edit b, db => invitations.withdraw(user, edit db, id, email))
  }
}

// These two are proved by themselves, since that's quicker.
fn closing_keeps_secrets(
  edit a: State,
  edit b: State,
  user: User,
  edit tx: Tx,
  id: Text,
  seen: Seen<List<Text>>,
  waiting: List<Text>,
) -> ProofOnly<Bool> fails nothing {
  proved require look_alike(a, b, user.id)
  claim result

  proof coach_sees_same_open_parts(a, b, user, id)
  agree_to(edit a, edit b, db => exercises.close(user, edit db, edit tx, id, seen, waiting))
}

fn closing_parts_keeps_secrets(
  edit a: State,
  edit b: State,
  user: User,
  edit tx: Tx,
  id: Text,
  seen: Seen<List<participants.Named>>,
) -> ProofOnly<Bool> fails nothing {
  proved require look_alike(a, b, user.id)
  claim result

  same_check = agree(a, b, db => participants.check_named(db, user, id, seen))
  prove same_check
  agree_to(edit a, edit b, db => participants.close(user, edit db, edit tx, id, seen))
}

// Reminding and closing go by the coach's table, and decide by nothing else that may differ. The
// whole table is the same in both states, and so its open parts are.
proof fn coach_sees_same_open_parts(a: State, b: State, user: User, id: Text) {
  require look_alike(a, b, user.id)
  claim if access.is_coach_of(a, user, id) {
    identical(participants.remaining_in(a, user, id), participants.remaining_in(b, user, id))
  }

  prove if access.is_coach_of(a, user, id) {
    identical(participants.progress_in(a, user, id), participants.progress_in(b, user, id))
  }
}

// ## Saving a secret
// The proofs above would miss a mutation that copied a secret to somewhere that others can see.
// These show that whatever someone saves, the states still look alike to anyone else.

pub fn picking_leaves_no_trace(
  edit a: State,
  edit b: State,
  author: User,
  viewer_id: Text,
  id: Text,
  first: Edit<List<Text>>,
  second: Edit<List<Text>>,
) -> ProofOnly<Bool> fails nothing {
  proved require identical(a, b) and viewer_id != author.id
  claim result

  _ = assessments.pick(author, edit a, id, first) catch _ { return proof_only(true) }
  _ = assessments.pick(author, edit b, id, second) catch _ { return proof_only(true) }
  proof_only(look_alike(a, b, viewer_id))
}

// That includes the participant, who isn't due a chart until their part closes.
pub fn replying_leaves_no_trace(
  edit a: State,
  edit b: State,
  author: User,
  viewer_id: Text,
  id: Text,
  first: Edit<List<Text>>,
  second: Edit<List<Text>>,
) -> ProofOnly<Bool> fails nothing {
  proved require identical(a, b) and viewer_id != author.id
  claim result

  _ = replies.pick(author, edit a, id, first) catch _ { return proof_only(true) }
  _ = replies.pick(author, edit b, id, second) catch _ { return proof_only(true) }
  prove have_same_progress(a, b, viewer_id)
  prove have_same_own_rows(a, b, viewer_id)
  prove every other_id: Text {
    if other_id != id {
      every word: Text {
        is_seen_by_colleagues(a, other_id, word) == is_seen_by_colleagues(b, other_id, word)
      }
    }
  } by {
    chart_spec.same_majorities(a, b, other_id)
  }

  proof_only(look_alike(a, b, viewer_id))
}

pub fn reflecting_leaves_no_trace(
  edit a: State,
  edit b: State,
  author: User,
  viewer_id: Text,
  id: Text,
  first: Edit<Reflection>,
  second: Edit<Reflection>,
) -> ProofOnly<Bool> fails nothing {
  proved require identical(a, b) and viewer_id != author.id
  claim result

  _ = results.reflect(author, edit a, id, first) catch _ { return proof_only(true) }
  _ = results.reflect(author, edit b, id, second) catch _ { return proof_only(true) }
  proof_only(look_alike(a, b, viewer_id))
}

// If there's no reply to take back, declining looks like doing nothing.
pub fn declining_leaves_no_trace(
  edit db: State,
  author: User,
  viewer_id: Text,
  now: Now,
  id: Text,
  seen: Seen<List<Text>>,
  is_warned: Bool,
) -> ProofOnly<Bool> fails nothing {
  claim result

  email = db.email_of(author.id) else return proof_only(true)
  if db.email_of(viewer_id) == email or db.replies.has((id, email)) { return proof_only(true) }
  before = copy db
  replies.decline(author, edit db, now, id, seen, is_warned) catch _ { return proof_only(true) }
  proof_only(look_alike(before, db, viewer_id))
}

// To anyone but their coach, asking to wait or taking that back looks like doing nothing.
pub fn waiting_leaves_no_trace(
  edit db: State,
  author: User,
  viewer_id: Text,
  now: Now,
  id: Text,
  is_waiting: Bool,
) -> ProofOnly<Bool> fails nothing {
  proved require not is_participant_or_coach(db, viewer_id, id)
  claim result

  before = copy db
  assessments.set_waiting(author, edit db, now, id, is_waiting) catch _ { return proof_only(true) }
  proof_only(look_alike(before, db, viewer_id))
}

// ## Comparing two runs

fn agree_to<T, E>(
  edit a: State,
  edit b: State,
  change: fn(edit State) -> T fails E,
) -> ProofOnly<Bool> {
  first = outcome(() => change(edit a))
  second = outcome(() => change(edit b))
  proof_only(identical(first, second))
}

pub fn agree<T, E>(a: State, b: State, ask: fn(State) -> T fails E) -> ProofOnly<Bool> {
  (first, second) = (outcome(() => ask(a)), outcome(() => ask(b)))
  proof_only(identical(first, second))
}

type Outcome<T, E> = replied(T) | refused(E)

fn outcome<T, E>(call: fn() -> T fails E) -> Outcome<T, E> {
  :replied(call() catch failure { return :refused(failure) })
}
