// These tests break each rule in rules.stet on purpose. The mutations never do, so nothing else
// would notice if a rule were weakened or removed.
import ./helpers/rows {
  close_part, exercise_by, invite, picks_by, reply, sample_state, set_participant, six_words,
}

// Returns the rule that `user_id` would break by making this edit while the exercise is at `stage`.
fn rule_against(
  user_id: Str,
  stage: Stage,
  role: Role = :coach,
  make_edit: fn(edit State),
) -> Text? {
  rule_against_in(sample_state(stage), user_id, role, make_edit)
}

// The same, starting from any state.
fn rule_against_in(
  before: State,
  user_id: Str,
  role: Role = :coach,
  make_edit: fn(edit State),
) -> Text? {
  var after = copy before, tx = saved_state.fake_tx(user_id, Moment.epoch(), role.rank())
  make_edit(edit after)
  broken_rule(before, after, edit tx)
}

fn broken_rule(before: State, after: State, edit tx: saved_state.Tx) -> Text? {
  saved_state.run_rules(before, after, edit tx)
  tx.broken_rule.map(rule => "{rule.text()}")
}

fn is_allowed(user_id: Str, stage: Stage, role: Role = :coach, make_edit: fn(edit State)) -> Bool {
  rule_against(user_id, stage, role, make_edit) is none
}

test "only an admin can set someone else's profile" {
  rule = "only an admin can set someone else's profile"
  expect is_allowed("ann", :draft, db => db.save_profile("ann", "Ann", "ann@x.org"))
  expect rule_against("bo", :draft, db => db.save_profile("ann", "Ann", "ann@x.org")) == rule
  expect is_allowed("bo", :draft, :admin, db => db.save_profile("ann", "Ann", "ann@x.org"))
}

fn set_address(edit db: State, id: Str, email: Str) {
  db.profiles.put(id, Profile { name: "Someone", email })
}

test "nobody's address changes" {
  email = each("ann@x.org", "unused@x.org")
  expect rule_against("bo", :open, :admin, db => set_address(edit db, "bo", email))
    == "nobody's address changes"
}

// Returns the rule that an admin breaks by adding an account for `email`, and editing its profile.
fn rule_against_profile(email: Str, earlier: Str?, later: Str?) -> Text? {
  var before = sample_state(:open)
  var tx = saved_state.fake_tx("cora", Moment.epoch(), Role.admin.rank())
  id = members.add_account(edit tx, email, members.no_password(), database).id
  if earlier is some(address) { set_address(edit before, id, address) }
  var after = copy before
  if later is some(address) {
    set_address(edit after, id, address)
  } else {
    after.profiles.remove(id)
  }

  broken_rule(before, after, edit tx)
}

test "a profile comes and goes with its account, and gets its address" {
  rule = "a profile comes and goes with its account, and gets its address"
  expect rule_against_profile("Ed@x.org", none, "ed@x.org") is none
  expect rule_against_profile("Ed@x.org", none, each("Ed@x.org", "flo@x.org")) == rule
  expect rule_against_profile("ed@x.org", "ed@x.org", none) == rule

  // These ids have no account.
  expect rule_against("cora", :open, :admin, db => set_address(edit db, "ed", "ed@x.org")) == rule
  expect is_allowed("cora", :open, :admin, db => db.profiles.remove("di"))
}

test "an address belongs to one account" {
  expect rule_against_profile("ann@x.org", none, "ann@x.org") == "an address belongs to one account"
}

test "only a coach has exercises, and only they can change theirs" {
  rule = "only a coach has exercises, and only they can change theirs"
  expect is_allowed("bo", :draft, db => db.exercises.put("new", exercise_by("bo")))
  expect rule_against("bo", :draft, :member, db => db.exercises.put("new", exercise_by("bo")))
    == rule
  expect rule_against("bo", :draft, db => db.exercises.put("new", exercise_by("cora"))) == rule
  expect rule_against("bo", :draft, :admin, db => db.exercises.put("spring", exercise_by("bo")))
    == rule
  expect rule_against("bo", :draft, :admin, db => db.exercises.remove("spring")) == rule
}

fn set_stage(edit db: State, stage: Stage) {
  db.exercises.put("spring", exercise_by("cora", stage))
}

fn add_word(edit db: State) {
  _ = db.exercises.update("spring", exercise => exercise.words.push("zesty"))
}

test "an opened list only grows, and closing is final" {
  rule = "an opened list only grows, and closing is final"
  for stage in [Stage.draft, Stage.open] { expect is_allowed("cora", stage, add_word) }
  expect rule_against("cora", :closed, add_word) == rule
  expect rule_against(
    "cora",
    :open,
    db => set_list(edit db, "spring", :closed, six_words + ["zesty"]),
  ) == rule
  expect is_allowed("cora", :open, db => set_stage(edit db, :closed))
  expect rule_against("cora", :closed, db => set_stage(edit db, :open)) == rule
  for stage in [Stage.open, Stage.closed] {
    for in_place_of_wise in ["Wise", "tidy"] {
      words: List<Text> = ["bold", "calm", "fair", "kind", "warm", in_place_of_wise, "zesty"]
      expect rule_against("cora", stage, db => set_list(edit db, "spring", stage, words)) == rule
    }

    expect rule_against("cora", stage, db => set_stage(edit db, :draft)) == rule
    expect rule_against("cora", stage, db => db.exercises.remove("spring")) == rule
  }
}

fn set_list(edit db: State, id: Str, stage: Stage, words: List<Text>) {
  db.exercises.put(id, Exercise { ..exercise_by("cora", stage), words })
}

test "no list has a word twice" {
  (id, stage) = (each("spring", "new"), each(Stage.draft, :open))
  repeat = each("bold", "Bold")
  words = six_words + [repeat]
  expect breaks(lists_have_no_repeats, db => set_list(edit db, id, stage, words))
  expect rule_against("cora", :draft, db => set_list(edit db, id, stage, words))
    == if repeat == "bold" { "no list has a word twice" } else { distinct_rule }
}

const distinct_rule = "no list gains a blank or a repeat, whatever unseen marks it has"

test "no list gains a blank or a repeat, whatever unseen marks it has" {
  (id, stage) = (each("spring", "new"), each(Stage.draft, :open))
  words = six_words + [each("calm\u{200d}", "\u{0}Calm", "\u{3164}", "")]
  expect rule_against("cora", stage, db => set_list(edit db, id, stage, words)) == distinct_rule
}

test "a list that already has such a word can still grow and close, but can't be opened" {
  words = six_words + [each("calm\u{200d}", "\u{3164}")]
  (from, to) =
    each<(Stage, Stage)>((:draft, :draft), (:draft, :open), (:open, :open), (:open, :closed))
  var before = sample_state(from)
  set_list(edit before, "spring", from, words)
  later_words = if from == to { words + ["zesty"] } else { words }
  is_opening = from is :draft and to is :open
  expect rule_against_in(before, "cora", db => set_list(edit db, "spring", to, later_words))
    == if is_opening { some(distinct_rule) } else { none }
}

test "an opened list has at least six words" {
  (id, stage) = (each("spring", "new"), each(Stage.open, :closed))
  expect is_allowed("cora", :draft, db => set_list(edit db, id, :draft, []))
  expect is_allowed("cora", :draft, db => set_list(edit db, id, :open, six_words))
  expect rule_against("cora", :draft, db => set_list(edit db, id, stage, six_words[..5]))
    == "an opened list has at least six words"
}

test "only its coach says who takes part in an exercise, until it closes" {
  rule = "only its coach says who takes part in an exercise, until it closes"
  expect is_allowed("cora", :open, db => set_participant(edit db, "p2", "bo"))
  expect is_allowed("cora", :draft, db => db.participants.remove("idle"))
  expect rule_against("bo", :open, db => set_participant(edit db, "p2", "bo")) == rule
  expect rule_against("bo", :draft, db => db.participants.remove("idle")) == rule
  expect rule_against("cora", :closed, db => db.participants.remove("idle")) == rule
  expect rule_against("cora", :closed, db => set_participant(edit db, "p2", "bo")) == rule
  expect rule_against("cora", :open, db => set_participant(edit db, "p1", "cora")) == rule
}

// The exercise is open, and just Ann's part has closed.
fn with_closed_part() -> State {
  var db = sample_state(:open)
  close_part(edit db)
  db
}

test "only its coach closes a part, while the exercise is open, and for good" {
  rule = "only its coach closes a part, while the exercise is open, and for good"
  expect is_allowed("cora", :open, db => close_part(edit db))
  expect rule_against(each("ann", "bo"), :open, :admin, db => close_part(edit db)) == rule
  expect rule_against("cora", :open, :member, db => close_part(edit db)) == rule
  expect rule_against("cora", each(:draft, :closed), db => close_part(edit db)) == rule
  expect rule_against("cora", :open, db => close_part(edit db, "gone")) == rule
  expect rule_against_in(with_closed_part(), "cora", db => db.closed_parts.remove("p1")) == rule
}

fn keep_list(edit db: State, id: Str = "p1") { db.kept_lists.put(id, six_words) }

test "a closed part keeps the list that it closed with" {
  rule = "a closed part keeps the list that it closed with"
  closed = with_closed_part()
  expect rule_against_in(closed, "cora", db => {
    add_word(edit db)
    keep_list(edit db)
  }) is none

  expect rule_against_in(closed, "cora", add_word) == rule
  expect rule_against_in(closed, "cora", db => db.kept_lists.put("p1", six_words[..5])) == rule
  expect rule_against_in(closed, "cora", db => keep_list(edit db, "picked")) == rule

  var grown = with_closed_part()
  keep_list(edit grown)
  add_word(edit grown)
  expect rule_against_in(grown, "cora", :member, db => db.kept_lists.remove("p1")) == rule
  expect rule_against_in(
    grown,
    "cora",
    :member,
    db => db.kept_lists.put("p1", six_words + ["zesty"]),
  ) == rule
}

fn ask_to_wait(edit db: State, id: Str = "p1") { db.wait_requests.put(id, Moment.epoch()) }

test "only a participant asks to wait or takes that back, while their part is open" {
  rule = "only a participant asks to wait or takes that back, while their part is open"
  expect is_allowed("ann", :open, db => ask_to_wait(edit db))
  expect rule_against(each("cora", "bo"), :open, :admin, db => ask_to_wait(edit db)) == rule
  expect rule_against("ann", each(:draft, :closed), db => ask_to_wait(edit db)) == rule
  expect rule_against_in(with_closed_part(), "ann", db => ask_to_wait(edit db)) == rule

  var waiting = sample_state(:open)
  ask_to_wait(edit waiting)
  expect rule_against_in(waiting, "cora", :member, db => db.wait_requests.remove("p1")) == rule
}

test "a closed or waiting part has begun" {
  rule = "a closed or waiting part has begun"
  expect rule_against("di", :open, db => ask_to_wait(edit db, "idle")) == rule
  expect is_allowed("cora", :open, db => close_part(edit db, each("picked", "invited")))
  expect rule_against("cora", :open, db => close_part(edit db, "idle")) == rule
}

test "a closed part takes a reflection and nothing else, and the other parts go on" {
  closed = with_closed_part()
  expect rule_against_in(closed, "ann", db => db.own_picks.put("p1", picks_by("ann")))
    == "only a participant picks for themselves, while their part is open"
  expect rule_against_in(closed, "ann", db => invite(edit db, "cora"))
    == "only a participant invites their colleagues, and never themselves"

  rule =
    "only a colleague who is invited or has a reply answers, as themselves, while the part is open"
  expect rule_against_in(closed, "cy", db => reply(edit db, "cy", picks_by("cy"))) == rule
  expect rule_against_in(closed, "bo", db => db.replies.remove(("p1", "bo@x.org"))) == rule

  expect rule_against_in(closed, "ann", db => reflect(edit db, "ann")) is none
  expect rule_against_in(closed, "bo", db => reflect(edit db, "bo", "picked"))
    == "only a participant writes their reflection, after closing"
  expect rule_against_in(closed, "bo", db => db.own_picks.put("picked", picks_by("bo", "wise")))
    is none
}

test "only a participant picks for themselves, while their part is open" {
  rule = "only a participant picks for themselves, while their part is open"
  expect is_allowed("ann", :open, db => db.own_picks.put("p1", picks_by("ann")))
  expect rule_against("ann", :open, db => db.own_picks.put("p1", picks_by("bo"))) == rule
  expect rule_against("cora", :open, db => db.own_picks.put("p1", picks_by(each("ann", "cora"))))
    == rule
  expect rule_against("ann", each(:draft, :closed), db => db.own_picks.put("p1", picks_by("ann")))
    == rule
}

test "every pick is on the exercise's list" {
  rule = "every pick is on the exercise's list"
  expect rule_against("ann", :open, db => db.own_picks.put("p1", picks_by("ann", "rude"))) == rule
  expect rule_against("cy", :open, db => reply(edit db, "cy", picks_by("cy", "rude"))) == rule
}

test "only a participant invites their colleagues, and never themselves" {
  rule = "only a participant invites their colleagues, and never themselves"
  expect is_allowed("ann", :open, db => invite(edit db, "cora"))
  expect rule_against("ann", :open, db => invite(edit db, "ann")) == rule
  expect rule_against("cora", :open, db => invite(edit db, "cora")) == rule
  expect rule_against("ann", each(:draft, :closed), db => invite(edit db, "cora")) == rule
}

test "a new colleague's mailbox isn't the participant's, or another colleague's" {
  rule = "a new colleague's mailbox isn't the participant's, or another colleague's"
  expect is_allowed("ann", :open, db => invite(edit db, "ed+work"))
  expect rule_against("ann", :open, db => invite(edit db, each("ann+2", "bo+2", "di+2"))) == rule
  expect rule_against("ann", :open, db => {
    for name in ["ed+1", "ed+2"] { invite(edit db, name) }
  }) == rule
}

test "only a colleague who is invited or has a reply answers, as themselves, while the part is open" {
  rule =
    "only a colleague who is invited or has a reply answers, as themselves, while the part is open"
  expect is_allowed("cy", :open, db => reply(edit db, "cy", picks_by("cy")))
  expect rule_against("cy", :closed, db => reply(edit db, "cy", picks_by("cy"))) == rule
  expect rule_against("cy", :open, db => reply(edit db, "cy", picks_by("ann"))) == rule
  expect rule_against("cy", :open, db => reply(edit db, "bo", picks_by("cy"))) == rule
  for name in ["ann", "cora", "di"] {
    expect rule_against(name, :open, db => reply(edit db, name, picks_by(name))) == rule
  }

  expect is_allowed("bo", :open, db => db.replies.remove(("p1", "bo@x.org")))
  expect rule_against("bo", :closed, db => db.replies.remove(("p1", "bo@x.org"))) == rule
  expect rule_against("ann", :open, db => db.replies.remove(("p1", "bo@x.org"))) == rule
  expect rule_against("ann", :open, db => db.declines.put(("p1", "cy@x.org"), Moment.epoch()))
    == rule
}

test "a withdrawn colleague may change or take back their reply, but only while it's open" {
  (stage, is_taken_back) = (each(Stage.open, :closed), each(false, true))
  var before = sample_state(stage)
  reply(edit before, "di", picks_by("di"))
  broken = rule_against_in(before, "di", :member, db => {
    if is_taken_back {
      db.replies.remove(("p1", "di@x.org"))
    } else {
      reply(edit db, "di", picks_by("di", "wise"))
    }
  })

  expect (broken is none) == (stage is :open)
}

test "a participant has an exercise" {
  expect rule_against("cora", :draft, db => db.exercises.remove("spring"))
    == "a participant has an exercise"
}

test "a participant who has picked or invited someone can't be removed" {
  for id in ["picked", "invited", "p1"] {
    expect rule_against("cora", :open, db => db.participants.remove(id))
      == "picks and invitations have a participant"
  }

  expect is_allowed("cora", :open, db => db.participants.remove("idle"))
}

test "an invitation is never removed, whether or not it has been answered" {
  email = each("bo@x.org", "cy@x.org")
  expect rule_against("ann", :open, db => db.invitations.remove(("p1", email)))
    == "an answer has an invitation"
}

// A change would break another rule first, but the invariants are all that a start tests.
test "a row that's added with nothing to belong to breaks an invariant" {
  expect breaks(work_has_participants, db => db.own_picks.put("gone", picks_by("ann")))
  expect breaks(work_has_participants, db => db.invitations.put(("gone", "bo@x.org"), Invitation {
    asked_at: Moment.epoch(),
  }))

  expect breaks(kept_lists_have_closed_parts, db => keep_list(edit db))
  expect breaks(answers_have_invitations, db => reply(edit db, "cora", picks_by("cora")))
  expect breaks(
    answers_have_invitations,
    db => db.declines.put(("p1", "cora@x.org"), Moment.epoch()),
  )
}

fn breaks(holds: fn(State, State) -> Bool, make_edit: fn(edit State)) -> Bool {
  before = sample_state(:open)
  var after = copy before
  make_edit(edit after)
  not holds(before, after)
}

fn reflect(edit db: State, owner: Str, id: Str = "p1") {
  reflection: Reflection = "Speak up sooner."
  db.reflections.put(id, Private(owner, reflection))
}

test "a reflection has picks" {
  expect rule_against("di", :closed, db => reflect(edit db, "di", "idle"))
    == "a reflection has picks"
}

test "only a participant writes their reflection, after closing" {
  rule = "only a participant writes their reflection, after closing"
  expect rule_against("ann", :open, db => reflect(edit db, "ann")) == rule
  expect is_allowed("ann", :closed, db => reflect(edit db, "ann"))
  expect rule_against("ann", :closed, db => reflect(edit db, "cora")) == rule
  expect rule_against("cora", :closed, db => reflect(edit db, each("ann", "cora"))) == rule
}

test "a change that saves a secret saves nothing that others can see" {
  rule = "a change that saves a secret saves nothing that others can see"
  for (user_id, stage, secret) in [
    ("ann", Stage.open, "picks"),
    ("cy", Stage.open, "reply"),
    ("cy", Stage.open, "decline"),
    ("ann", Stage.closed, "reflection"),
  ] {
    expect rule_against(user_id, stage, db => {
      match secret {
        "picks" => db.own_picks.put("p1", picks_by("ann"))
        "reply" => reply(edit db, "cy", picks_by("cy"))
        "decline" => db.declines.put(("p1", "cy@x.org"), Moment.epoch())
        else => reflect(edit db, "ann")
      }

      if each(false, true) {
        db.save_profile(user_id, "bold calm fair kind warm", "{user_id}@x.org")
      } else {
        db.exercises.put("new", exercise_by(user_id))
      }
    }) == rule
  }
}

test "a change that saves picks can't also ask to wait, which the coach sees" {
  expect rule_against("ann", :open, db => {
    db.own_picks.put("p1", picks_by("ann"))
    ask_to_wait(edit db)
  }) == "a change that saves a secret saves nothing that others can see"
}
