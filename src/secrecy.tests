// Each of these plays a scene twice, changing only a secret, and fails if any route then sends an
// outsider something different. That covers routes that are added later.
import calls { Edit, ExportCall, Seen }
import server/scenarios { TestClient }
import server/two_worlds
import ./account { joined, signed_in }
import ./assessments
import ./exercises
import ./invitations
import ./main { play }
import ./participants { Named }
import ./replies
import ./results { Reflection }
import ./helpers/groups { with_invitations }
import ./helpers/team {
  Team, addresses, declining, draft_by, inviting, listed, picking, replying, withdrawing,
}

with scenarios

const first_five = "bold calm deft fair good"
const last_five = "just kind neat warm wise"
const first_thought: Reflection = "Speak up sooner."

// Ann takes part in `summer` as `id`, and has invited the other three.
data Cast {
  summer: Team,
  id: Text,
  ann: TestClient,
  bo: TestClient,
  cy: TestClient,
  di: TestClient,
}

// They've all been through an earlier round, since two_worlds only tries a mutation once it has
// seen one that works.
fn second_round() -> Cast {
  (spring, ann, spring_id) = with_invitations("bo cy di")
  (coach, bo, cy, di) = (spring.coach, joined("bo"), joined("cy"), joined("di"))
  _ = ann.send(picking(spring_id))
  for colleague in [bo, cy, di] { _ = colleague.send(replying(spring_id)) }

  summer = draft_by(coach, "Summer", "ann gus")
  coach.send(Server.participants.remove(summer.id_of("gus")))
  summer.open()
  id = summer.id_of("ann")
  ann.send(inviting(id, "bo cy di"))

  scenarios.wait(25h)  // so that reminders are allowed
  ann.send(Server.invitations.remind(spring_id))
  ann.send(withdrawing(spring_id, "di"))
  ann.send(Server.assessments.set_waiting(spring_id, true))
  spring.close_for("ann")
  spring.close()
  _ = ann.send(reflecting(spring_id, "That was useful."))
  Cast { summer, id, ann, bo, cy, di }
}

fn reflecting(id: Str, text: Reflection) -> ExportCall<Reflection> {
  Server.results.reflect(id, Edit.of<Reflection>("", text))
}

// Has each outsider send the mutations that two_worlds can't make up, since their arguments have to
// agree. One that says what its caller saw is sent with a guess at the secret, which is right in
// just one world. The exercise stays as open or closed as it was.
fn Cast.pry(self, outsiders: [TestClient]) {
  (id, guess) = (@id, listed(first_five))
  for outsider in outsiders {
    _ = outsider.post_call(Server.assessments.pick(id, Edit.of(guess, guess)))
    _ = outsider.post_call(Server.replies.pick(id, Edit.of(guess, guess)))
    _ = outsider.post_call(Server.results.reflect(id, Edit.of<Reflection>(first_thought, "")))
    _ = outsider.post_call(reflecting(id, "Hmm."))
    if outsider.post_call(declining(id, first_five)).status() == 200 {
      _ = outsider.send(replying(id, first_five))  // It was their own reply, so they put it back.
    }

    _ = outsider.post_call(Server.invitations.remind(id))
    _ = outsider.post_call(withdrawing(id, "bo"))
    _ = outsider.post_call(inviting(id, "bo"))
    _ = outsider.post_call(Server.participants.remind(@summer.id))
    _ = outsider.post_call(Server.participants.remove(id))
    _ = outsider.post_call(Server.exercises.close(@summer.id, Seen.of(listed("nobody"))))
    named = [id, "nobody"].map(it => Named { id: it, is_ready: true, is_waiting: false })
    _ = outsider.post_call(Server.participants.close(@summer.id, Seen.of(named)))
    _ = outsider.post_call(Server.assessments.set_waiting(id, false))
  }
}

test "nobody else can tell what a participant picked, before or after closing" {
  set_time_limit(10m)
  is_closed = each(false, true)
  two_worlds.run(play, worlds => {
    cast = second_round()
    Cast { summer, id, ann, bo, cy, di } = cast
    for colleague in [bo, cy, di] { _ = colleague.send(replying(id)) }
    outsiders = [bo, summer.coach, signed_in("admin")]
    _ = worlds.secretly_either(
      owner: ann,
      outsiders: outsiders,
      () => ann.post_call(picking(id, first_five)),
      () => ann.post_call(picking(id, last_five)),
    )
    if is_closed { summer.close() }
    cast.pry(outsiders)
  })
}

// The other two disagree, so Bo's reply decides the whole chart.
test "a reply shows in the participant's chart after closing, and nowhere else" {
  set_time_limit(10m)
  is_closed = each(false, true)
  two_worlds.run(play, worlds => {
    cast = second_round()
    Cast { summer, id, ann, bo, cy, di } = cast
    _ = ann.send(picking(id))
    _ = (cy.send(replying(id, first_five)), di.send(replying(id, last_five)))
    outsiders = [cy, summer.coach, if is_closed { signed_in("admin") } else { ann }]
    _ = worlds.secretly_either(
      owner: bo,
      outsiders: outsiders,
      () => bo.post_call(replying(id, first_five)),
      () => bo.post_call(replying(id, last_five)),
    )
    if is_closed { summer.close() }
    cast.pry(outsiders)
  })
}

test "with two replies, a participant learns nothing of them at closing" {
  set_time_limit(10m)
  two_worlds.run(play, worlds => {
    cast = second_round()
    Cast { summer, id, ann, bo, cy, .. } = cast
    _ = (ann.send(picking(id)), cy.send(replying(id)))
    _ = worlds.secretly_either(
      owner: bo,
      outsiders: [ann],
      () => bo.post_call(replying(id, first_five)),
      () => bo.post_call(replying(id, last_five)),
    )
    summer.close()
    cast.pry([ann])
  })
}

test "neither the participant nor the coach is told which colleague has replied" {
  set_time_limit(10m)
  two_worlds.run(play, worlds => {
    cast = second_round()
    Cast { summer, id, ann, bo, cy, .. } = cast
    _ = worlds.secretly_either(
      owner: bo,
      outsiders: [ann, summer.coach],
      () => bo.post_call(replying(id)),
      () => cy.post_call(replying(id)),
    )
    cast.pry([ann, summer.coach])
    ann.send(withdrawing(id, "cy"))
  })
}

// Without picks of her own, Ann gets no chart, however many have replied.
test "a participant who has no chart can't tell a reply from none, unless it's the third" {
  set_time_limit(10m)
  (has_enough, is_closed) = each((false, false), (true, true))
  two_worlds.run(play, worlds => {
    cast = second_round()
    Cast { summer, id, ann, bo, cy, di } = cast
    ann.send(inviting(id, "cora"))
    if has_enough {
      for colleague in [cy, di, summer.coach] { _ = colleague.send(replying(id)) }
    }

    _ = worlds.secretly(owner: bo, outsiders: [ann], () => bo.post_call(replying(id)))
    if is_closed { summer.close() }
    cast.pry([ann])
  })
}

test "a coach who takes part can't tell a first reply about themselves from none" {
  set_time_limit(10m)
  two_worlds.run(play, worlds => {
    cast = second_round()
    Cast { summer, bo, .. } = cast
    summer.coach.send(Server.participants.add(summer.id, addresses("cora")))
    id = summer.id_of("cora")
    summer.coach.send(inviting(id, "bo"))
    _ = worlds.secretly(owner: bo, outsiders: [summer.coach], () => bo.post_call(replying(id)))
    Cast { ..cast, id }.pry([summer.coach])
  })
}

test "nobody else can tell that a colleague has declined" {
  set_time_limit(10m)
  two_worlds.run(play, worlds => {
    cast = second_round()
    Cast { summer, id, ann, bo, di, .. } = cast
    outsiders = [ann, di, summer.coach]
    _ = worlds.secretly(owner: bo, outsiders: outsiders, () => bo.post_call(declining(id)))
    cast.pry(outsiders)
  })
}

test "only their coach can tell that a participant has asked to wait" {
  set_time_limit(10m)
  two_worlds.run(play, worlds => {
    cast = second_round()
    Cast { summer, id, ann, bo, .. } = cast
    summer.coach.send(Server.participants.add(summer.id, addresses("bo")))
    _ = bo.send(replying(id))
    outsiders = [bo, signed_in("admin")]
    asking = Server.assessments.set_waiting(id, true)
    _ = worlds.secretly(owner: ann, outsiders: outsiders, () => ann.post_call(asking))
    cast.pry(outsiders)
  })
}

// Di's reply is the third, so it decides whether Ann gets one.
test "a colleague can't tell whether a closed part had a chart" {
  set_time_limit(10m)
  two_worlds.run(play, worlds => {
    cast = second_round()
    Cast { summer, id, ann, bo, cy, di } = cast
    _ = (ann.send(picking(id)), bo.send(replying(id)), cy.send(replying(id)))
    _ = worlds.secretly(owner: di, outsiders: [bo], () => di.post_call(replying(id)))
    cast.pry([bo])
    summer.close_for("ann")
    cast.pry([bo])
  })
}

test "nobody else can tell what a participant has reflected, or whether they have" {
  set_time_limit(10m)
  two_worlds.run(play, worlds => {
    cast = second_round()
    Cast { summer, id, ann, bo, cy, di } = cast
    _ = ann.send(picking(id))
    for colleague in [bo, cy, di] { _ = colleague.send(replying(id)) }
    summer.close()
    outsiders = [bo, summer.coach, signed_in("admin")]
    _ = worlds.secretly(
      owner: ann,
      outsiders: outsiders,
      () => ann.post_call(reflecting(id, first_thought)),
    )
    cast.pry(outsiders)
  })
}

// Bo's reply makes some words 3 of 3 or 2 of 3, and others 0 of 3 or 1 of 3. That would reorder
// both boxes if they went by votes, in either direction.
test "a chart doesn't tell how many chose each word" {
  set_time_limit(10m)
  two_worlds.run(play, worlds => {
    cast = second_round()
    Cast { summer, id, ann, bo, cy, di } = cast
    _ = (ann.send(picking(id)), cy.send(replying(id)), di.send(replying(id)))
    outsiders = [ann, summer.coach]
    _ = worlds.secretly_either(
      owner: bo,
      outsiders: outsiders,
      () => bo.post_call(replying(id, first_five)),
      () => bo.post_call(replying(id, "calm fair kind neat warm")),
    )
    summer.close()
    expect ann.send(Server.results.one(id))?.chart.both == listed(first_five)
    cast.pry(outsiders)
  })
}

// The two replies take turns through the list, so each box has words from both.
test "a chart doesn't tell which colleague gave which reply" {
  set_time_limit(10m)
  (odd_five, even_five) = ("bold deft good kind warm", "calm fair just neat wise")
  two_worlds.run(play, worlds => {
    cast = second_round()
    Cast { summer, id, ann, bo, cy, di } = cast
    _ = (ann.send(picking(id)), di.send(replying(id, "bold calm deft just kind")))
    outsiders = [ann, di]
    _ = worlds.secretly_either(
      owner: bo,
      outsiders: outsiders,
      () => {
        _ = cy.send(replying(id, even_five))
        bo.post_call(replying(id, odd_five))
      },
      () => {
        _ = cy.send(replying(id, odd_five))
        bo.post_call(replying(id, even_five))
      },
    )
    summer.close()
    expect ann.send(Server.results.one(id))?.chart.only_colleagues == listed("just kind")
    cast.pry(outsiders)
  })
}
