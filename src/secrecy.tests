// Each of these plays a scene twice, changing only a secret, and fails if any route then sends an
// outsider something different. That covers routes that are added later.
import calls { Edit }
import server/scenarios
import server/two_worlds
import ./account { joined, signed_in }
import ./main { play }
import ./results { Reflection }
import ./team { picking, replying, with_invitations }
import ./invitations
import ./participants

with scenarios

const first_five = "bold calm deft fair good"
const last_five = "just kind neat warm wise"

test "nobody else can tell what a participant picked, before or after closing" {
  set_time_limit(5m)
  is_closed = each(false, true)
  two_worlds.run(play, worlds => {
    ((spring, ann, id), colleagues) = (with_invitations("bo cy di"), ["bo", "cy", "di"].map(joined))
    for colleague in colleagues { _ = colleague.send(replying(id)) }
    _ = worlds.secretly_either(
      owner: ann,
      outsiders: [colleagues[0], spring.coach, signed_in("admin")],
      () => ann.post_call(picking(id, first_five)),
      () => ann.post_call(picking(id, last_five)),
    )
    _ = spring.coach.post_call(Server.participants.remove(id))
    if is_closed { spring.close() }
  })
}

// The other two disagree, so Bo's reply decides the whole chart.
test "a reply shows in the participant's chart after closing, and nowhere else" {
  set_time_limit(5m)
  is_closed = each(false, true)
  two_worlds.run(play, worlds => {
    ((spring, ann, id), bo, cy) = (with_invitations("bo cy di"), joined("bo"), joined("cy"))
    _ = ann.send(picking(id))
    _ = (cy.send(replying(id, first_five)), joined("di").send(replying(id, last_five)))
    _ = worlds.secretly_either(
      owner: bo,
      outsiders: [cy, spring.coach, if is_closed { signed_in("admin") } else { ann }],
      () => bo.post_call(replying(id, first_five)),
      () => bo.post_call(replying(id, last_five)),
    )
    _ = spring.coach.post_call(Server.participants.remove(id))
    if is_closed { spring.close() }
  })
}

test "with two replies, a participant learns nothing of them at closing" {
  set_time_limit(5m)
  two_worlds.run(play, worlds => {
    ((spring, ann, id), bo) = (with_invitations("bo cy"), joined("bo"))
    _ = (ann.send(picking(id)), joined("cy").send(replying(id)))
    _ = worlds.secretly_either(
      owner: bo,
      outsiders: [ann],
      () => bo.post_call(replying(id, first_five)),
      () => bo.post_call(replying(id, last_five)),
    )
    spring.close()
    _ = ann.post_call(Server.results.reflect(id, Edit.of<Reflection>("", "Hmm.")))
  })
}

test "neither the participant nor the coach is told which colleague has replied" {
  set_time_limit(5m)
  two_worlds.run(play, worlds => {
    ((spring, ann, id), bo, cy) = (with_invitations("bo cy"), joined("bo"), joined("cy"))
    _ = worlds.secretly_either(
      owner: bo,
      outsiders: [ann, spring.coach],
      () => bo.post_call(replying(id)),
      () => cy.post_call(replying(id)),
    )
    scenarios.wait(25h)
    ann.send(Server.invitations.remind(id))
    ann.send(Server.invitations.withdraw(id, "cy@example.com"))
  })
}
