import calls { Edit }
import server/access_test { Customer }
import server/scenarios { TestClient, anonymous, wait }
import server/two_worlds
import ./account { joined, signed_in }
import ./assessments
import ./invitations
import ./main { play }
import ./participants
import ./people { invited }
import ./results
import ./helpers/team { Team, addresses, declining, draft_by, inviting, picking, replying }

// This fails if a user can see or change what's another's, or use what's only for admins. It finds
// each export by itself.
test "each route keeps users apart" with scenarios {
  set_time_limit(5m)
  access_test.run(play, set_up_users, [
    :shared("/_calls/account/join"),
    :shared("/_calls/reset/*"),
    // Any text can be a strength, even another user's id, and this sends it back tidied.
    :shared_input("POST /_calls/word_lists/new_words", "typed"),
  ])
}

// The test above lets a `:shared` route send anything. This one plays a scene twice, changing only
// a secret, and fails if any route then sends an outsider something different. secrecy.tests does
// the same for picks.
test "only an admin can tell what a member's email address is" with scenarios {
  set_time_limit(5m)
  two_worlds.run(play, worlds => {
    (admin, (bo, _)) = (signed_in("admin"), invited("bo"))
    spring = draft_by(admin, "Spring", "bo")
    spring.open()
    _ = worlds.secretly_either(
      owner: admin,
      outsiders: [bo, anonymous()],
      () => admin.post_call(Server.people.invite("Ann", "ann@example.com", :member)),
      () => admin.post_call(Server.people.invite("Ann", "amy@example.com", :member)),
    )

    // two_worlds can't make up this call.
    for outsider in [bo, anonymous()] { _ = outsider.post_call(spring.closing()) }
  })
}

// This is called for each of two teams, on one server. If the test can't make an export work, it
// prints a line to add here, and a release waits for that.
fn set_up_users(name: Str) -> Customer {
  (coach, ann) = (invited(name, :coach).0, joined("ann-{name}"))
  (signed_out, admin) = (joined("old-{name}"), signed_in("admin"))
  expect signed_out.post("/_calls/sign_out", "").status() == 204
  (leaver, leaver_id) = invited("left-{name}", :coach)
  colleagues = [joined("bo-{name}"), joined("cy-{name}"), copy coach]

  (winter, closed_id) = answered_round(name, coach, ann, colleagues)
  winter.close()
  reflection = Reflection.of("Thoughts of {name}") else panic("that's short enough")
  _ = ann.send(Server.results.reflect(closed_id, Edit.of<Reflection>("", reflection)))

  // The test copies this call. By itself, it would ask for a chart that isn't there yet.
  expect ann.send(Server.results.one(closed_id))?.reflection == reflection

  (spring, open_id) = answered_round(name, coach, ann, colleagues)
  colleagues[1].send(declining(open_id, "bold calm deft fair good"))
  coach.send(Server.participants.add(spring.id, addresses("spare-{name}")))
  coach.send(Server.participants.remove(spring.id_of("spare-{name}")))
  coach.send(Server.participants.remind(spring.id))
  _ = coach.send(picking(spring.id_of(name)))
  spring.close_for(name)
  spring.add("patient")
  wait(25h)
  ann.send(Server.invitations.remind(open_id))
  ann.send(Server.assessments.set_waiting(open_id, true))
  _ = draft_by(coach, "Draft of {name}", "ann-{name}")

  Customer {
    people: [coach, ann, colleagues[0], colleagues[1]],
    staff: [copy admin],
    staff_only: ["/_calls/people/*"],
    refused: [(signed_out, "/_calls/account/me")],
    leavers: [(leaver, admin.new_call(Server.people.set_disabled(leaver_id, true)))],
  }
}

// Returns an open exercise in which Ann is ready, and her id in it.
fn answered_round(
  name: Str,
  coach: TestClient,
  ann: TestClient,
  colleagues: [TestClient],
) -> (Team, Text) {
  round = draft_by(coach, "Round of {name}", "ann-{name} {name}")
  round.open()
  id = round.id_of("ann-{name}")
  _ = ann.send(picking(id))
  ann.send(inviting(id, "bo-{name} cy-{name} {name} left-{name}"))
  for colleague in colleagues { _ = colleague.send(replying(id)) }
  (round, id)
}
