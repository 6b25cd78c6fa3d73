// Reminding colleagues and participants.
import test_tabs { css }
import server/scenarios { checkpoint, set_peer, wait }
import ./account { joined }
import ./invitations
import ./main { play }
import ./participants
import ./helpers/groups { group_of_four, with_invitations, with_three_replies }
import ./helpers/outbox { mail_to }
import ./helpers/team { addresses, declining, inviting, picking, replying, withdrawing }

with scenarios

test "a participant reminds just the colleagues who haven't answered, at most once a day"
    with test_tabs {
  play(() => {
    (_, ann, id) = with_three_replies()
    joined("ed").send(declining(id))
    ann.send(inviting(id, "gus"))
    ann.send(withdrawing(id, "gus"))
    wait(23h)
    expect ann.send(Server.invitations.remind(id)) fails e and e.message.contains("in the last day")

    wait(2h)
    (since, tab) = (checkpoint(), ann.open_tab("/me/{id}"))
    tab.click("Send a reminder")
    expect tab.has_text(css(".toasts"), "We'll remind anyone who hasn't answered")
    expect ann.send(Server.invitations.remind(id)) fails e and e.message.contains("in the last day")
    expect ["bo", "ed", "flo", "gus"].map(name => mail_to(name, since).size) == [0, 0, 1, 0]
  })
}

test "a coach reminds just the participants who aren't ready, at most once a day" with test_tabs {
  play(() => {
    (spring, _, _) = with_three_replies()
    reminding = Server.participants.remind(spring.id)
    expect spring.coach.send(reminding) fails e
      and e.message == "Everyone whose part is open is ready, so there's nobody to remind."
    spring.coach.send(Server.participants.add(spring.id, addresses("gus")))
    wait(30s)
    since = checkpoint()
    spring.coach_tab().click("Remind those who aren't ready")
    expect spring.coach.send(reminding) fails e and e.message.contains("in the last day")
    expect ["ann", "gus"].map(name => mail_to(name, since).size) == [0, 1]
    wait(24h)
    spring.coach.send(reminding)
  })
}

test "a coach's reminder skips closed parts" {
  play(() => {
    spring = group_of_four()
    spring.close_for("gus")
    wait(30s)
    (since, reminding) = (checkpoint(), Server.participants.remind(spring.id))
    spring.coach.send(reminding)
    expect ["ann", "gus", "hal", "ivy"].map(name => mail_to(name, since).size) == [0, 0, 0, 1]
    spring.coach.send(Server.participants.remove(spring.id_of("ivy")))
    wait(24h)
    expect spring.coach.send(reminding) fails e and e.message.contains("nobody to remind")
  })
}

test "nobody is reminded once the exercise has closed" {
  play(() => {
    (spring, ann, id) = with_three_replies()
    spring.close()
    expect ann.send(Server.invitations.remind(id)) fails e and e.message.contains("has closed")
    expect spring.coach.send(Server.participants.remind(spring.id)) fails e
      and e.message == "This exercise isn't open."
  })
}

test "a reminder that's held up isn't sent to a participant who has become ready" {
  play(() => {
    ((spring, ann, id), colleagues) = (with_invitations("bo cy di"), ["bo", "cy", "di"].map(joined))
    set_peer("smtp", :down)
    spring.coach.send(Server.participants.remind(spring.id))
    _ = ann.send(picking(id))
    for colleague in colleagues { _ = colleague.send(replying(id)) }
    since = checkpoint()
    set_peer("smtp", :ok)
    wait(1h)
    expect mail_to("ann", since).is_empty()
  })
}
