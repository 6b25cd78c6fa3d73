// Closing a whole exercise.
import calls { Edit }
import tasks
import test_tabs { css }
import server/scenarios { wait }
import ./account { joined }
import ./assessments
import ./exercises { Details }
import ./main { play }
import ./participants
import ./results
import ./helpers/groups { group_of_four, with_invitations, with_three_replies }
import ./helpers/screens { about_exercise, question, tick }
import ./helpers/team {
  addresses, closed_in, declining, inviting, listed, opened, picking, replying, set_waiting,
  withdrawing,
}

with scenarios

test "a coach can't close on a participant whom they weren't warned about" {
  play(() => {
    spring = opened("ann")
    closing = spring.closing()
    spring.coach.send(Server.participants.add(spring.id, addresses("bo")))
    expect spring.coach.send(closing) fails e and e.code == "changed_elsewhere"
  })
}

test "nothing changes once an exercise has closed, and it can't be opened again" {
  play(() => {
    ((spring, ann, id), bo) = (with_invitations("bo"), joined("bo"))
    spring.close()
    renaming = Edit.of(spring.outline().details, Details { title: "Summer" })
    for refusal in [
      ann.post_call(picking(id)),
      ann.post_call(inviting(id, "cy")),
      ann.post_call(withdrawing(id, "bo")),
      ann.post_call(Server.assessments.set_waiting(id, true)),
      bo.post_call(replying(id)),
      bo.post_call(declining(id)),
      spring.coach.post_call(Server.participants.add(spring.id, addresses("cy"))),
      spring.coach.post_call(Server.participants.remove(id)),
      spring.coach.post_call(Server.exercises.update(spring.id, renaming)),
    ] {
      expect refusal.contains("This exercise has closed")
    }

    expect spring.open() fails e and e.message == "This exercise has already been opened."
    expect spring.close() fails e and e.message == "This exercise isn't open."
  })
}

test "a colleague whose reply is overtaken by the closing is told so" with test_tabs {
  play(() => {
    (spring, _, id) = with_invitations("bo")
    tab = joined("bo").open_tab("/reply/{id}")
    tick(tab, "wise warm neat kind just")
    tab.set_network(:late_request(2s))
    tab.click("Save my five")
    spring.close()
    wait(15s)
    expect tab.is_visible("This request has closed, so it's too late to reply.")
    expect spring.progress()[0].reply_count == 0
  })
}

test "after closing, each colleague still sees just their own answer" with test_tabs {
  play(() => {
    ((spring, _, id), colleagues) = (with_invitations("bo cy di"), ["bo", "cy", "di"].map(joined))
    _ = colleagues[0].send(replying(id, "wise bold kind calm neat"))
    colleagues[1].send(declining(id))
    tabs = colleagues.map(colleague => colleague.open_tab("/"))
    expect tabs.flat_map(tab => tab.texts(css(".badge")))
      == ["Replied", "Declined", "Waiting for you"]
    spring.close()
    wait(15s)
    expect tabs.flat_map(tab => tab.texts(css(".badge"))) == ["Replied", "Declined", "Closed"]
    for tab in tabs { tab.click("Reply about ann in Spring") }
    expect tabs.map(tab => tab.texts(css(".words li")).join(" "))
      == ["bold calm kind neat wise", "", ""]
  })
}

test "a reply that races the closing is in the chart just if it was accepted" {
  play(() => {
    ((spring, ann, id), ed) = (with_three_replies(), joined("ed"))
    requests = [
      ed.new_call(replying(id, "just kind neat warm wise")),
      spring.coach.new_call(spring.closing()),
    ]
    answers = simulate(only: [], () => tasks.map_index(2, i => requests[i].send()))
    overlooked = if answers[0].status() == 200 { "just kind neat warm wise" } else { "kind wise" }
    expect ann.send(Server.results.one(id))?.chart.only_colleagues == listed(overlooked)
  })
}

test "the coach is asked to look again if someone asks to wait while the exercise is being closed"
    with test_tabs {
  play(() => {
    spring = group_of_four()
    tab = spring.coach_tab()
    tab.click("Close the exercise")
    set_waiting(spring, "ann", true)
    wait(15s)
    tab.click("Close it")
    expect tab.screen().contains("Someone has just asked you to wait") and closed_in(spring) == ""
    tab.click("Close the exercise")
    expect question(tab).contains("ann, hal have asked you to wait.")
  })
}

test "an exercise whose parts have all closed can still be closed" with test_tabs {
  play(() => {
    spring = group_of_four()
    spring.close_for("ann gus hal")
    tab = spring.coach_tab()
    tab.click("Remove ivy@example.com")
    tab.click("Close the exercise")
    expect question(tab) == "No part is still open. {about_exercise}"
    tab.click("Close it")
    expect spring.outline().stage is :closed
  })
}
