import calls { Edit }
import test_tabs { css }
import time
import server/scenarios { wait }
import ./account { joined }
import ./assessments
import ./exercises { Details }
import ./main { play }
import ./participants
import ./people { invited }
import ./helpers/groups { with_invitations }
import ./helpers/screens { column, tick }
import ./helpers/team { addresses, declining, inviting, opened, picking, replying, withdrawing }

with scenarios

test "the coach sees everyone's progress, and is told who'd get no chart before closing"
    with test_tabs {
  play(() => {
    spring = opened("ann bo cy di")
    colleagues = ["x", "y", "z"].map(joined)
    for (name, has_picked, invited, reply_count) in [
      ("ann", true, "w x y z", 3), ("bo", true, "x y z", 2), ("cy", false, "x y z", 3),
    ] {
      (person, id) = (joined(name), spring.id_of(name))
      if has_picked { _ = person.send(picking(id)) }
      person.send(inviting(id, invited))
      for colleague in colleagues[..reply_count] { _ = colleague.send(replying(id)) }
    }

    tab = spring.coach_tab()
    expect tab.texts(css(".stats dd")) == ["2 of 4", "8", "1 of 4", "0 of 4"]
    expect tab.texts(css("tbody .who")) == ["ann", "bo", "cy", "di@example.com"]
    expect column(tab, "Own five") == ["Picked", "Picked", "Not picked", "Not picked"]
    expect column(tab, "Invited") == ["4", "3", "3", "0"]
    expect column(tab, "Replies") == ["3", "2", "3", "0"]
    expect tab.texts(css("tbody .status"))
      == ["Ready", "Needs 1 more reply", "Needs their own five", "Hasn't begun"]

    tab.click("Close the exercise")
    expect tab.has_text(css("dialog"), "3 participants will get no chart: bo, cy, di@example.com.")
    tab.click("Close it")
    expect tab.texts(css("tbody .status")) == ["Has a chart", "No chart", "No chart", "No chart"]
    expect not tab.is_visible("Add participants") and not tab.is_visible("Edit details")
  })
}

test "a coach can't close on a participant whom they weren't warned about" {
  play(() => {
    spring = opened("ann")
    closing = spring.closing()
    spring.coach.send(Server.participants.add(spring.id, addresses("bo")))
    expect spring.coach.send(closing) fails e and e.code == "changed_elsewhere"
  })
}

test "nothing changes once an exercise has closed, and it can't be opened again" {
  play(() => {
    ((spring, ann, id), bo) = (with_invitations("bo"), joined("bo"))
    spring.close()
    renaming = Edit.of(spring.outline().details, Details { title: "Summer" })
    for refusal in [
      ann.post_call(picking(id)),
      ann.post_call(inviting(id, "cy")),
      ann.post_call(withdrawing(id, "bo")),
      ann.post_call(Server.assessments.set_waiting(id, true)),
      bo.post_call(replying(id)),
      bo.post_call(declining(id)),
      spring.coach.post_call(Server.participants.add(spring.id, addresses("cy"))),
      spring.coach.post_call(Server.participants.remove(id)),
      spring.coach.post_call(Server.exercises.update(spring.id, renaming)),
    ] {
      expect refusal.contains("This exercise has closed")
    }

    expect spring.open() fails e and e.message == "This exercise has already been opened."
    expect spring.close() fails e and e.message == "This exercise isn't open."
  })
}

test "a colleague whose reply is overtaken by the closing is told so" with test_tabs {
  play(() => {
    (spring, _, id) = with_invitations("bo")
    tab = joined("bo").open_tab("/reply/{id}")
    tick(tab, "wise warm neat kind just")
    tab.set_network(:late_request(2s))
    tab.click("Save my five")
    spring.close()
    wait(15s)
    expect tab.is_visible("This request has closed, so it's too late to reply.")
    expect spring.progress()[0].reply_count == 0
  })
}

test "a due date that has passed doesn't close the exercise" with test_tabs {
  play(() => {
    ((spring, _, id), bo) = (with_invitations("bo"), joined("bo"))
    dated = Details { title: "Spring", due: time.Date.parse("2027-03-02") }
    _ = spring.coach.send(
      Server.exercises.update(spring.id, Edit.of(spring.outline().details, dated))
    )
    wait(72h)
    expect bo.open_tab("/reply/{id}").is_visible("Was due Mar 2, 2027, but still open")
    _ = bo.send(replying(id))
    _ = spring.coach.send(Server.exercises.update(spring.id, Edit.of(dated, Details {
      ..dated,
      title: "Late spring",
    })))
  })
}

test "after closing, each colleague still sees just their own answer" with test_tabs {
  play(() => {
    ((spring, _, id), colleagues) = (with_invitations("bo cy di"), ["bo", "cy", "di"].map(joined))
    _ = colleagues[0].send(replying(id, "wise bold kind calm neat"))
    colleagues[1].send(declining(id))
    tabs = colleagues.map(colleague => colleague.open_tab("/"))
    expect tabs.flat_map(tab => tab.texts(css(".badge")))
      == ["Replied", "Declined", "Waiting for you"]
    spring.close()
    wait(15s)
    expect tabs.flat_map(tab => tab.texts(css(".badge"))) == ["Replied", "Declined", "Closed"]
    for tab in tabs { tab.click("Reply about ann in Spring") }
    expect tabs.map(tab => tab.texts(css(".words li")).join(" "))
      == ["bold calm kind neat wise", "", ""]
  })
}
