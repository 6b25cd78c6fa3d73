// An exercise's due date, which can't be set in the past and closes nothing.
import test_tabs { css }
import time
import server/scenarios { checkpoint, wait }
import ./account { joined }
import ./exercises { Details }
import ./invitations
import ./main { play }
import ./people { invited }
import ./helpers/groups { with_invitations }
import ./helpers/outbox { mail_to }
import ./helpers/team { inviting, opened, replying }

with scenarios

test "a coach edits the details, but can't set a date that has passed" with test_tabs {
  play(() => {
    cora = invited("cora", :coach).0
    tab = cora.open_tab("/exercises/{cora.send(Server.exercises.create("Sprnig"))}")
    tab.click("Edit details")
    tab.type("Title", "Spring")
    tab.type("Message to everyone (optional)", "Go with your gut.")
    tab.type("Due date (optional)", "2027-02-27")
    tab.click("Save")
    expect tab.is_visible("That date has already passed.")
    tab.type("Due date (optional)", "2027-03-01")
    tab.click("Save")
    expect tab.texts(css("h1, .due, blockquote"))
      == ["Spring", "Due Mar 1, 2027", "Go with your gut."]
  })
}

test "a day can be set until it has ended in every time zone" {
  play(() => {
    spring = opened("ann")
    dated = Details { title: "Spring", due: time.Date.parse("2027-03-01") }
    wait(26h)  // until 11:00 UTC on 2 March
    spring.set_details(dated)
    spring.set_details(Details { title: "Spring" })
    wait(2h)
    expect spring.set_details(dated) fails e and e.message == "That date has already passed."
  })
}

test "a due date that has passed doesn't close the exercise" with test_tabs {
  play(() => {
    ((spring, _, id), bo) = (with_invitations("bo"), joined("bo"))
    dated = Details { title: "Spring", due: time.Date.parse("2027-03-02") }
    spring.set_details(dated)
    wait(72h)
    expect bo.open_tab("/reply/{id}").is_visible("Was due Mar 2, 2027, but still open")
    _ = bo.send(replying(id))
    expect spring.outline().details == dated
    spring.set_details(Details { ..dated, title: "Late spring" })
  })
}

test "a mail gives the due date only until that has passed" {
  play(() => {
    ((spring, ann, id), since) = (with_invitations(""), checkpoint())
    dated = Details { title: "Spring", due: time.Date.parse("2027-03-02") }
    spring.set_details(dated)
    ann.send(inviting(id, "bo"))
    wait(72h)
    ann.send(Server.invitations.remind(id))
    expect mail_to("bo", since).map(text => text.contains("by 2027-03-02")) == [true, false]
  })
}
