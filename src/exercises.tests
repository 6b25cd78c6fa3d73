// Starting, listing, deleting and reusing exercises.
import test_tabs { css }
import time
import server/scenarios { anonymous, kill, start }
import ./account { joined, signed_in }
import ./main { play }
import ./people { invited }
import ./helpers/groups { with_three_replies }
import ./helpers/team { Team, addresses, opened, ten_words }

with scenarios

test "a coach's exercises are listed for them alone, newest first" with test_tabs {
  play(() => {
    (cora, dev) = (invited("cora", :coach).0, invited("dev", :coach).0)
    _ = cora.send(Server.exercises.create("Winter"))
    _ = dev.send(Server.exercises.create("Someone else's"))
    tab = cora.open_tab("/")
    tab.type("Title of a new exercise", " ")
    tab.click("Start an exercise")
    expect tab.is_visible("Enter a title of up to 100 characters.")
    tab.type("Title of a new exercise", "Spring")
    tab.click("Start an exercise")
    tab.visit("/")
    expect tab.texts(css(".coached h3")) == ["Spring", "Winter"]
  })
}

test "only a coach can start an exercise" with test_tabs {
  play(() => {
    (ann, creating) = (joined("ann"), Server.exercises.create("Mine"))
    expect not ann.open_tab("/").is_visible("Start an exercise")
    expect ann.send(creating) fails e and e.message == "Only a coach can run an exercise."
    expect anonymous().send(creating) fails e and e.kind is :signed_out
  })
}

test "an exercise is started once, even if it's sent again after the server is killed" {
  play(() => {
    cora = invited("cora", :coach).0
    same_call = cora.with_header("idempotency-key", "k1")
    id = same_call.send(Server.exercises.create("Spring"))
    kill()
    start([])
    expect same_call.send(Server.exercises.create("Spring")) == id
    expect cora.send(Server.exercises.mine()).size == 1
  })
}

test "a coach deletes a draft" with test_tabs {
  play(() => {
    cora = invited("cora", :coach).0
    tab = cora.open_tab("/exercises/{cora.send(Server.exercises.create("Spring"))}")
    tab.click("Delete draft")
    tab.click("Delete")
    expect tab.address() == "/" and cora.send(Server.exercises.mine()).is_empty()
  })
}

test "someone who is no longer a coach loses their exercises" {
  play(() => {
    (cora, cora_id) = invited("cora", :coach)
    id = cora.send(Server.exercises.create("Spring"))
    signed_in("admin").send(Server.people.set_role(cora_id, :member))
    expect cora.send(Server.exercises.mine()).is_empty()
    expect cora.send(Server.exercises.one(id)) fails e and e.kind is :forbidden
  })
}

test "a coach reuses a list for a new group, and sees where each exercise stands" with test_tabs {
  play(() => {
    (spring, _, _) = with_three_replies()
    spring.coach.send(Server.participants.add(spring.id, addresses("gus hal")))
    tab = spring.coach_tab()
    tab.click("Use it in a new exercise")
    new_id = spring.coach.send(Server.exercises.mine())[0].id
    expect tab.address() == "/exercises/{new_id}" and new_id != spring.id
    expect spring.coach.send(Server.exercises.one(new_id)).words == ten_words
    tab.click("Home")
    expect tab.texts(css(".coached .tile span"))
      == ["0 participants", "Draft", "1 of 3 participants ready", "Open"]
  })
}

test "a reused exercise keeps its title, message and list, but not its due date or participants"
    with test_tabs {
  play(() => {
    spring = opened("ann")
    details = Details {
      title: "Spring",
      message: "Go with your gut.",
      due: time.Date.parse("2027-03-31"),
    }

    spring.set_details(details)
    spring.close()
    tab = spring.coach_tab()
    tab.click("Use it in a new exercise")
    draft = Team { ..spring, id: spring.coach.send(Server.exercises.mine())[0].id }
    expect tab.address() == "/exercises/{draft.id}" and draft.outline().stage is :draft
    expect draft.outline().details == Details { ..details, due: none }
    expect draft.outline().words == ten_words and draft.progress().is_empty()
  })
}
