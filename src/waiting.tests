// A participant's request that their coach wait.
import tasks
import test_tabs { css }
import server/scenarios { checkpoint, kill, start, wait }
import ./account { joined, signed_in }
import ./assessments
import ./main { play }
import ./helpers/groups { group_of_four, with_invitations }
import ./helpers/outbox { mail_to }
import ./helpers/screens { about_parts, column, question }
import ./helpers/team { chart_of, closed_in, inviting, set_waiting }

with scenarios

test "a participant who has begun asks to wait and takes it back, and nobody is mailed" {
  play(() => {
    (spring, ivy) = (group_of_four(), joined("ivy"))
    expect set_waiting(spring, "ivy", true) fails e and e.message.contains("before you ask")
    ivy.send(inviting(spring.id_of("ivy"), "flo"))
    wait(30s)
    since = checkpoint()
    set_waiting(spring, "ivy", true)
    set_waiting(spring, "hal", false)
    expect ["cora", "ivy", "hal", "flo"].all(name => mail_to(name, since).is_empty())
    kill()
    start([])
    expect ["ann", "hal", "ivy"].map(name => spring.row_of(name).status) == [:open, :open, :waiting]
    expect ivy.send(Server.assessments.one(spring.id_of("ivy"))).is_waiting
  })
}

test "a participant asks to wait from their page, once they've begun" with test_tabs {
  play(() => {
    spring = group_of_four()
    expect not joined("ivy")
      .open_tab("/me/{spring.id_of("ivy")}")
      .is_visible("Ask my coach to wait")
    ann = signed_in("ann")
    tab = ann.open_tab("/me/{spring.id_of("ann")}")
    tab.click("Ask my coach to wait")
    expect tab.has_text(css("main"), "You've asked cora to wait.")
    expect spring.row_of("ann").status is :waiting
    expect ann.open_tab("/").texts(css(".own .badge")) == ["You've asked your coach to wait"]
    tab.click("Take back my request")
    expect tab.is_visible("Ask my coach to wait") and spring.row_of("ann").status is :open
    expect ann.open_tab("/").texts(css(".own .badge")) == ["Waiting for your coach"]
  })
}

test "someone who asks to wait before they've picked is shown as both" with test_tabs {
  play(() => {
    (spring, ann, _) = with_invitations("bo")
    set_waiting(spring, "ann", true)
    expect ann.open_tab("/").texts(css(".own .badge")) == ["Pick your five"]
    tab = spring.coach_tab()
    expect column(tab, "Chart") == ["Needs their own five Asked to wait"]
    tab.click("Close for ann@example.com")
    expect question(tab) == "ann will get no chart. ann has asked you to wait. {about_parts}"
  })
}

test "nobody can ask to wait, or take it back, for someone else" {
  play(() => {
    spring = group_of_four()
    before = spring.progress()
    for other in [copy spring.coach, signed_in("bo"), signed_in("gus"), signed_in("admin")] {
      for (name, is_waiting) in [("ann", true), ("hal", false)] {
        expect other.send(Server.assessments.set_waiting(spring.id_of(name), is_waiting)) fails e
          and e.kind is :not_found
      }
    }

    expect spring.progress() == before
  })
}

test "a coach who was told can close on someone who asked to wait, or who has since taken it back" {
  play(() => {
    spring = group_of_four()
    closing = if each(false, true) { spring.closing() } else { spring.closing_for("hal") }
    set_waiting(spring, "hal", each(false, true))
    spring.coach.send(closing)
    expect chart_of(spring, "hal") is not none and spring.row_of("hal").status is :closed
    expect not signed_in("hal").send(Server.assessments.one(spring.id_of("hal"))).is_waiting
  })
}

test "the exercise doesn't close if someone has newly asked to wait, even in another's place" {
  play(() => {
    spring = group_of_four()
    closing = spring.closing()
    set_waiting(spring, "hal", each(false, true))
    set_waiting(spring, each("ann", "gus"), true)
    expect spring.coach.send(closing) fails e and e.message.contains("has just asked you to wait")
    expect closed_in(spring) == ""
  })
}

test "a request to wait that races a closing either stops it or is refused" {
  play(() => {
    spring = group_of_four()
    closing = if each(false, true) { spring.closing() } else { spring.closing_for("ann") }
    requests = [
      signed_in("ann").new_call(Server.assessments.set_waiting(spring.id_of("ann"), true)),
      spring.coach.new_call(closing),
    ]
    answers = simulate(only: [], () => tasks.map_index(2, i => requests[i].send()))
    is_asked = answers[0].status() == 200
    expect (answers[1].status() == 200) == not is_asked
    expect spring.row_of("ann").status == if is_asked { :waiting } else { :closed }
  })
}
