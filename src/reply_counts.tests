// Who is told how many replies a participant has.
import test_tabs { css }
import server/scenarios { TestClient }
import ./account { joined, signed_in }
import ./assessments
import ./exercises
import ./main { play }
import ./participants
import ./results
import ./helpers/groups { group_of_four, with_invitations, with_three_replies }
import ./helpers/screens { column }
import ./helpers/team { addresses, inviting, picking, replying }

with scenarios

// Returns the answers behind a participant's screens, and what those screens show.
fn all_sent_to(person: TestClient, id: Str) -> List<Text> {
  [
    person.post_call(Server.assessments.mine()).body,
    person.post_call(Server.assessments.one(id)).body,
    person.post_call(Server.results.one(id)).body,
    person.open_tab("/").screen(),
    person.open_tab("/me/{id}").screen(),
  ]
}

test "a participant is only told whether there are enough replies, until they have their chart"
    with test_tabs {
  play(() => {
    (spring, ann, id) = with_invitations("bo cy di ed")
    _ = ann.send(picking(id))
    var sent: List<List<Text>> = [all_sent_to(ann, id)]
    var coachs_cells = column(spring.coach_tab(), "Replies")
    for name in ["bo", "cy", "di", "ed"] {
      _ = joined(name).send(replying(id))
      sent.push(all_sent_to(ann, id))
      coachs_cells += column(spring.coach_tab(), "Replies")
    }

    expect sent[1] == sent[0] and sent[2] == sent[0] and sent[4] == sent[3]
    expect sent[0].any(text => text.contains("Not enough replies yet"))
    expect sent[3].any(text => text.contains("That's enough for a chart."))
    expect coachs_cells == ["0", "1", "2", "3", "4"]
    spring.close()
    expect ann.open_tab("/me/{id}").has_text(css("main"), "4 colleagues replied")
  })
}

test "after closing with too few replies, a participant isn't told how few" with test_tabs {
  play(() => {
    (spring, ann, id) = with_invitations("bo cy di ed")
    _ = ann.send(picking(id))
    for name in ["bo", "cy"][..each(0, 1, 2)] { _ = joined(name).send(replying(id)) }
    spring.close()
    expect ann.open_tab("/me/{id}").has_text(css("main"), "You had fewer than 3 replies")
    expect not all_sent_to(ann, id).any(text => text.contains("reply_count"))
  })
}

// An address with a tag is still the coach's own.
test "a coach who takes part is only told whether they have enough replies themselves"
    with test_tabs {
  play(() => {
    ((spring, _, _), name) = (with_three_replies(), each("cora", "cora+me"))
    spring.coach.send(Server.participants.add(spring.id, addresses(name)))
    (cora, id) = (if name == "cora" { copy spring.coach } else { joined(name) }, spring.id_of(name))
    _ = cora.send(picking(id))
    cora.send(inviting(id, "bo cy di"))
    tab = spring.coach_tab()
    var sent = List<List<Text>>()
    for colleague in ["bo", "cy", "di"] {
      tab.reload()
      sent.push(
        all_sent_to(cora, id) + [
          spring.coach.post_call(Server.exercises.mine()).body,
          spring.coach.post_call(Server.participants.list(spring.id)).body,
          tab.screen(),
        ]
      )
      expect column(tab, "Replies") == ["3", "Not enough"]
      expect tab.texts(css("tbody .status")) == ["Ready", "Needs more replies"]
      expect tab.texts(css(".stats dd")) == ["2 of 2", "3", "1 of 2", "0 of 2"]
      _ = signed_in(colleague).send(replying(id))
    }

    expect sent[1] == sent[0] and sent[2] == sent[0]
    spring.close()
    tab.reload()
    expect column(tab, "Replies") == ["3", "Enough"]
    expect tab.texts(css(".stats dd")) == ["2 of 2", "3", "2 of 2"]
  })
}

test "a coach closes their own part, and their row still has no number" with test_tabs {
  play(() => {
    spring = group_of_four()
    spring.coach.send(Server.participants.add(spring.id, addresses("cora")))
    id = spring.id_of("cora")
    _ = spring.coach.send(picking(id))
    spring.coach.send(inviting(id, "bo cy di ed"))
    for colleague in [signed_in("bo"), signed_in("cy"), signed_in("di"), joined("ed")] {
      _ = colleague.send(replying(id))
    }

    tab = spring.coach_tab()
    tab.click("Close for cora@example.com")
    tab.click("Close for them")
    expect column(tab, "Replies") == ["3", "Enough", "2", "3", "0"]
      and column(tab, "Chart")[1] == "Has a chart"
    expect tab.texts(css(".stats dd")) == ["4 of 5", "8", "2 of 5", "1 of 5"]
    expect spring.coach.open_tab("/me/{id}").has_text(css("main"), "4 colleagues replied")
    spring.close_for("ann")
    expect spring.coach.send(Server.results.one(spring.id_of("ann"))) fails e
      and e.kind is :not_found
  })
}
