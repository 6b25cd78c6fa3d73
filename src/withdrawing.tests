// What a colleague can and can't do once their invitation has been withdrawn.
import calls { Edit }
import tasks
import test_tabs { css }
import server/scenarios { checkpoint, wait }
import ./account { joined, signed_in }
import ./assessments
import ./chart { Chart }
import ./invitations
import ./main { play }
import ./replies
import ./results
import ./helpers/groups { bos_five, with_invitations, with_three_replies }
import ./helpers/outbox { mail_to }
import ./helpers/screens { tick }
import ./helpers/team { declining, inviting, listed, replying, withdrawing }

with scenarios

test "a withdrawn colleague can't give a first reply, but one that they gave still counts" {
  play(() => {
    ((spring, ann, id), cy) = (with_invitations("bo cy"), joined("cy"))
    _ = joined("bo").send(replying(id))
    for name in ["bo", "cy"] { ann.send(withdrawing(id, name)) }

    expect cy.send(Server.replies.mine()).is_empty()
    expect cy.send(replying(id)) fails e and e.message.contains("withdrawn")
    expect spring.progress()[0].reply_count == 1
  })
}

test "a withdrawn colleague changes their reply, and can only read it after closing"
    with test_tabs {
  play(() => {
    ((spring, ann, id), bo) = (with_three_replies(), signed_in("bo"))
    ann.send(withdrawing(id, "bo"))
    tab = bo.open_tab("/")
    tab.click("Reply about ann in Spring")
    tab.click("Change my picks")
    tick(tab, "bold calm fair kind good neat warm wise")
    tab.click("Save my five")
    spring.close()
    expect ann.send(Server.results.one(id))?.chart == Chart {
      both: listed("bold deft"),
      only_participant: listed("calm fair good"),
      only_colleagues: listed("neat warm wise"),
      neither: listed("just kind"),
    }

    tab.visit("/")
    tab.click("Reply about ann in Spring")
    expect tab.texts(css(".picked li")) == listed("good just neat warm wise")
    expect not tab.is_visible("Change my picks") and not tab.is_visible("I'd rather not reply")
    saved = bo.send(Server.replies.one(id)).picks
    for refusal in [
      bo.post_call(Server.replies.pick(id, Edit.of(saved, listed("bold calm deft fair good")))),
      bo.post_call(declining(id, saved.join(" "))),
    ] {
      expect refusal.contains("This exercise has closed")
    }
  })
}

test "a withdrawn colleague takes back their reply, and is shut out until they're invited again"
    with test_tabs {
  play(() => {
    ((_, ann, id), bo, ed) = (with_three_replies(), signed_in("bo"), joined("ed"))
    for name in ["bo", "ed"] { ann.send(withdrawing(id, name)) }

    expect ed.send(Server.replies.one(id)) fails e and e.kind is :not_found
    expect ed.send(replying(id)) fails e and e.kind is :not_found

    tab = bo.open_tab("/reply/{id}")
    tab.click("I'd rather not reply")
    expect tab.has_text(css("dialog"), "You can't reply again unless you're invited again.")
    tab.set_network(each(:ok, :lost_request(1), :lost_reply(1)))
    tab.click("Decline")
    wait(45s)
    expect tab.address() == "/" and tab.texts(css("h1")) == ["Hello, bo"]
    expect tab.count(css(".tile")) == 0 and not tab.screen().contains("withdrawn")
    expect not ann.send(Server.assessments.one(id)).has_enough_replies
    expect bo.send(replying(id)) fails e and e.kind is :not_found

    ann.send(inviting(id, "bo"))
    _ = bo.send(replying(id))
    expect ann.send(Server.assessments.one(id)).has_enough_replies
  })
}

test "a withdrawn colleague isn't reminded, whether or not they have a reply" {
  play(() => {
    ((_, ann, id), bo) = (with_three_replies(), signed_in("bo"))
    for name in ["bo", "cy", "ed"] { ann.send(withdrawing(id, name)) }

    bo.send(declining(id, bos_five, is_warned: true))
    wait(25h)
    since = checkpoint()
    ann.send(Server.invitations.remind(id))
    expect ["bo", "cy", "ed", "flo"].map(name => mail_to(name, since).size) == [0, 0, 0, 1]
  })
}

test "a colleague who is withdrawn while they're declining is warned, and can't be held up again"
    with test_tabs {
  play(() => {
    ((spring, ann, id), bo) = (with_three_replies(), signed_in("bo"))
    tab = bo.open_tab("/reply/{id}")
    tab.click("I'd rather not reply")
    expect not tab.has_text(css("dialog"), "can't reply again")
    ann.send(withdrawing(id, "bo"))
    wait(each(0s, 15s))
    tab.click("Decline")
    expect tab.has_text(css("dialog"), "can't reply again")
      and spring.progress()[0].reply_count == 3

    if each(false, true) { ann.send(inviting(id, "bo")) }
    wait(15s)
    tab.click("Decline")
    expect tab.address() == "/" and spring.progress()[0].reply_count == 2
  })
}

test "a first reply that races its withdrawal is either refused, or counts and can be taken back" {
  play(() => {
    ((spring, ann, id), ed) = (with_three_replies(), joined("ed"))
    requests = [ed.new_call(replying(id)), ann.new_call(withdrawing(id, "ed"))]
    answers = simulate(only: [], () => tasks.map_index(2, i => requests[i].send()))
    is_saved = answers[0].status() == 200
    expect spring.progress()[0].reply_count == if is_saved { 4 } else { 3 }
    taking_back = ed.post_call(declining(id, "bold calm deft fair good", is_warned: true))
    expect taking_back.status() == if is_saved { 200 } else { 404 }
    expect spring.progress()[0].reply_count == 3
  })
}

test "withdrawing looks the same to the participant, whether or not the colleague has replied"
    with test_tabs {
  play(() => {
    ((_, ann, id), name) = (with_three_replies(), each("bo", "ed"))
    tab = ann.open_tab("/me/{id}")
    tab.click("Withdraw the invitation to {name}@example.com")
    expect tab.texts(css("dialog p")) == [
      "If {name}@example.com hasn't replied, they'll no longer be able to. If they have, their reply still counts, and they can change it or take it back until your part closes. Either way, they won't be reminded.",
    ]
    tab.click("Withdraw it")
    expect tab.count(css(".invited .who")) == 4 and not tab.screen().contains("{name}@")
    expect tab.is_visible("That's enough for a chart.")
  })
}
