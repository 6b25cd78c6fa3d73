// A colleague's reply.
import tasks
import test_tabs { css, open_tab }
import server/scenarios { wait }
import ./account { join_by_form, joined }
import ./main { play }
import ./helpers/groups { with_invitations }
import ./helpers/screens { tick }
import ./helpers/team { listed, picking, replying }

with scenarios

test "a colleague follows a link, joins and gives the third reply, and the participant sees that"
    with test_tabs {
  play(() => {
    (_, ann, id) = with_invitations("bo cy di")
    for name in ["cy", "di"] { _ = joined(name).send(replying(id)) }
    anns_tab = ann.open_tab("/me/{id}")
    expect anns_tab.texts(css(".reply-status p"))
      == ["Not enough replies yet", "Your chart needs at least 3."]

    tab = open_tab("/reply/{id}")
    expect tab.has_text(css(".alert"), "Use the address that your invitation came to.")
    join_by_form(tab, "bo")
    expect tab.is_visible("Which five describe ann best?")
    tick(tab, "wise warm neat kind just")
    tab.click("Save my five")
    expect tab.texts(css(".picked li")) == ["just", "kind", "neat", "warm", "wise"]
    wait(15s)
    expect anns_tab.texts(css(".reply-status p"))
      == ["3 or more replies", "That's enough for a chart."]
  })
}

test "a colleague sees none of the others' picks, and changing theirs doesn't count twice"
    with test_tabs {
  play(() => {
    (spring, ann, id) = with_invitations("bo cy")
    _ = ann.send(picking(id))
    _ = joined("cy").send(replying(id))
    tab = joined("bo").open_tab("/")
    expect tab.texts(css(".requests .badge")) == ["Waiting for you"]
    tab.click("Reply about ann in Spring")
    expect tab.is_visible("0 of 5 picked")
    tick(tab, "wise warm neat kind just")
    tab.click("Save my five")
    tab.click("Change my picks")
    tick(tab, "wise bold")
    tab.click("Save my five")
    expect tab.texts(css(".picked li")) == ["bold", "just", "kind", "neat", "warm"]
    expect spring.progress()[0].reply_count == 2
    tab.click("Home")
    expect tab.texts(css(".requests .badge")) == ["Replied"]
  })
}

test "the participant, the coach and a stranger can't reply without an invitation" {
  play(() => {
    (spring, ann, id) = with_invitations("bo")
    for other in [ann, copy spring.coach, joined("mal")] {
      expect other.send(Server.replies.mine()).is_empty()
      expect other.send(Server.replies.one(id)) fails e and e.kind is :not_found
      expect other.send(replying(id)) fails e and e.kind is :not_found
    }
  })
}

test "a reply is saved once, whatever the network does" with test_tabs {
  play(() => {
    (spring, _, id) = with_invitations("bo")
    tab = joined("bo").open_tab("/reply/{id}")
    tick(tab, "wise warm neat kind just")
    tab.set_network(each(:lost_request(1), :lost_reply(1), :repeat(5s)))
    tab.click("Save my five")
    wait(45s)
    expect tab.count(css(".picked li")) == 5 and spring.progress()[0].reply_count == 1
  })
}

test "a colleague who replies from two devices at once counts once" {
  play(() => {
    ((spring, _, id), bo) = (with_invitations("bo"), joined("bo"))
    choices: List<Text> = ["bold calm deft fair good", "just kind neat warm wise"]
    simulate(only: [], () => {
      answers = tasks.map_index(2, i => bo.post_call(replying(id, choices[i])))
      expect answers.count(answer => answer.status() == 200) == 1
    })

    expect spring.progress()[0].reply_count == 1
  })
}

test "a reply is saved once, even if the server crashes or its disk fails" {
  play(() => {
    ((spring, _, id), bo) = (with_invitations("bo"), joined("bo"))
    same_call = bo.with_header("idempotency-key", "first-reply")
    _ = simulate(() => same_call.post_call(replying(id)))
    _ = same_call.send(replying(id))
    expect bo.send(Server.replies.one(id)).picks == listed("bold calm deft fair good")
    expect spring.progress()[0].reply_count == 1
  })
}
