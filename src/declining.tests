// Declining to reply, and what a colleague's form then holds.
import calls { Edit }
import test_tabs { BrowserTab, css }
import server/scenarios { wait }
import ./account { joined }
import ./main { play }
import ./replies
import ./helpers/groups { with_invitations }
import ./helpers/screens { tick }
import ./helpers/team { declining, listed, replying }

with scenarios

test "declining takes back a reply, and a colleague can still change their mind" with test_tabs {
  play(() => {
    ((spring, _, id), bo) = (with_invitations("bo"), joined("bo"))
    _ = bo.send(replying(id))
    expect bo.send(declining(id)) fails e and e.code == "changed_elsewhere"
    tab = bo.open_tab("/reply/{id}")
    tab.click("I'd rather not reply")
    tab.click("Decline")
    expect tab.has_text(css("main"), "You've declined") and spring.progress()[0].reply_count == 0
    tick(tab, "wise warm neat kind just")
    tab.click("Save my five")
    expect not tab.has_text(css("main"), "You've declined")
      and spring.progress()[0].reply_count == 1
  })
}

test "declining in the middle of a change leaves an empty form, whose first save works"
    with test_tabs {
  play(() => {
    ((_, _, id), bo) = (with_invitations("bo"), joined("bo"))
    _ = bo.send(replying(id, "bold calm fair just kind"))
    tab = bo.open_tab("/reply/{id}")
    tab.click("Change my picks")
    tick(tab, "bold")
    tab.click("I'd rather not reply")
    tab.click("Decline")
    expect tab.is_visible("0 of 5 picked")
    tick(tab, "calm fair just kind warm")
    tab.click("Save my five")
    expect not tab.is_visible("Keep mine")
    expect tab.texts(css(".picked li")) == listed("calm fair just kind warm")
    expect bo.send(Server.replies.one(id)).picks == listed("calm fair just kind warm")
  })
}

type Form = untouched | partly_ticked | saved | reopened | partly_changed | fully_changed

// Brings a colleague's form to that point.
fn prepare(tab: BrowserTab, form: Form) {
  if form is :untouched { return }
  tick(tab, "bold calm fair")
  if form is :partly_ticked { return }
  tick(tab, "just kind")
  tab.click("Save my five")
  if form is :saved { return }
  tab.click("Change my picks")
  if form is not :reopened { tick(tab, "bold") }
  if form is :fully_changed { tick(tab, "wise") }
}

test "whatever the form held, each decline empties it and the next save works" with test_tabs {
  play(() => {
    ((_, _, id), bo) = (with_invitations("bo"), joined("bo"))
    tab = bo.open_tab("/reply/{id}")
    prepare(tab, each(Form.all))
    for words in ["calm fair just kind warm", "bold deft good neat wise"] {
      tab.click("I'd rather not reply")
      tab.set_network(each(:ok, :lost_reply(1)))
      tab.click("Decline")
      wait(45s)
      expect tab.is_visible("0 of 5 picked")
      tick(tab, words)
      tab.click("Save my five")
      expect tab.texts(css(".picked li")) == listed(words)
      expect bo.send(Server.replies.one(id)).picks == listed(words)
      tab.click("Change my picks")
      tick(tab, words[..4])
    }
  })
}

test "a change from another tab is still noticed, even after declining" with test_tabs {
  play(() => {
    ((_, _, id), bo) = (with_invitations("bo"), joined("bo"))
    tab = bo.open_tab("/reply/{id}")
    if each(false, true) {
      tab.click("I'd rather not reply")
      tab.click("Decline")
    }

    prepare(tab, :fully_changed)
    (saved, elsewhere) = ("bold calm fair just kind", each("", "deft good neat warm wise"))
    if elsewhere == "" {
      bo.send(declining(id, saved))
    } else {
      _ = bo.send(Server.replies.pick(id, Edit.of(listed(saved), listed(elsewhere))))
    }

    wait(15s)
    tab.click("Save my five")
    expect tab.is_visible("Keep mine") and tab.is_visible("Use theirs")
    expect bo.send(Server.replies.one(id)).picks == listed(elsewhere)
  })
}
