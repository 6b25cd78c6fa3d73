// What a colleague's form holds once they've declined.
import calls { Edit, Seen }
import test_tabs { css }
import server/scenarios { wait }
import ./account { joined }
import ./main { play }
import ./replies
import ./team { listed, replying, tick, with_invitations }

with scenarios

test "declining in the middle of a change leaves an empty form, whose first save works"
    with test_tabs {
  play(() => {
    ((_, _, id), bo) = (with_invitations("bo"), joined("bo"))
    _ = bo.send(replying(id, "bold calm fair just kind"))
    tab = bo.open_tab("/reply/{id}")
    tab.click("Change my picks")
    tick(tab, "bold")
    tab.click("I'd rather not reply")
    tab.click("Decline")
    expect tab.is_visible("0 of 5 picked")
    tick(tab, "calm fair just kind warm")
    tab.click("Save my five")
    expect not tab.is_visible("Keep mine")
    expect tab.texts(css(".picked li")) == listed("calm fair just kind warm")
    expect bo.send(Server.replies.one(id)).picks == listed("calm fair just kind warm")
  })
}
