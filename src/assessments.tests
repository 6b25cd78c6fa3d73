// A participant's own picks, and what they're told to do next.
import test_tabs { css }
import server/scenarios
import ./account { joined }
import ./main { play }
import ./helpers/screens { tick }
import ./helpers/team { drafted, inviting, opened, picking, replying }

with scenarios

test "a participant who joins later finds their exercise, picks five and changes one"
    with test_tabs {
  play(() => {
    spring = opened("ann")
    ann = joined("Ann")  // Her address is in another case than the one that the coach typed.
    tab = ann.open_tab("/")
    tab.click("Open Spring")
    tick(tab, "wise calm fair good")
    expect tab.is_visible("4 of 5 picked") and tab.is_disabled("Save my five")
    tick(tab, "kind")
    expect tab.is_disabled("bold")
    tab.click("Save my five")
    expect tab.texts(css(".picked li")) == ["calm", "fair", "good", "kind", "wise"]

    tab.click("Change my picks")
    tick(tab, "calm bold")
    tab.click("Save my five")
    tab.reload()
    expect tab.texts(css(".picked li")) == ["bold", "fair", "good", "kind", "wise"]
    expect spring.progress()[0].has_picked
  })
}

test "the server takes only five different words from the list" {
  play(() => {
    (id, ann) = (opened("ann").id_of("ann"), joined("ann"))
    for words in [
      "bold calm deft fair",
      "bold calm deft fair good just",
      "bold calm deft fair bold",
    ] {
      expect ann.send(picking(id, words)) fails e
        and e.message == "Pick exactly five different words."
    }

    expect ann.send(picking(id, "bold calm deft fair rude")) fails e
      and e.message == "Pick only words from the list."
    expect ann.send(Server.assessments.one(id)).picks.is_empty()
  })
}

test "a participant can't see or pick from a draft" {
  play(() => {
    (id, ann) = (drafted("ann").id_of("ann"), joined("ann"))
    expect ann.send(Server.assessments.mine()).is_empty()
    expect ann.send(Server.assessments.one(id)) fails e and e.kind is :not_found
    expect ann.send(picking(id)) fails e and e.kind is :not_found
  })
}

test "neither the coach nor another participant can see or make someone's picks" {
  play(() => {
    spring = opened("ann bo")
    id = spring.id_of("ann")
    for other in [copy spring.coach, joined("bo")] {
      expect other.send(Server.assessments.one(id)) fails e and e.kind is :not_found
      expect other.send(picking(id)) fails e and e.kind is :not_found
    }
  })
}

test "picks from a screen that's out of date don't replace newer ones" {
  play(() => {
    (id, ann) = (opened("ann").id_of("ann"), joined("ann"))
    _ = ann.send(picking(id))
    expect ann.send(picking(id, "just kind neat warm wise")) fails e
      and e.code == "changed_elsewhere"
  })
}

test "the home page says what a participant has to do next" with test_tabs {
  play(() => {
    (id, ann) = (opened("ann").id_of("ann"), joined("ann"))
    expect ann.open_tab("/").texts(css(".own .badge")) == ["Pick your five"]
    _ = ann.send(picking(id))
    ann.send(inviting(id, "bo cy"))
    expect ann.open_tab("/").texts(css(".own .badge")) == ["Invite your colleagues"]
    ann.send(inviting(id, "di"))
    expect ann.open_tab("/").texts(css(".own .badge")) == ["Not enough replies yet"]
    for name in ["bo", "cy", "di"] { _ = joined(name).send(replying(id)) }
    expect ann.open_tab("/").texts(css(".own .badge")) == ["Waiting for your coach"]
  })
}
