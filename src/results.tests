// A participant's chart and reflection, or the reason that there's no chart.
import test_tabs { css }
import server/scenarios { kill, start, wait }
import ./account { joined, signed_in }
import ./main { play }
import ./helpers/groups { with_invitations, with_three_replies }
import ./helpers/screens { boxes }
import ./helpers/team { inviting, opened, picking, replying }

with scenarios

test "the chart appears when the coach closes the exercise, and lasts through a restart"
    with test_tabs {
  play(() => {
    (spring, ann, id) = with_three_replies()
    tab = ann.open_tab("/me/{id}")
    expect tab.is_visible("That's enough for a chart.") and ann.send(Server.results.one(id)) is none
    spring.close()
    wait(15s)
    expected: List<Text> = ["bold calm deft", "kind wise", "fair good", "just neat warm"]
    expect boxes(tab) == expected
    expect tab.texts(css(".pane h2"))
      == ["Seen by both", "Seen only by colleagues", "Seen only by you", "Seen by neither"]
    expect tab.texts(css("h1")) == ["Your colleagues see 2 strengths that you overlooked"]
    expect tab.has_text(
      css("main"),
      "3 colleagues replied, so a word counts as seen by them if at least 2 chose it.",
    )

    kill()
    start([])
    tab.visit("/")
    expect tab.texts(css(".own .badge")) == ["Your chart is ready"]
    tab.click("Open Spring")
    expect boxes(tab) == expected
  })
}

test "two participants who share colleagues each get their own chart" with test_tabs {
  play(() => {
    (spring, ann, bo) = (opened("ann bo"), joined("ann"), joined("bo"))
    (ann_id, bo_id) = (spring.id_of("ann"), spring.id_of("bo"))
    (first, last) = ("bold calm deft fair good", "just kind neat warm wise")
    _ = (ann.send(picking(ann_id, first)), bo.send(picking(bo_id, last)))
    ann.send(inviting(ann_id, "bo cy di cora"))
    bo.send(inviting(bo_id, "ann cy di"))
    for colleague in [joined("cy"), joined("di")] {
      _ = (colleague.send(replying(ann_id, first)), colleague.send(replying(bo_id, last)))
    }

    for colleague in [copy bo, copy spring.coach] { _ = colleague.send(replying(ann_id, last)) }
    _ = ann.send(replying(bo_id, first))
    spring.close()

    // Ann's four colleagues are split evenly, and half is enough.
    anns_tab = ann.open_tab("/me/{ann_id}")
    expect boxes(anns_tab) == [first, last, "", ""]
    expect anns_tab.has_text(
      css("main"),
      "4 colleagues replied, so a word counts as seen by them if at least 2 chose it.",
    )
    tab = bo.open_tab("/me/{bo_id}")
    expect boxes(tab) == [last, "", "", first]
    expect tab.texts(css("h1")) == ["Your colleagues see 5 of your five"]
  })
}

test "with five replies, a word needs three of them" with test_tabs {
  play(() => {
    (spring, ann, id) = with_three_replies()
    _ = joined("ed").send(replying(id, "bold fair good just kind"))
    _ = joined("flo").send(replying(id, "calm good neat warm wise"))
    spring.close_for("ann")
    tab = ann.open_tab("/me/{id}")
    expect tab.is_visible(
      "5 colleagues replied, so a word counts as seen by them if at least 3 chose it."
    )
    expect boxes(tab) == ["bold calm", "kind wise", "deft fair good", "just neat warm"]
  })
}

test "colleagues who agree on nothing leave two boxes empty, and one question" with test_tabs {
  play(() => {
    (spring, ann, id) = with_invitations("bo cy di")
    spring.add("brave clear frank open tidy")
    _ = ann.send(picking(id, "bold calm deft fair good"))
    _ = joined("bo").send(replying(id, "bold calm deft fair good"))
    _ = joined("cy").send(replying(id, "just kind neat warm wise"))
    _ = joined("di").send(replying(id, "brave clear frank open tidy"))
    spring.close_for("ann")
    tab = ann.open_tab("/me/{id}")
    expect tab.texts(css("h1")) == ["Your colleagues see different strengths in you"]
    expect boxes(tab) == [
      "",
      "",
      "bold calm deft fair good",
      "brave clear frank just kind neat open tidy warm wise",
    ]
    for box in ["both", "only-colleagues"] {
      expect tab.has_text(css(".pane.{box}"), "No words landed here.")
    }

    expect tab.texts(css(".questions li"))
      == ["How could you let more people see “bold”, “calm”, “deft”, “fair” or “good”?"]
  })
}

test "there's no chart with two replies" with test_tabs {
  play(() => {
    (spring, ann, id) = with_invitations("bo cy di")
    _ = ann.send(picking(id))
    for name in ["bo", "cy"] { _ = joined(name).send(replying(id)) }
    expect ann.open_tab("/").texts(css(".own .badge")) == ["Not enough replies yet"]
    spring.close()
    expect ann.send(Server.results.one(id)) is none
    tab = ann.open_tab("/")
    expect tab.texts(css(".own .badge")) == ["Closed without a chart"]
    tab.click("Open Spring")
    expect tab.has_text(css("main"), "You had fewer than 3 replies")
      and tab.count(css(".pane")) == 0
  })
}

test "there's no chart for a participant who never picked" with test_tabs {
  play(() => {
    (spring, ann, id) = with_invitations("bo cy di")
    for name in ["bo", "cy", "di"] { _ = joined(name).send(replying(id)) }
    spring.close()
    expect ann.send(Server.results.one(id)) is none
    expect ann.open_tab("/me/{id}").has_text(css("main"), "You hadn't picked your own five")
  })
}

test "a participant with no picks and no replies is given both reasons" with test_tabs {
  play(() => {
    (spring, ann, id) = with_invitations("bo")
    spring.close_for("ann")
    tab = ann.open_tab("/me/{id}")
    expect tab.texts(css("main h1, main h2")) == ["There's no chart this time"]
    expect tab.has_text(css("main"), "You had fewer than 3 replies")
    expect tab.has_text(css("main"), "You hadn't picked your own five")
  })
}

test "nobody else can read a chart, not even the coach or an admin" {
  play(() => {
    (spring, _, id) = with_three_replies()
    spring.close()
    for other in [copy spring.coach, signed_in("admin"), signed_in("bo"), joined("mal")] {
      expect other.send(Server.results.one(id)) fails e and e.kind is :not_found
    }
  })
}

test "a participant is asked about their own words, and keeps a reflection" with test_tabs {
  play(() => {
    (spring, ann, id) = with_three_replies()
    reflecting = Server.results.reflect(id, Edit.of<Reflection>("", "Too soon."))
    expect ann.send(reflecting) fails e and e.message == "You have no chart to reflect on."
    spring.close()
    expect spring.coach.send(reflecting) fails e and e.kind is :not_found

    tab = ann.open_tab("/me/{id}")
    expect tab.texts(css(".questions li")) == [
      "What have you done lately that would make a colleague pick “kind” or “wise”?",
      "How could you let more people see “fair” or “good”?",
      "Where would “bold”, “calm” or “deft” help most this month?",
    ]
    tab.type("Your private reflection", "Speak up sooner.")
    tab.click("Save my reflection")
    expect ann.open_tab("/me/{id}", browser: "phone").value("Your private reflection")
      == "Speak up sooner."
  })
}
