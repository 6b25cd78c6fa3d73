// Closing some participants' parts while the exercise stays open.
import calls { Edit, Seen }
import tasks
import test_tabs { css }
import server/scenarios { kill, start, wait }
import ./account { joined, signed_in }
import ./assessments
import ./chart { Chart }
import ./invitations
import ./main { play }
import ./participants { Named }
import ./people { invited }
import ./replies
import ./results { Reflection }
import ./helpers/groups {
  anns_chart, bos_five, dis_five, group_of_four, have_ann_reply, have_di_decline,
}
import ./helpers/screens { about_exercise, about_parts, close_ready, column, question }
import ./helpers/team {
  addresses, chart_of, closed_in, declining, draft_by, inviting, listed, picking, replying,
  set_waiting, withdrawing,
}

with scenarios

test "a closed part refuses every change while the others go on, and lasts through a restart" {
  play(() => {
    spring = group_of_four()
    (ann, bo, id) = (signed_in("ann"), signed_in("bo"), spring.id_of("ann"))
    spring.close_for("ann")
    expect ["ann", "gus", "hal"].map(name => chart_of(spring, name)) == [anns_chart, none, none]

    other_five = listed("just kind neat warm wise")
    for refusal in [
      joined("ed").post_call(replying(id)),
      bo.post_call(Server.replies.pick(id, Edit.of(listed(bos_five), other_five))),
      signed_in("di").post_call(declining(id, dis_five)),
      ann.post_call(
        Server.assessments.pick(id, Edit.of(listed("bold calm deft fair good"), other_five))
      ),
      ann.post_call(inviting(id, "flo")),
      ann.post_call(withdrawing(id, "ed")),
      ann.post_call(Server.invitations.remind(id)),
      ann.post_call(Server.assessments.set_waiting(id, true)),
    ] {
      expect refusal.contains("This part of the exercise has closed")
    }

    expect bo.send(Server.replies.one(id)).picks == listed(bos_five)
    expect bo.send(Server.replies.one(spring.id_of("gus"))).stage is :open
    _ = ann.send(Server.results.reflect(id, Edit.of<Reflection>("", "Speak up sooner.")))
    have_ann_reply(spring)
    spring.close_for("gus")

    kill()
    start([])
    expect chart_of(spring, "ann") == anns_chart
    expect chart_of(spring, "gus") == Chart {
      both: listed("just warm"),
      only_participant: listed("kind neat wise"),
      only_colleagues: listed("bold calm"),
      neither: listed("deft fair good"),
    }

    expect ann.send(Server.results.one(id))?.reflection == "Speak up sooner."
    expect closed_in(spring) == "ann gus" and spring.outline().stage is :open
  })
}

test "a closed part shows its participant their chart, or only why there's none" with test_tabs {
  play(() => {
    spring = group_of_four()
    tabs = ["ann", "gus", "hal"].map(name => signed_in(name).open_tab("/me/{spring.id_of(name)}"))
    hals_page = tabs[2].screen()
    spring.close_for("ann gus")
    wait(15s)
    expect tabs[0].has_text(css("main"), "3 colleagues replied")
    expect tabs[0].texts(css(".pane.both li")) == anns_chart.both
    expect tabs[0].is_visible("Your private reflection")
    expect tabs[1].texts(css("main p")) == [
      "Your part in Spring has closed.",
      "You had fewer than 3 replies. A chart from so few would give away what your colleagues picked.",
      "To try again, ask cora for another round.",
    ]
    expect tabs[2].screen() == hals_page
    for tab in tabs { tab.visit("/") }
    expect tabs.flat_map(tab => tab.texts(css(".own .badge")))
      == ["Your chart is ready", "Closed without a chart", "You've asked your coach to wait"]
  })
}

test "a closed part shows a colleague just their own five, whether or not there's a chart"
    with test_tabs {
  play(() => {
    spring = group_of_four()
    (ann, bo, gus_id) = (signed_in("ann"), signed_in("bo"), spring.id_of("gus"))
    expect ann.open_tab("/").texts(css(".requests .badge")) == ["Waiting for you"]
    spring.close_for("ann gus")
    expect ann.open_tab("/").texts(css(".requests h2")) == ["Earlier requests"]
    expect ann.open_tab("/reply/{gus_id}")
      .is_visible("This request has closed, so it's too late to reply.")
    expect ann.send(replying(gus_id)) fails e and e.message.contains("has closed")

    for (name, five) in [("ann", "bold calm fair just kind"), ("gus", "bold calm just kind warm")] {
      tab = bo.open_tab("/reply/{spring.id_of(name)}")
      expect tab.is_visible(
        "This request has closed. Thank you for replying. These were your five."
      )
      expect tab.texts(css(".picked li")) == listed(five) and not tab.screen().contains("chart")
    }

    still_open = bo.open_tab("/reply/{spring.id_of("hal")}")
    expect still_open.is_visible("This request may close at any time, even before any due date.")
    expect still_open.is_visible("Change my picks") and not still_open.screen().contains("wait")
  })
}

test "nobody is closed if one who was named has closed, become ready or unready, or asked to wait" {
  play(() => {
    spring = group_of_four()
    closing = spring.closing_for("hal ann gus")
    change = each("closed", "ready", "unready", "waiting", "all closed")
    match change {
      "closed" => spring.close_for("ann")
      "ready" => have_ann_reply(spring)
      "unready" => have_di_decline(spring)
      "waiting" => set_waiting(spring, "ann", true)
      else => spring.close()
    }

    before = closed_in(spring)
    expect spring.coach.send(closing) fails e and e.code == "changed_elsewhere"
    expect closed_in(spring) == before
  })
}

test "one who hasn't begun can only be removed, and the exercise outlasts its parts" {
  play(() => {
    spring = group_of_four()
    expect spring.close_for(each("ivy", "ann ivy")) fails e
      and e.message == "Someone who hasn't begun can only be removed."
    expect closed_in(spring) == ""
    spring.coach.send(Server.participants.remove(spring.id_of("ivy")))
    spring.close_for("ann gus hal")
    expect spring.coach.send(Server.participants.remove(spring.id_of("gus"))) fails e
      and e.message.contains("already begun")

    spring.coach.send(Server.participants.add(spring.id, addresses("jo")))
    _ = joined("jo").send(picking(spring.id_of("jo")))
    expect closed_in(spring) == "ann gus hal"
  })
}

test "only its own coach can close a part" {
  play(() => {
    (spring, kit) = (group_of_four(), invited("kit", :coach).0)
    for other in [signed_in("ann"), signed_in("bo"), copy kit, signed_in("admin")] {
      expect other.send(spring.closing_for("ann")) fails e and e.kind is :not_found
    }

    // Nor can a coach name her in an exercise of their own.
    autumn = draft_by(kit, "Autumn", "ann")
    autumn.open()
    named: List<Named> = [
      Named { id: spring.id_of("ann"), is_ready: each(true, false), is_waiting: false },
    ]
    expect kit.send(Server.participants.close(autumn.id, Seen.of(named))) fails e
      and e.code == "changed_elsewhere"
    expect closed_in(spring) == ""
  })
}

test "replies that race the closing of a part are each counted or refused" {
  play(() => {
    spring = group_of_four()
    (id, ann) = (spring.id_of("ann"), signed_in("ann"))
    ann.send(inviting(id, "flo"))
    requests = [
      joined("ed").new_call(replying(id, "just kind neat warm wise")),
      joined("flo").new_call(replying(id, "just kind neat warm wise")),
      spring.coach.new_call(spring.closing_for("ann")),
    ]
    answers = simulate(only: [], () => tasks.map_index(3, i => requests[i].send()))
    accepted = answers[..2].count(answer => answer.status() == 200)
    found = ann.send(Server.results.one(id)) else panic("she was ready throughout")
    expect found.reply_count == 3 + accepted
    expect found.chart.only_colleagues
      == listed(if accepted == 0 { "kind wise" } else { "just kind neat warm wise" })
  })
}

test "a decline that races the closing of a part never costs its chart unannounced" {
  play(() => {
    spring = group_of_four()
    requests = [
      signed_in("di").new_call(declining(spring.id_of("ann"), dis_five)),
      spring.coach.new_call(spring.closing_for("ann hal")),
    ]
    answers = simulate(only: [], () => tasks.map_index(2, i => requests[i].send()))
    if answers[0].status() == 200 {
      expect answers[1].status() != 200 and closed_in(spring) == ""
    } else {
      expect closed_in(spring) == "ann hal" and chart_of(spring, "ann") == anns_chart
    }
  })
}

// ## On the coach's page

// The page behind the question may or may not have caught up with the change.
test "the coach is asked to look again if someone who was named has changed" with test_tabs {
  play(() => {
    spring = group_of_four()
    tab = spring.coach_tab()
    (is_from_row, is_caught_up) = (each(false, true), each(false, true))
    tab.click(if is_from_row { "Close for ann@example.com" } else { close_ready })
    change = each("declined", "waiting", "closed")
    match change {
      "declined" => have_di_decline(spring)
      "waiting" => set_waiting(spring, "ann", true)
      else => spring.close_for("ann")
    }

    if is_caught_up { wait(15s) }
    if is_from_row and is_caught_up and change == "closed" {
      // Her row has lost its button, so the dialog has taken the question back by itself.
      expect tab.screen().contains("This page changed before you could answer “Close for ann?”")
    } else {
      tab.click("Close for them")
      expect tab.screen().contains("nothing was closed. Look again.")
    }

    expect closed_in(spring) == if change == "closed" { "ann" } else { "" }
  })
}

test "someone who becomes ready while the question is open isn't closed" with test_tabs {
  play(() => {
    spring = group_of_four()
    tab = spring.coach_tab()
    tab.click(close_ready)
    have_ann_reply(spring)
    set_waiting(spring, "hal", false)
    wait(15s)
    tab.click("Close for them")
    expect closed_in(spring) == "ann"
    expect spring.coach.open_tab("/").texts(css(".coached .muted"))
      == ["1 of 4 participants got a chart, and 2 are ready"]
  })
}

test "the coach is warned before closing for someone who isn't ready" with test_tabs {
  play(() => {
    (spring, becomes_ready) = (group_of_four(), each(false, true))
    tab = spring.coach_tab()
    tab.click("Close for gus@example.com")
    expect question(tab) == "gus will get no chart. {about_parts}"
    tab.click("Cancel")
    expect closed_in(spring) == ""

    tab.click("Close for gus@example.com")
    if becomes_ready { have_ann_reply(spring) }
    wait(15s)
    tab.click("Close for them")
    expect closed_in(spring) == if becomes_ready { "" } else { "gus" }
    expect column(tab, "Chart")[1] == if becomes_ready { "Ready" } else { "No chart" }

    // Either way, Gus is no longer among those whom closing the exercise would leave out.
    tab.click("Remove ivy@example.com")
    expect not tab.is_visible("Remind those who aren't ready")
    tab.click("Close the exercise")
    expect question(tab)
      == "Everyone whose part is still open will get their chart. hal has asked you to wait. {about_exercise}"
  })
}

test "someone who has asked to wait is closed alone, or with the rest once they take it back"
    with test_tabs {
  play(() => {
    (spring, is_taken_back) = (group_of_four(), each(false, true))
    if is_taken_back { set_waiting(spring, "hal", false) }
    tab = spring.coach_tab()
    tab.click(if is_taken_back { close_ready } else { "Close for hal@example.com" })
    expect question(tab)
      == if is_taken_back {
        "2 participants will get their chart: ann, hal. {about_parts}"
      } else {
        "hal will get their chart. hal has asked you to wait. {about_parts}"
      }

    tab.click("Close for them")
    expect closed_in(spring) == if is_taken_back { "ann hal" } else { "hal" }
    expect chart_of(spring, "hal") is not none
  })
}
