// Closing parts from the coach's page.
import test_tabs { css }
import server/scenarios { wait }
import ./account { joined, signed_in }
import ./main { play }
import ./participants
import ./results
import ./helpers/groups { anns_chart, group_of_four, have_ann_reply, have_di_decline }
import ./helpers/screens { column, question }
import ./helpers/team { addresses, chart_of, closed_in, inviting, picking, replying, set_waiting }

with scenarios

const close_ready = "Close for everyone who's ready"
const about_parts = "Nobody can reply about them afterward, and a part can't be opened again. The exercise stays open."
const about_exercise = "Nobody can reply or be added afterward, and it can't be opened again."

test "the coach closes for everyone who's ready, and then closes what's left" with test_tabs {
  play(() => {
    spring = group_of_four()
    tab = spring.coach_tab()
    expect tab.texts(css(".stats dd")) == ["3 of 4", "8", "2 of 4", "0 of 4"]
    tab.click(close_ready)
    expect question(tab) == "ann will get their chart. {about_parts}"
    tab.click("Close for them")
    expect ["ann", "gus", "hal"].map(name => chart_of(spring, name)) == [anns_chart, none, none]
    expect column(tab, "Chart")
      == ["Has a chart", "Needs 1 more reply", "Ready Asked to wait", "Hasn't begun"]
    expect tab.texts(css(".stats dt"))[2..] == ["Ready, and still open", "Got a chart"]
    expect tab.texts(css(".stats dd")) == ["3 of 4", "8", "1 of 4", "1 of 4"]
    expect tab.is_disabled(close_ready)
    expect ["ann", "gus", "hal", "ivy"].map(name => tab.is_visible("Close for {name}@example.com"))
      == [false, true, true, false]
    expect spring.coach.open_tab("/").texts(css(".coached .tile span"))
      == ["1 of 4 participants got a chart, and 1 is ready", "Open"]

    spring.coach.send(Server.participants.add(spring.id, addresses("jo")))
    wait(15s)
    tab.click("Close the exercise")
    expect question(tab)
      == "3 participants will get no chart: gus, ivy@example.com, jo@example.com. hal has asked you to wait. {about_exercise}"
    tab.click("Close it")
    expect column(tab, "Chart")
      == ["Has a chart", "No chart", "Has a chart", "No chart", "No chart"]
    expect tab.texts(css(".stats dd")) == ["3 of 5", "8", "2 of 5"]
    expect chart_of(spring, "ann") == anns_chart and chart_of(spring, "hal") is not none
    expect spring.coach.open_tab("/").texts(css(".coached .tile span"))
      == ["2 of 5 participants got a chart", "Closed"]
  })
}

// The page behind the question may or may not have caught up with the change.
test "the coach is asked to look again if someone who was named has changed" with test_tabs {
  play(() => {
    spring = group_of_four()
    tab = spring.coach_tab()
    (is_from_row, is_caught_up) = (each(false, true), each(false, true))
    tab.click(if is_from_row { "Close for ann@example.com" } else { close_ready })
    change = each("declined", "waiting", "closed")
    match change {
      "declined" => have_di_decline(spring)
      "waiting" => set_waiting(spring, "ann", true)
      else => spring.close_for("ann")
    }

    if is_caught_up { wait(15s) }
    if is_from_row and is_caught_up and change == "closed" {
      // Her row has lost its button, so the dialog has taken the question back by itself.
      expect tab.screen().contains("This page changed before you could answer “Close for ann?”")
    } else {
      tab.click("Close for them")
      expect tab.screen().contains("nothing was closed. Look again.")
    }

    expect closed_in(spring) == if change == "closed" { "ann" } else { "" }
  })
}

test "someone who becomes ready while the question is open isn't closed" with test_tabs {
  play(() => {
    spring = group_of_four()
    tab = spring.coach_tab()
    tab.click(close_ready)
    have_ann_reply(spring)
    set_waiting(spring, "hal", false)
    wait(15s)
    tab.click("Close for them")
    expect closed_in(spring) == "ann"
    expect spring.coach.open_tab("/").texts(css(".coached .muted"))
      == ["1 of 4 participants got a chart, and 2 are ready"]
  })
}

test "the coach is asked to look again if someone asks to wait while the exercise is being closed"
    with test_tabs {
  play(() => {
    spring = group_of_four()
    tab = spring.coach_tab()
    tab.click("Close the exercise")
    set_waiting(spring, "ann", true)
    wait(15s)
    tab.click("Close it")
    expect tab.screen().contains("Someone has just asked you to wait") and closed_in(spring) == ""
    tab.click("Close the exercise")
    expect question(tab).contains("ann, hal have asked you to wait.")
  })
}

test "the coach is warned before closing for someone who isn't ready" with test_tabs {
  play(() => {
    (spring, becomes_ready) = (group_of_four(), each(false, true))
    tab = spring.coach_tab()
    tab.click("Close for gus@example.com")
    expect question(tab) == "gus will get no chart. {about_parts}"
    tab.click("Cancel")
    expect closed_in(spring) == ""

    tab.click("Close for gus@example.com")
    if becomes_ready { have_ann_reply(spring) }
    wait(15s)
    tab.click("Close for them")
    expect closed_in(spring) == if becomes_ready { "" } else { "gus" }
    expect column(tab, "Chart")[1] == if becomes_ready { "Ready" } else { "No chart" }

    // Either way, Gus is no longer among those whom closing the exercise would leave out.
    tab.click("Remove ivy@example.com")
    expect not tab.is_visible("Remind those who aren't ready")
    tab.click("Close the exercise")
    expect question(tab)
      == "Everyone whose part is still open will get their chart. hal has asked you to wait. {about_exercise}"
  })
}

test "someone who has asked to wait is closed alone, or with the rest once they take it back"
    with test_tabs {
  play(() => {
    (spring, is_taken_back) = (group_of_four(), each(false, true))
    if is_taken_back { set_waiting(spring, "hal", false) }
    tab = spring.coach_tab()
    tab.click(if is_taken_back { close_ready } else { "Close for hal@example.com" })
    expect question(tab)
      == if is_taken_back {
        "2 participants will get their chart: ann, hal. {about_parts}"
      } else {
        "hal will get their chart. hal has asked you to wait. {about_parts}"
      }

    tab.click("Close for them")
    expect closed_in(spring) == if is_taken_back { "ann hal" } else { "hal" }
    expect chart_of(spring, "hal") is not none
  })
}

test "an exercise whose parts have all closed can still be closed" with test_tabs {
  play(() => {
    spring = group_of_four()
    spring.close_for("ann gus hal")
    tab = spring.coach_tab()
    tab.click("Remove ivy@example.com")
    tab.click("Close the exercise")
    expect question(tab) == "No part is still open. {about_exercise}"
    tab.click("Close it")
    expect spring.outline().stage is :closed
  })
}

test "a coach closes their own part, and their row still has no number" with test_tabs {
  play(() => {
    spring = group_of_four()
    spring.coach.send(Server.participants.add(spring.id, addresses("cora")))
    id = spring.id_of("cora")
    _ = spring.coach.send(picking(id))
    spring.coach.send(inviting(id, "bo cy di ed"))
    for colleague in [signed_in("bo"), signed_in("cy"), signed_in("di"), joined("ed")] {
      _ = colleague.send(replying(id))
    }

    tab = spring.coach_tab()
    tab.click("Close for cora@example.com")
    tab.click("Close for them")
    expect column(tab, "Replies") == ["3", "Enough", "2", "3", "0"]
      and column(tab, "Chart")[1] == "Has a chart"
    expect tab.texts(css(".stats dd")) == ["4 of 5", "8", "2 of 5", "1 of 5"]
    expect spring.coach.open_tab("/me/{id}").has_text(css("main"), "4 colleagues replied")
    spring.close_for("ann")
    expect spring.coach.send(Server.results.one(spring.id_of("ann"))) fails e
      and e.kind is :not_found
  })
}
