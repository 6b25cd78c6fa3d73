// What the coach's table and totals say of each part, before and after it closes.
import test_tabs { css }
import server/scenarios { wait }
import ./account { joined }
import ./main { play }
import ./participants
import ./helpers/groups { anns_chart, group_of_four }
import ./helpers/screens { about_exercise, about_parts, close_ready, column, question }
import ./helpers/team { addresses, chart_of, inviting, opened, picking, replying }

with scenarios

test "the coach sees everyone's progress, and is told who'd get no chart before closing"
    with test_tabs {
  play(() => {
    spring = opened("ann bo cy di")
    colleagues = ["x", "y", "z"].map(joined)
    for (name, has_picked, invited, reply_count) in [
      ("ann", true, "w x y z", 3), ("bo", true, "x y z", 2), ("cy", false, "x y z", 3),
    ] {
      (person, id) = (joined(name), spring.id_of(name))
      if has_picked { _ = person.send(picking(id)) }
      person.send(inviting(id, invited))
      for colleague in colleagues[..reply_count] { _ = colleague.send(replying(id)) }
    }

    tab = spring.coach_tab()
    expect tab.texts(css(".stats dd")) == ["2 of 4", "8", "1 of 4", "0 of 4"]
    expect tab.texts(css("tbody .who")) == ["ann", "bo", "cy", "di@example.com"]
    expect column(tab, "Own five") == ["Picked", "Picked", "Not picked", "Not picked"]
    expect column(tab, "Invited") == ["4", "3", "3", "0"]
    expect column(tab, "Replies") == ["3", "2", "3", "0"]
    expect tab.texts(css("tbody .status"))
      == ["Ready", "Needs 1 more reply", "Needs their own five", "Hasn't begun"]

    tab.click("Close the exercise")
    expect tab.has_text(css("dialog"), "3 participants will get no chart: bo, cy, di@example.com.")
    tab.click("Close it")
    expect tab.texts(css("tbody .status")) == ["Has a chart", "No chart", "No chart", "No chart"]
    expect not tab.is_visible("Add participants") and not tab.is_visible("Edit details")
  })
}

test "the coach closes for everyone who's ready, and then closes what's left" with test_tabs {
  play(() => {
    spring = group_of_four()
    tab = spring.coach_tab()
    expect tab.texts(css(".stats dd")) == ["3 of 4", "8", "2 of 4", "0 of 4"]
    tab.click(close_ready)
    expect question(tab) == "ann will get their chart. {about_parts}"
    tab.click("Close for them")
    expect ["ann", "gus", "hal"].map(name => chart_of(spring, name)) == [anns_chart, none, none]
    expect column(tab, "Chart")
      == ["Has a chart", "Needs 1 more reply", "Ready Asked to wait", "Hasn't begun"]
    expect tab.texts(css(".stats dt"))[2..] == ["Ready, and still open", "Got a chart"]
    expect tab.texts(css(".stats dd")) == ["3 of 4", "8", "1 of 4", "1 of 4"]
    expect tab.is_disabled(close_ready)
    expect ["ann", "gus", "hal", "ivy"].map(name => tab.is_visible("Close for {name}@example.com"))
      == [false, true, true, false]
    expect spring.coach.open_tab("/").texts(css(".coached .tile span"))
      == ["1 of 4 participants got a chart, and 1 is ready", "Open"]

    spring.coach.send(Server.participants.add(spring.id, addresses("jo")))
    wait(15s)
    tab.click("Close the exercise")
    expect question(tab)
      == "3 participants will get no chart: gus, ivy@example.com, jo@example.com. hal has asked you to wait. {about_exercise}"
    tab.click("Close it")
    expect column(tab, "Chart")
      == ["Has a chart", "No chart", "Has a chart", "No chart", "No chart"]
    expect tab.texts(css(".stats dd")) == ["3 of 5", "8", "2 of 5"]
    expect chart_of(spring, "ann") == anns_chart and chart_of(spring, "hal") is not none
    expect spring.coach.open_tab("/").texts(css(".coached .tile span"))
      == ["2 of 5 participants got a chart", "Closed"]
  })
}
