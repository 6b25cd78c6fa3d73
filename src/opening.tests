// Opening a draft.
import calls { Seen }
import test_tabs { css }
import server/scenarios
import ./exercises
import ./main { play }
import ./participants
import ./people { invited }
import ./word_lists
import ./helpers/team { addresses, drafted, listed, opened }

with scenarios

test "a coach goes from nothing to an open exercise on the page" with test_tabs {
  play(() => {
    tab = invited("cora", :coach).0.open_tab("/")
    tab.type("Title of a new exercise", "Spring")
    tab.click("Start an exercise")
    tab.click("Add 30 common strengths")
    tab.type("Participants' email addresses", "ann@example.com")
    tab.click("Add participants")
    tab.click("Open the exercise")
    tab.click("Open it")
    expect tab.texts(css(".stats dd")) == ["0 of 1", "0", "0 of 1", "0 of 1"]
  })
}

test "opening says that words can still be added, and only an open list offers it" with test_tabs {
  play(() => {
    spring = drafted("ann")
    tab = spring.coach_tab()
    expect not tab.is_visible("Add strengths")
    tab.click("Open the exercise")
    expect tab.is_visible(
      "Participants can then begin. You can still add strengths to the list, but can't remove or respell any."
    )

    tab.click("Open it")
    expect tab.is_visible("Add strengths")
    tab.click("Close the exercise")
    tab.click("Close it")
    expect not tab.is_visible("Add strengths")
  })
}

test "an exercise needs six words and a participant to open" {
  play(() => {
    spring = drafted("")
    expect spring.open() fails e and e.message == "Add at least one participant first."
    spring.coach.send(Server.participants.add(spring.id, addresses("ann")))
    spring.coach.send(Server.word_lists.change(spring.id, [], listed("bold calm deft fair good")))
    expect spring.open() fails e and e.message == "Put at least 6 strengths on the list first."
    spring.coach.send(Server.word_lists.change(spring.id, ["bold"], []))
    spring.open()
  })
}

test "a list that has changed since the coach saw it isn't opened" {
  play(() => {
    spring = drafted("ann")
    seen = Seen.of(spring.outline())
    spring.coach.send(Server.word_lists.change(spring.id, ["zesty"], []))
    expect spring.coach.send(Server.exercises.open(seen)) fails e and e.code == "changed_elsewhere"
  })
}

test "an open exercise refuses a draft's edits and can't be deleted, but takes a latecomer" {
  play(() => {
    spring = opened("ann")
    expect spring.coach.send(Server.word_lists.change(spring.id, ["zesty"], [])) fails e
      and e.message
        == "The exercise has opened, so that wasn't saved. You can add strengths from its page, but not remove or respell them."
    expect spring.coach.send(Server.exercises.delete(Seen.of(spring.outline()))) fails e
      and e.message == "Only a draft can be deleted."
    spring.coach.send(Server.participants.add(spring.id, addresses("bo")))
    expect spring.progress().size == 2
  })
}
